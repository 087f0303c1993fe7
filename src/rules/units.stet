// The quantities in the books. All are exact, and their limits are far above a brewery's needs.

pub type Volume = Decimal(3)  // in liters
pub type Liters = Volume where 0 <= it <= 1_000_000
pub type PositiveLiters = Volume where 0.001 <= it <= 1_000_000

pub type CaseCount = Int where 1 <= it <= 1_000_000

pub type Percentage = Decimal(2)
pub type Percent = Percentage where 0 <= it <= 100

pub type Money = Decimal(2)

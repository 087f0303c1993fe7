// What a removal owes and earns back. Its charge and its credit follow from its history alone, so
// no job has to notice a missed deadline. An unproved export's charge is there from the start,
// dated the day after its deadline, and proof takes it away.
import error
import json { Json }
import sql { Row }
import time { Date }
import ./days { is_filed }
import ./rates { Bands, Rate }
import ./units { Liters, Money, Percent, PositiveLiters, Volume }

// There has to be a day after it.
pub type Deadline = Date where it.year < 9999

// One keg, or one line of cases, that left the premises.
pub data Removal {
  liters: PositiveLiters,
  abv: Percent,
  rate: Rate,
  shipped_on: Date,
  proof_due: Deadline? = none,  // The last day for an export's proof. A sale has none.
  proved_on: Date? = none,
  returned_on: Date? = none,
  returned: Liters = 0,
  since_before: Date? = none,  // Its lot's `since` until it came back. Older returns have none.
  is_canceled: Bool = false,   // A correction says that it never left.
}
  where returned <= liters
    and (proof_due else shipped_on) >= shipped_on
    and (returned_on else shipped_on) >= shipped_on
    and (returned == 0 or returned_on is not none)

// Its status shows if it's canceled.
pub Removal is Json {
  skip since_before
  skip is_canceled
}

pub Removal is Row

pub type EntryKind = sale | unproved_export | credit
pub EntryKind is Json
pub EntryKind is Row

// A charge or a credit. It belongs to the period that holds its day. Only one that a correction
// takes off has negative liters and a negative amount.
pub data Entry { kind: EntryKind, day: Date, liters: Volume, rate: Rate, amount: Money }
pub Entry is Json
pub Entry is Row

fn Removal.entry(self, kind: EntryKind, day: Date, liters: Liters) -> Entry {
  Entry { kind, day, liters, rate: @rate, amount: @rate.duty_on(liters, @abv) }
}

pub fn Removal.charge(self) -> Entry? {
  claim if result is some(charge) {
    charge.rate == @rate and charge.amount == @rate.duty_on(charge.liters, @abv)
  }

  claim if @is_canceled { result is none }

  // A sale is charged in full on the day that it leaves.
  claim if not @is_canceled and @proof_due is none {
    result is some(charge)
      and charge.kind is :sale
      and charge.day == @shipped_on
      and charge.liters == @liters
  }

  // A proved export is never charged. Any other is charged on the day after its deadline, unless
  // all of it came back.
  claim if not @is_canceled and @proof_due is some(due) {
    if result is some(charge) {
      @proved_on is none
        and charge.kind is :unproved_export
        and time.days_between(due, charge.day) == 1
    } else {
      @proved_on is not none or @returned == @liters
    }
  }

  // Beer that's back by the deadline is never charged. What's back later is, and earns a credit.
  claim if @proof_due is some(due) and result is some(charge) {
    charge.liters
      == if @returned_on is some(day) and day <= due { @liters - @returned } else { @liters }
  }

  if @is_canceled { return none }
  due = @proof_due else return @entry(:sale, @shipped_on, @liters)
  if @proved_on is not none { return none }

  came_back_in_time = @returned_on is some(day) and day <= due
  still_out = if came_back_in_time { @liters - @returned } else { @liters }
  if still_out == 0 { return none }
  @entry(:unproved_export, days.after(due, 1), still_out)
}

pub fn Removal.credit(self) -> Entry? {
  // A credit follows a charge, uses its rate and never exceeds it.
  claim if result is some(credit) {
    @charge() is some(charge)
      and credit.day >= charge.day
      and credit.rate == charge.rate
      and credit.amount == charge.rate.duty_on(@returned, @abv)
      and 0 <= credit.amount <= charge.amount
  }

  // It's on the day that the keg came back, for all the beer that did.
  claim if result is some(credit) {
    credit.kind is :credit and credit.day == @returned_on and credit.liters == @returned
  }

  charge = try @charge()
  day = try @returned_on
  if day < charge.day or @returned == 0 { return none }
  @entry(:credit, day, @returned)
}

pub type Status = taxable | exempt | awaiting_proof | canceled
pub Status is Json

pub fn Removal.status(self, today: Date) -> Status {
  claim (result is :canceled) == @is_canceled
  claim (result is :exempt) == (@charge() is none and not @is_canceled)

  // A removal that has left shows as taxable just when its charge's day has come.
  claim if today >= @shipped_on {
    (result is :taxable) == (@charge() is some(charge) and charge.day <= today)
  }

  if @is_canceled { return :canceled }
  if @charge() is none { return :exempt }
  if @proof_due is some(due) and today <= due { :awaiting_proof } else { :taxable }
}

spec fn if_before(entry: Entry?, day: Date) -> Entry? {
  if entry is some(found) and found.day < day { entry } else { none }
}

// A record can't change what was charged or credited before its own day. So one that's dated in
// the open period leaves every filed return as it was.
spec fn same_before(day: Date, a: Entry?, b: Entry?) -> Bool {
  if_before(a, day) == if_before(b, day)
}

pub fn Removal.accept_proof(edit self, day: Date) {
  claim succeeds
    == (old @proved_on is none and old @proof_due is some(due) and old @shipped_on <= day <= due)
  claim if succeeds { self == Removal { ..old self, proved_on: day } }
  claim if succeeds { @charge() is none and @credit() is none }
  claim if succeeds { same_before(day, @charge(), (old self).charge()) }
  claim if succeeds { same_before(day, @credit(), (old self).credit()) }

  due = @proof_due else fail error.conflict("Only an export takes proof.", code: "not_an_export")
  if @proved_on is not none {
    fail error.conflict("It already has its proof.", code: "already_proved")
  }

  days.check_order(day, @shipped_on)
  if day > due {
    fail error.conflict("The deadline for proof has passed.", code: "proof_too_late")
  }

  @proved_on = day
}

// Forgets proof that was entered by mistake. The deadline stays.
pub fn Removal.withdraw_proof(edit self) {
  claim succeeds == (old @proved_on is not none)
  claim if succeeds { self == Removal { ..old self, proved_on: none } }

  if @proved_on is none {
    fail error.conflict("That shipment has no proof.", code: "not_proved")
  }

  @proved_on = none
}

pub fn Removal.come_back(edit self, liters: Liters, day: Date) {
  claim succeeds == (old @returned_on is none and liters <= old @liters and day >= old @shipped_on)
  claim if succeeds { same_before(day, @charge(), (old self).charge()) }
  claim if succeeds { same_before(day, @credit(), (old self).credit()) }
  claim if succeeds {
    self == Removal { ..old self, returned_on: day, returned: liters }
  }

  if @returned_on is not none { fail keg_not_out() }
  if liters > @liters {
    fail error.conflict("That's more than left in the keg.", code: "more_than_shipped")
  }

  days.check_order(day, @shipped_on)
  self = Removal { ..self, returned_on: day, returned: liters }
}

spec fn if_filed(entry: Entry?, filed_through: Date?) -> Entry? {
  if entry is some(found) and is_filed(found.day, filed_through) { entry } else { none }
}

// Forgets a keg return that was entered by mistake.
pub fn Removal.undo_return(edit self, filed_through: Date?) {
  claim succeeds == (old @returned_on is some(day) and not is_filed(day, filed_through))
  claim if succeeds {
    self == Removal { ..old self, returned_on: none, returned: 0 }
  }

  claim if succeeds { @credit() is none }

  // It's never a correction, since nothing on a filed day is taken off or put on.
  claim if succeeds {
    if_filed(@charge(), filed_through) == if_filed((old self).charge(), filed_through)
  }

  claim if succeeds { if_filed((old self).credit(), filed_through) is none }

  day = @returned_on
    else fail error.conflict("That removal has no keg return.", code: "not_returned")
  days.check_unfiled(day, filed_through)
  self = Removal { ..self, returned_on: none, returned: 0 }
}

// `bands` is the corrected table for the day that it left.
pub fn Removal.repriced(self, bands: Bands) -> Removal {
  claim result == Removal { ..self, rate: result.rate }
  claim rates.is_rate_for(bands, @abv, result.rate)

  Removal { ..self, rate: rates.band_for(bands, @abv).rate() }
}

pub fn keg_not_out() -> error.Error { error.conflict("That keg isn't out.", code: "keg_not_out") }

pub spec fn milliliters(entry: Entry?) -> Int {
  if entry is some(found) { found.liters.units } else { 0 }
}

// Once the credit is counted, duty rests on just the beer that stayed out, and on none of a proved
// export or a canceled removal.
pub proof fn only_beer_that_stays_out_is_taxed(removal: Removal) {
  spec is_exempt = removal.proof_due is not none and removal.proved_on is not none
  claim milliliters(removal.charge()) - milliliters(removal.credit())
    == if is_exempt or removal.is_canceled {
      0
    } else {
      removal.liters.units - removal.returned.units
    }
}

pub spec fn cents(entry: Entry?) -> Int {
  if entry is some(found) { found.amount.units } else { 0 }
}

// At one rate, shipping returned beer again never costs more than if it had stayed out.
pub proof fn a_round_trip_costs_nothing(first: Removal, again: Removal) {
  require again.liters == first.returned and again.abv == first.abv and again.rate == first.rate
  claim cents(first.charge()) - cents(first.credit()) + cents(again.charge())
    <= first.rate.duty_on(first.liters, first.abv).units

  rates.splitting_costs_no_more(first.rate, first.liters, first.returned, first.abv)
}

// Rate tables, and the duty on an amount of beer.
import json { Json }
import sql { Row }
import ./units { Liters, Money, Percent }

pub type Basis = liter_of_beer | liter_of_alcohol
pub Basis is Json
pub Basis is Row

pub type FinePrice = Decimal(6)
pub type Price = FinePrice where 0 <= it <= 100_000

pub data Rate { price: Price, per: Basis }
pub Rate is Json
pub Rate is Row

// The exact duty, in parts of which 100,000,000,000 make a cent.
spec fn exact_duty(rate: Rate, liters: Liters, abv: Percent) -> Int {
  match rate.per {
    :liter_of_beer => rate.price.units * liters.units * 10_000
    :liter_of_alcohol => rate.price.units * liters.units * abv.units
  }
}

// Rounded down to the cent.
pub fn Rate.duty_on(self, liters: Liters, abv: Percent) -> Money {
  claim result >= 0
  claim 0 <= exact_duty(self, liters, abv) - result.units * 100_000_000_000 < 100_000_000_000

  taxed_share: Percent = match @per {
    :liter_of_beer => 100
    :liter_of_alcohol => abv
  }

  per_liter = @price.units * taxed_share.units
  Money.units(Int(i128(per_liter) * liters.units / 100_000_000_000))
}

// A band covers strengths from its own `from_abv` up to, but not including, the next band's.
pub data Band { from_abv: Percent, price: Price, per: Basis }
pub Band is Json
pub Band is Row

pub fn Band.rate(self) -> Rate {
  claim result.price == @price and result.per == @per

  Rate { price: @price, per: @per }
}

pub type Bands = List<Band>
  where it.size > 0
      and it[0].from_abv == 0
      and every i in 1..it.size { it[i - 1].from_abv < it[i].from_abv },
    "must start at 0 and rise in strength"

pub fn band_for(bands: Bands, abv: Percent) -> Band {
  claim bands.has(result) and result.from_abv <= abv
  claim every band in bands { band.from_abv <= result.from_abv or band.from_abv > abv }

  bands.filter(band => band.from_abv <= abv).max_by(band => band.from_abv)
    else panic("the first band starts at 0")
}

// The rate is that of the strongest band that the beer reaches.
pub spec fn is_rate_for(bands: [Band], abv: Percent, rate: Rate) -> Bool {
  any band in bands {
    band.price == rate.price
      and band.per == rate.per
      and band.from_abv <= abv
      and every other in bands { other.from_abv <= band.from_abv or other.from_abv > abv }
  }
}

pub proof fn splitting_costs_no_more(rate: Rate, whole: Liters, part: Liters, abv: Percent) {
  require part <= whole
  claim rate.duty_on(part, abv) + rate.duty_on(whole - part, abv) <= rate.duty_on(whole, abv)
}

// Beer in bulk. It's kept as a volume and the alcohol in it, and not as a rounded strength, so
// that many small additions of strong beer can't leave a tank as weak on paper as it began.
import error
import ./units { Liters, Percent, Percentage, PositiveLiters }

// A volume in milliliters, times its strength in hundredths of a percent. With the decimal place,
// any volume can have a strength that's exactly between two hundredths.
pub type FineAlcohol = Decimal(1)
pub type Alcohol = FineAlcohol where 0 <= it <= 10_000_000_000_000

// `alcohol` is none if any of the beer is untested.
pub data Beer { liters: Liters, alcohol: Alcohol? }
  where (alcohol else 0) <= alcohol_in(liters, 100)

fn alcohol_in(liters: Liters, abv: Percent) -> Alcohol { FineAlcohol(liters.units * abv.units) }

pub fn of_strength(liters: Liters, abv: Percent?) -> Beer {
  claim result.liters == liters
  claim if liters > 0 { result.abv() == abv }
  claim if abv is some(tested) { result.alcohol == FineAlcohol(liters.units * tested.units) }

  strength = abv else return Beer { liters, alcohol: none }
  Beer { liters, alcohol: alcohol_in(liters, strength) }
}

// The strength to the nearest hundredth of a percent, or none if there's no beer or it's untested.
pub fn Beer.abv(self) -> Percent? {
  claim (result is none) == (@alcohol is none or @liters == 0)

  // It's within half a hundredth of the truth, and exactly half rounds up.
  claim if result is some(abv) and @alcohol is some(alcohol) {
    -5 * @liters.units <= alcohol.units - 10 * abv.units * @liters.units < 5 * @liters.units
  }

  alcohol = try @alcohol
  if @liters == 0 { return none }
  Percentage.units((alcohol.units + 5 * @liters.units) / (10 * @liters.units))
}

// Takes some of the beer, with its share of the alcohol.
pub fn Beer.draw(edit self, liters: PositiveLiters) -> Beer {
  claim fails == (liters > old @liters)
  claim if succeeds { result.liters == liters and @liters + liters == old @liters }
  claim if succeeds and old @alcohol is some(before) {
    @alcohol is some(left) and result.alcohol is some(drawn) and left + drawn == before
  }

  // What's drawn is as strong as the whole was, to the smallest unit of alcohol.
  claim if succeeds and old @alcohol is some(before) and result.alcohol is some(drawn) {
    0 <= before.units * liters.units - drawn.units * (old @liters).units < (old @liters).units
  }

  // Moving beer never lowers its duty. What's drawn shows the strength that the whole did, and
  // what's left shows no less.
  claim if succeeds { result.abv() == (old self).abv() }
  claim if succeeds and (old self).abv() is some(whole) and @abv() is some(left) { left >= whole }

  claim if succeeds and old @alcohol is none { @alcohol is none and result.alcohol is none }

  if liters > @liters {
    fail error.conflict("The tank doesn't hold that much.", code: "not_enough_beer")
  }

  total = @alcohol else {
    @liters -= liters
    return Beer { liters, alcohol: none }
  }

  share = FineAlcohol.units(Int(i128(total.units) * liters.units / @liters.units))
  spec least = 10 * (@abv() else 0).units - 5
  proof parts_keep_their_floor(total.units, @liters.units, liters.units, least)
  self = Beer { liters: @liters - liters, alcohol: total - share }
  Beer { liters, alcohol: share }
}

// Both parts hold at least `least` for each milliliter, if the whole did.
proof fn parts_keep_their_floor(total: Int, volume: Int, part: Int, least: Int) {
  require 0 < part <= volume, total >= 0, total >= least * volume

  spec share = total * part / volume
  claim share >= least * part and total - share >= least * (volume - part)
}

pub fn Beer.mix_in(edit self, added: Beer) {
  claim fails == (old @liters + added.liters > 1_000_000)
  claim if succeeds { @liters == old @liters + added.liters }
  claim if succeeds and old @alcohol is some(before) and added.alcohol is some(more) {
    @alcohol is some(after) and after == before + more
  }

  // Untested beer never passes for tested, and an empty tank's past doesn't count.
  claim if succeeds and added.alcohol is none { @alcohol is none }
  claim if succeeds and old @alcohol is none {
    @alcohol == if old @liters == 0 { added.alcohol } else { none }
  }

  // So a blend of two beers in one band is in that band too.
  claim if succeeds and (old self).abv() is some(one) and added.abv() is some(other) {
    @abv() is some(blend) and min(one, other) <= blend <= max(one, other)
  }

  liters = Liters.of(@liters + added.liters)
    else fail error.conflict("A tank holds at most a million liters.", code: "tank_full")

  if @liters == 0 {
    self = added
  } else if @alcohol is some(before) and added.alcohol is some(more) {
    self = Beer { liters, alcohol: before + more }
  } else {
    self = Beer { liters, alcohol: none }
  }
}

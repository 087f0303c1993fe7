// Where the beer of one lot is. A lot is one filling of a keg, or a run of cases of one size.
import error
import json { Json }
import sql { Row }
import time { Date }
import ./days { is_filed }
import ./duty { Deadline, Removal }
import ./rates { Bands }
import ./units { CaseCount, Liters, Percent, PositiveLiters }

pub data Stock {
  filled: PositiveLiters,
  case_liters: PositiveLiters?,  // none for a keg
  on_site: Liters,
  written_off: Liters = 0,
  is_out: Bool = false,  // The keg is with a customer.
  since: Date,           // No later record may be dated before this.
} where on_site + written_off <= filled

pub Stock is Json
pub Stock is Row

pub fn Stock.is_keg(self) -> Bool { @case_liters is none }

fn Stock.withdraw(edit self, liters: PositiveLiters, day: Date) {
  days.check_order(day, @since)
  if liters > @on_site { fail not_in_stock() }
  @on_site -= liters
}

fn not_in_stock() -> error.Error {
  error.conflict("That much beer isn't in stock.", code: "not_in_stock")
}

// A write-off from a lot, with what it takes to undo it.
pub data WriteOff {
  lost: PositiveLiters,
  day: Date,
  since_before: Date,
  written_off_before: Liters,
}

pub WriteOff is Row

pub fn Stock.write_off(edit self, liters: PositiveLiters, day: Date) -> WriteOff {
  claim succeeds == (liters <= old @on_site and day >= old @since)
  claim if succeeds {
    @on_site == old @on_site - liters and @written_off == old @written_off + liters
  }

  claim if succeeds {
    @since == if @case_liters is none { day } else { old @since }
  }

  claim if succeeds { result.lost == liters and result.day == day }

  made = WriteOff { lost: liters, day, since_before: @since, written_off_before: @written_off }
  @withdraw(liters, day)
  @written_off += liters

  // Cases never come back, so their records may be entered in any order.
  if @is_keg() { @since = day }
  made
}

pub spec fn Stock.is_free_on(self, day: Date) -> Bool {
  not @is_out and @on_site == 0 and day >= @since
}

// Fails unless the keg that held this lot may be filled again.
pub fn Stock.check_refill(self, day: Date) {
  claim succeeds == @is_free_on(day)

  if @is_out or @on_site > 0 {
    fail error.conflict("A keg has to be here and empty to be filled.", code: "keg_in_use")
  }

  days.check_order(day, @since)
}

// When a shipment leaves, the rates in force on that day, and an export's deadline for proof.
pub data Terms { day: Date, bands: Bands, proof_due: Deadline? } where (proof_due else day) >= day

// Ships that many cases, or with no count, all that's left, as of a keg.
pub fn Stock.ship(edit self, cases: CaseCount?, abv: Percent, terms: Terms) -> Removal {
  claim succeeds
    == (terms.day >= old @since and 0 < (old self).ordered(cases) <= (old @on_site).units)
  claim if succeeds { result.liters.units == (old self).ordered(cases) }
  claim if succeeds { @is_out == (@case_liters is none) and @since == old @since }
  claim if succeeds {
    @on_site + result.liters == old @on_site and @written_off == old @written_off
  }

  claim if succeeds {
    result.rate == rates.band_for(terms.bands, abv).rate() and result.abv == abv
  }

  claim if succeeds {
    result.shipped_on == terms.day and result.proof_due == terms.proof_due
  }

  claim if succeeds { result.returned_on is none and result.proved_on is none }

  liters = PositiveLiters.of(@volume_of(cases)) else fail not_in_stock()
  @withdraw(liters, terms.day)
  @is_out = @is_keg()

  rate = rates.band_for(terms.bands, abv).rate()
  Removal { liters, abv, rate, shipped_on: terms.day, proof_due: terms.proof_due }
}

// In milliliters. A keg has no cases.
spec fn Stock.ordered(self, cases: CaseCount?) -> Int {
  count = cases else return @on_site.units
  if @case_liters is some(size) { count * size.units } else { 0 }
}

fn Stock.volume_of(self, cases: CaseCount?) -> units.Volume {
  count = cases else return @on_site
  size = @case_liters else fail error.conflict("That lot is a keg.", code: "not_cases")
  size * count
}

// `removal` is the one that the keg last left in. It keeps the `since` for `undo_return`.
pub fn Stock.take_back(edit self, edit removal: Removal, liters: Liters, day: Date) {
  claim succeeds
    == ((old removal).returned_on is none
      and liters <= (old removal).liters
      and day >= (old removal).shipped_on)

  // Beer is back in stock, and so can be charged again, only as it stops counting as out.
  claim if succeeds {
    @on_site - old @on_site == removal.returned - (old removal).returned
      and removal.liters == (old removal).liters
      and @written_off == old @written_off
  }

  claim if succeeds { removal.returned == liters and removal.returned_on == day }
  claim if succeeds {
    not @is_out and @since == day and removal.since_before == old @since
  }

  removal.come_back(liters, day)
  removal.since_before = @since
  self = Stock { ..self, on_site: @on_site + liters, is_out: false, since: day }
}

// Undoes a removal that was entered by mistake.
pub fn Stock.cancel(edit self, edit removal: Removal) {
  claim succeeds == ((old removal).returned_on is none)

  // Its beer is back in stock, and so can be charged again, only as its own duty goes.
  claim if succeeds { removal == Removal { ..old removal, is_canceled: true } }
  claim if succeeds { removal.charge() is none and removal.credit() is none }
  claim if succeeds { @on_site == old @on_site + removal.liters - removal.returned }
  claim if succeeds {
    not @is_out and @since == old @since and @written_off == old @written_off
  }

  if removal.returned_on is not none {
    fail error.conflict("One of its kegs has come back, so it did leave.", code: "keg_returned")
  }

  self = Stock { ..self, on_site: @on_site + removal.liters, is_out: false }
  removal.is_canceled = true
}

// ## Undoing

// The last thing that a lot's keg did, leaving aside write-offs and canceled shipments. A record
// can only be undone if the keg hasn't been used since, and this is how both undos find that out.
pub type LastUse =
  | filling                                  // It hasn't left since this lot was filled.
  | trip(removal_id: Int, removal: Removal)  // It may be out, or back.
  | refill                                   // It has had a later lot.

// Days can't say what came after a keg's write-off, since they may all be the same, so the liters
// do. A keg has less than it came back with just when its last write-off follows its last trip.
fn Stock.is_used_since_write_off(self, write_off: WriteOff, last_use: LastUse) -> Bool {
  has_lost_more = @written_off - write_off.lost != write_off.written_off_before
  match last_use {
    :filling => has_lost_more
    :trip(_, trip) => has_lost_more or trip.returned == @on_site
    :refill => true
  }
}

fn Stock.is_used_since_return(self, removal: Removal, removal_id: Int, last_use: LastUse) -> Bool {
  match last_use {
    :trip(last_id, _) => last_id != removal_id or @on_site != removal.returned
    :filling | :refill => true
  }
}

pub fn Stock.undo_write_off(
  edit self,
  write_off: WriteOff,
  last_use: LastUse,
  filed_through: Date?,
) {
  require write_off.lost <= @written_off

  claim if is_filed(write_off.day, filed_through) { fails }
  claim if @case_liters is none and last_use is :refill { fails }
  claim if @case_liters is not none and not is_filed(write_off.day, filed_through) { succeeds }
  claim if fails { self == old self }

  // No beer is made or lost. Just what was written off is back in stock.
  claim if succeeds {
    @on_site == old @on_site + write_off.lost and @out() == (old self).out()
  }

  claim if succeeds { @filled == old @filled and @is_out == old @is_out }

  days.check_unfiled(write_off.day, filed_through)
  if @is_keg() and @is_used_since_write_off(write_off, last_use) {
    fail error.conflict(
      "Since that write-off, the keg has been shipped or filled, or had more written off.",
      code: "keg_used_since",
    )
  }

  self = Stock {
    ..self,
    on_site: @on_site + write_off.lost,
    written_off: @written_off - write_off.lost,
    since: write_off.since_before,
  }
}

pub fn Stock.undo_return(
  edit self,
  edit removal: Removal,
  removal_id: Int,
  last_use: LastUse,
  filed_through: Date?,
) {
  claim succeeds
    == ((old removal).returned_on is some(day)
      and not is_filed(day, filed_through)
      and last_use is :trip(last_id, _)
      and last_id == removal_id
      and old @on_site == (old removal).returned)

  claim if succeeds {
    removal == Removal { ..old removal, returned_on: none, returned: 0, since_before: none }
  }

  claim if succeeds { @is_out and @on_site == 0 }
  claim if succeeds {
    @since == ((old removal).since_before else removal.shipped_on)
  }

  // No beer goes missing, or is in two places. What the lot has out grows by just what the removal
  // does.
  claim if succeeds {
    @out() - (old self).out() == (old removal).returned.units - removal.returned.units
      and @written_off == old @written_off
  }

  is_used = @is_used_since_return(removal, removal_id, last_use)
  since = removal.since_before else removal.shipped_on
  removal.undo_return(filed_through)
  if is_used {
    fail error.conflict(
      "Since it came back, that keg has been shipped or filled, or had beer written off.",
      code: "keg_used_since",
    )
  }

  removal.since_before = none
  self = Stock { ..self, on_site: 0, is_out: true, since }
}

// ## What's out

// However often its beer goes out and comes back, duty never rests on more than a lot was filled
// with, or on any that's still here. The database checks this `require` at every commit.
pub proof fn no_liter_is_taxed_twice(stock: Stock, removals: [Removal]) {
  require removals.sum(removal => still_out(removal)) == stock.out()
  claim removals.sum(
    removal => duty.milliliters(removal.charge()) - duty.milliliters(removal.credit())
  ) <= stock.out()
  prove every removal in removals {
    duty.milliliters(removal.charge()) - duty.milliliters(removal.credit()) <= still_out(removal)
  } by {
    duty.only_beer_that_stays_out_is_taxed(removal)
  }
}

// In milliliters.
spec fn still_out(removal: Removal) -> Int {
  if removal.is_canceled { 0 } else { removal.liters.units - removal.returned.units }
}

// In milliliters.
pub spec fn Stock.out(self) -> Int { @filled.units - @on_site.units - @written_off.units }

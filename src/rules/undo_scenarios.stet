// Scenarios that exist only to be proved, and that the server never runs. Each makes a record and
// undoes it, and claims that it returns true for every input.
import time { Date }
import ./duty { Removal }
import ./stock { LastUse, Stock, Terms }
import ./units { Liters, PositiveLiters }

// ## Keg returns

// Whatever was mistyped, undoing a return leaves the keg and its duty just as they were before it.
pub fn an_undone_return_leaves_no_trace(
  stock: Stock,
  removal: Removal,
  id: Int,
  liters: Liters,
  day: Date,
) -> Bool {
  require stock.on_site == 0, stock.is_out
  require removal.returned_on is none, removal.since_before is none
  require liters <= removal.liters, day >= removal.shipped_on
  claim succeeds and result

  var mended_stock = copy stock, mended = copy removal
  mended_stock.take_back(edit mended, liters, day)
  mended_stock.undo_return(edit mended, id, :trip(id, copy mended), filed_through: none)
  mended_stock == stock and mended == removal
}

// So a return that's undone and entered again leaves them as if it had been right the first time.
pub fn a_mistyped_return_can_be_put_right(
  stock: Stock,
  removal: Removal,
  id: Int,
  wrong: (Liters, Date),
  right: (Liters, Date),
) -> Bool {
  require stock.on_site == 0, removal.returned_on is none
  require wrong.0 <= removal.liters, wrong.1 >= removal.shipped_on
  require right.0 <= removal.liters, right.1 >= removal.shipped_on
  claim succeeds and result

  var mended_stock = copy stock, mended = copy removal
  mended_stock.take_back(edit mended, wrong.0, wrong.1)
  mended_stock.undo_return(edit mended, id, :trip(id, copy mended), filed_through: none)
  mended_stock.take_back(edit mended, right.0, right.1)

  var direct_stock = copy stock, direct = copy removal
  direct_stock.take_back(edit direct, right.0, right.1)
  mended_stock == direct_stock and mended == direct
}

// ## Write-offs

// Whatever was mistyped, undoing a write-off leaves the lot just as it was before it.
pub fn an_undone_write_off_leaves_no_trace(
  stock: Stock,
  last_use: LastUse,
  liters: PositiveLiters,
  day: Date,
) -> Bool {
  require liters <= stock.on_site, day >= stock.since
  require last_use is not :refill
  require if stock.is_keg() and last_use is :trip(_, trip) { stock.on_site <= trip.returned }
  claim succeeds and result

  var mended = copy stock
  write_off = mended.write_off(liters, day)
  mended.undo_write_off(write_off, last_use, filed_through: none)
  mended == stock
}

// Beer is never put back in a keg that has left since, whether it's still out or is back with any
// amount.
pub fn a_trip_keeps_a_write_off(
  stock: Stock,
  liters: PositiveLiters,
  terms: Terms,
  back: Liters?,
  id: Int,
) -> Bool {
  require stock.is_keg()
  claim if succeeds { result }

  var keg = copy stock
  write_off = keg.write_off(liters, terms.day)
  var trip = keg.ship(none, 5, terms)
  if back is some(left) { keg.take_back(edit trip, left, terms.day) }
  keg.undo_write_off(write_off, :trip(id, trip), filed_through: none) catch _ { return true }

  false
}

// Nor is a keg's `since` put back past a later write-off.
pub fn a_later_write_off_keeps_an_earlier(
  stock: Stock,
  last_use: LastUse,
  first: (PositiveLiters, Date),
  second: (PositiveLiters, Date),
) -> Bool {
  require stock.is_keg()
  claim if succeeds { result }

  var keg = copy stock
  write_off = keg.write_off(first.0, first.1)
  _ = keg.write_off(second.0, second.1)
  keg.undo_write_off(write_off, last_use, filed_through: none) catch _ { return true }

  false
}

// ## Proofs

// An export whose proof is withdrawn owes just what it would have without it, even if its keg came
// back in between.
pub fn a_withdrawn_proof_leaves_no_trace(
  export: Removal,
  day: Date,
  back: (Liters, Date)?,
) -> Bool {
  claim if succeeds { result }

  var mended = copy export, never_proved = copy export
  mended.accept_proof(day)
  if back is some((liters, returned_on)) {
    mended.come_back(liters, returned_on)
    never_proved.come_back(liters, returned_on)
  }

  mended.withdraw_proof() catch _ { return false }
  mended == never_proved
}

// Packaged beer. A lot keeps the batch and the strength that its tank had when it was filled.
import error
import format { Flat }
import json { Json }
import sql { Row }
import time { Date }
import server/db { Page, Tx }
import server/http { Created, SignedIn }
import server/row
import server/row_ids { Id }
import server/verbs { Verbs }
import ./access { Batches, Bearer, Brewer, Losses, Lots }
import ./calendar
import ./inputs { Paging }
import ./losses { FromLot, RecordedLoss }
import ./removals
import ./rules/stock { LastUse, Stock }
import ./rules/units { Percent, PositiveLiters }

pub fn add_routes(edit router: http.Router<Bearer>) {
  router.read("GET /lots", list_lots)
  router.change("POST /lots/:id/write-offs", write_off)
  router.change("DELETE /losses/:id", undo_write_off)
}

pub data Lot { id: Id<Lots>, batch_id: Id<Batches>, abv: Percent, keg: Text?, stock: Flat<Stock> }
pub Lot is Json
pub Lot is Row

pub fn find(edit tx: Tx, id: Id<Lots>) -> Lot { error.found(tx.find<Lot>(access.lots(), id)) }

pub fn latest_in_keg(edit tx: Tx, keg: Str) -> Lot? {
  tx.one<Lot>("select * from {access.lots()} where keg = {keg} order by id desc limit 1")
}

pub fn in_known_keg(edit tx: Tx, keg: Str) -> Lot {
  latest_in_keg(edit tx, keg)
    else fail error.new(404, "That keg has never been filled.", code: "unknown_keg")
}

// The lot, with the last use of its keg. Cases are never used in that way.
pub fn find_with_last_use(edit tx: Tx, id: Id<Lots>) -> (Lot, LastUse) {
  lot = find(edit tx, id)
  keg = lot.keg else return (lot, :filling)
  if latest_in_keg(edit tx, keg)?.id != id { return (lot, :refill) }
  latest = removals.latest_of(edit tx, id) else return (lot, :filling)
  (lot, :trip(latest.id.value, latest.removal))
}

// Saves what `change` does to the lot's stock, and returns its result.
pub fn update<T: Owned>(
  edit tx: Tx,
  rows: access.Writable<Lots>,
  lot: Lot,
  change: fn(edit Stock) -> T fails error.Error,
) -> T {
  var changed = copy lot
  outcome = change(edit changed.stock.value)
  tx.save(rows, lot, changed)
  outcome
}

data Filter is http.Query { keg: Text?, batch_id: Int?, in_stock: Bool? }

fn list_lots(_: SignedIn<Bearer>, filter: Filter, paging: Paging) -> Page<Lot> {
  var rows = access.lots()
  if filter.keg is some(keg) { rows = rows.where("keg = {keg}") }
  if filter.batch_id is some(id) { rows = rows.where("batch_id = {id}") }
  if filter.in_stock is some(wanted) { rows = rows.where("(on_site > 0) = {wanted}") }
  db.page<Lot>(rows, "id", paging.page())
}

data WriteOff is Json { liters: PositiveLiters, day: Date? }

fn write_off(brewer: Brewer, edit tx: Tx, id: Id<Lots>, new: WriteOff) -> Created<RecordedLoss> {
  day = calendar.open_day(edit tx, new.day)
  lot = find(edit tx, id)
  made = update(edit tx, access.lots_for(brewer), lot, stock => stock.write_off(new.liters, day))
  from_lot = FromLot { lot_id: lot.id, write_off: made }
  loss =
    losses.record(edit tx, brewer, lot.batch_id, :write_off, new.liters, new.liters, day, from_lot)
  Created(row.required(loss))
}

// For a write-off that was entered by mistake.
fn undo_write_off(brewer: Brewer, edit tx: Tx, id: Id<Losses>) {
  found = losses.find_undoable(edit tx, id)
  (lot, last_use) = find_with_last_use(edit tx, found.lot_id)
  filed_through = calendar.filed_through(edit tx)
  update(edit tx, access.lots_for(brewer), lot, stock => {
    stock.undo_write_off(found.write_off, last_use, filed_through)
  })

  losses.delete(edit tx, brewer, id)
}

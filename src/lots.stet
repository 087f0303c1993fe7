// Packaged beer. A lot keeps the batch and the strength that its tank had when it was filled.
import error
import format { Flat }
import json { Json }
import sql { Row }
import server/db { Page, Tx }
import server/http { SignedIn }
import server/row_ids { Id }
import server/verbs { Verbs }
import ./access { Batches, Lots }
import ./inputs { Paging }
import ./removals
import ./rules/stock { LastUse, Stock }
import ./rules/units { Percent }
import ./tokens { Bearer }

pub fn add_routes(edit router: http.Router<Bearer>) { router.read("GET /lots", list_lots) }

pub data Lot { id: Id<Lots>, batch_id: Id<Batches>, abv: Percent, keg: Text?, stock: Flat<Stock> }
pub Lot is Json
pub Lot is Row

pub fn find(edit tx: Tx, id: Id<Lots>) -> Lot { error.found(tx.find<Lot>(access.lots(), id)) }

pub fn latest_in_keg(edit tx: Tx, keg: Str) -> Lot? {
  tx.one<Lot>("select * from {access.lots()} where keg = {keg} order by id desc limit 1")
}

pub fn in_known_keg(edit tx: Tx, keg: Str) -> Lot {
  latest_in_keg(edit tx, keg)
    else fail error.new(404, "That keg has never been filled.", code: "unknown_keg")
}

// The lot, with the last use of its keg. Cases are never used in that way.
pub fn find_with_last_use(edit tx: Tx, id: Id<Lots>) -> (Lot, LastUse) {
  lot = find(edit tx, id)
  keg = lot.keg else return (lot, :filling)
  if latest_in_keg(edit tx, keg)?.id != id { return (lot, :refill) }
  latest = removals.latest_of(edit tx, id) else return (lot, :filling)
  (lot, :trip(latest.id.value, latest.removal))
}

// Saves what `change` does to the lot's stock, and returns its result.
pub fn update<T: Owned>(
  edit tx: Tx,
  rows: access.Writable<Lots>,
  lot: Lot,
  change: fn(edit Stock) -> T fails error.Error,
) -> T {
  var changed = copy lot
  outcome = change(edit changed.stock.value)
  tx.save(rows, lot, changed)
  outcome
}

data Filter is http.Query { keg: Text?, batch_id: Int?, in_stock: Bool? }

fn list_lots(_: SignedIn<Bearer>, filter: Filter, paging: Paging) -> Page<Lot> {
  var rows = access.lots()
  if filter.keg is some(keg) { rows = rows.where("keg = {keg}") }
  if filter.batch_id is some(id) { rows = rows.where("batch_id = {id}") }
  if filter.in_stock is some(wanted) { rows = rows.where("(on_site > 0) = {wanted}") }
  db.page<Lot>(rows, "id", paging.page())
}

// Removals, with their charges and credits. All of those are written here, so that a removal's
// entries, with those of its corrections, always add up to the ones that rules/duty derives from
// it.
import error
import format { Flat }
import json { Json }
import sql { Row }
import time { Date }
import server/db { Page, Tx }
import server/http { SignedIn }
import server/row
import server/row_ids { Id }
import server/verbs { Verbs }
import ./access { Corrections, Ledger, Lots, Removals, Shipments }
import ./batches { Lineage }
import ./calendar
import ./corrections { Correction }
import ./inputs { Paging }
import ./lots
import ./rules/duty { Entry, Removal, Status }
import ./rules/posting { postings }
import ./tokens { Bearer }

pub fn add_routes(edit router: http.Router<Bearer>) {
  router.read("GET /removals", list_removals)
  router.query("GET /removals/:id", show_trace)
}

pub data Stored is Row {
  id: Id<Removals>,
  shipment_id: Id<Shipments>,
  lot_id: Id<Lots>,
  removal: Removal,
}

pub data RemovalView is Json {
  id: Id<Removals>,
  shipment_id: Id<Shipments>,
  lot_id: Id<Lots>,
  removal: Flat<Removal>,
  status: Status,
  charge: Entry?,
  credit: Entry?,
}

pub fn Stored.view(self, today: Date) -> RemovalView {
  RemovalView {
    id: @id,
    shipment_id: @shipment_id,
    lot_id: @lot_id,
    removal: Flat(@removal),
    status: @removal.status(today),
    charge: @removal.charge(),
    credit: @removal.credit(),
  }
}

// A canceled removal is only shown by its id.
fn standing() -> sql.Rows<Removals> { access.removals().where("not is_canceled") }

pub fn find(edit tx: Tx, id: Id<Removals>) -> Stored {
  error.found(tx.find<Stored>(access.removals(), id))
}

pub fn in_shipment(edit tx: Tx, id: Id<Shipments>) -> List<Stored> {
  tx.all<Stored>("select * from {standing()} where shipment_id = {id} order by id")
}

pub fn latest_of(edit tx: Tx, id: Id<Lots>) -> Stored? {
  tx.one<Stored>("select * from {standing()} where lot_id = {id} order by id desc limit 1")
}

// The days on which beer left, from `first_day` on, and before `end` if there is one.
pub fn days_from(edit tx: Tx, first_day: Date, end: Date?) -> List<Date> {
  var rows = access.removals().where("shipped_on >= {first_day}")
  if end is some(day) { rows = rows.where("shipped_on < {day}") }
  tx.all<Date>("select distinct shipped_on from {rows} order by 1")
}

// This has the canceled ones too, so that every removal shows its day's rate.
pub fn shipped_on(edit tx: Tx, day: Date) -> List<Stored> {
  tx.all<Stored>("select * from {access.removals()} where shipped_on = {day} order by id")
}

pub fn add(
  edit tx: Tx,
  ledger: Ledger,
  shipment_id: Id<Shipments>,
  lot_id: Id<Lots>,
  new: Removal,
  correction: Correction?,
) {
  require new.proved_on is none and new.returned_on is none

  id = row.required(tx.execute_one<Id<Removals>>("""
    insert into {ledger.removals} (shipment_id, lot_id, liters, abv, price, per, shipped_on, proof_due)
    values ({shipment_id}, {lot_id}, {new.liters}, {new.abv}, {new.rate.price}, {new.rate.per},
      {new.shipped_on}, {new.proof_due})
    returning id
    """))
  replace_entry(edit tx, ledger, id, none, new.charge(), correction)
}

pub fn save(
  edit tx: Tx,
  ledger: Ledger,
  stored: Stored,
  changed: Removal,
  correction: Correction? = none,
) {
  tx.save(ledger.removals, stored, Stored { ..stored, removal: changed })
  replace_entry(edit tx, ledger, stored.id, stored.removal.charge(), changed.charge(), correction)
  replace_entry(edit tx, ledger, stored.id, stored.removal.credit(), changed.credit(), correction)
}

pub fn delete(edit tx: Tx, ledger: Ledger, stored: Stored) {
  tx.execute("delete from {ledger.entries} where removal_id = {stored.id}")
  tx.delete(ledger.removals, stored)
}

pub data PostedEntry is Json, Row { removal_id: Id<Removals>, entry: Flat<Entry> }

data CorrectionEntry is Row {
  correction_id: Id<Corrections>,
  removal_id: Id<Removals>,
  entry: Entry,
}

// With no correction, everything is posted in place, which the database refuses on a filed day.
fn replace_entry(
  edit tx: Tx,
  ledger: Ledger,
  id: Id<Removals>,
  before: Entry?,
  after: Entry?,
  correction: Correction?,
) {
  for posting in postings(before, after, correction?.follows) {
    match posting {
      :delete(entry) => tx.must_change(
        "delete from {ledger.entries} where removal_id = {id} and kind = {entry.kind}"
      )
      :add(entry) => tx.insert(ledger.entries, PostedEntry { removal_id: id, entry: Flat(entry) })
      :correct(entry) => {
        correction_id = correction?.id else panic("only a correction has filed days to post to")
        tx.insert(ledger.correction_entries, CorrectionEntry {
          correction_id,
          removal_id: id,
          entry,
        })
      }
    }
  }
}

type ListedStatus = taxable | exempt | awaiting_proof
ListedStatus is Json

// Picks out the rows that `Removal.status` gives this status.
fn with_status(status: ListedStatus, today: Date) -> sql.Rows<Removals> {
  is_exempt = status == :exempt
  rows = standing().where("""
    ((proved_on is not null or returned = liters and returned_on <= proof_due) is true) = {is_exempt}
    """)
  match status {
    :exempt => rows
    :awaiting_proof => rows.where("proof_due >= {today}")
    :taxable => rows.where("proof_due is null or proof_due < {today}")
  }
}

data Filter is http.Query { status: ListedStatus?, lot_id: Int? }

fn list_removals(_: SignedIn<Bearer>, filter: Filter, paging: Paging) -> Page<RemovalView> {
  today = calendar.today()
  var rows = if filter.status is some(status) { with_status(status, today) } else { standing() }

  if filter.lot_id is some(id) { rows = rows.where("lot_id = {id}") }
  page = db.page<Stored>(rows, "id", paging.page())
  Page { items: page.items.map(stored => stored.view(today)), next: page.next }
}

data Trace is Json { removal: Flat<RemovalView>, keg: Text?, batch: Lineage }

fn show_trace(_: SignedIn<Bearer>, edit tx: Tx, id: Id<Removals>) -> Trace {
  stored = find(edit tx, id)
  lot = lots.find(edit tx, stored.lot_id)
  batch = batches.lineage(edit tx, lot.batch_id)
  Trace { removal: Flat(stored.view(calendar.today())), keg: lot.keg, batch }
}

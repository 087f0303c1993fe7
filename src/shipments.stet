// Beer leaving the premises. Each keg and each line of cases in a shipment is one removal.
import error
import format { Flat }
import json { Json }
import sql { Row }
import time { Date }
import server/db { Page, Tx }
import server/http { Created, SignedIn }
import server/row_ids { Id }
import server/verbs { Verbs }
import ./access { Lots, Shipments }
import ./calendar
import ./corrections { Correction, Subject }
import ./database { reference_key }
import ./inputs { Lines, Name, Paging, Reason }
import ./lots { Lot }
import ./policy
import ./rate_tables
import ./removals { RemovalView }
import ./roles { Dispatcher }
import ./rules/days
import ./rules/duty { Deadline }
import ./rules/stock { Terms }
import ./rules/units { CaseCount }
import ./tokens { Bearer }

pub fn add_routes(edit router: http.Router<Bearer>) {
  router.change("POST /sales", add_sale)
  router.change("POST /exports", add_export)
  router.read("GET /shipments", list_shipments)
  router.query("GET /shipments/:id", show_shipment)
}

pub data Shipment is Json, Row {
  id: Id<Shipments>,
  reference: Text,
  customer: Text,
  day: Date,
  recorded_by: Int,
  proof: Text?,
  canceled_by: Int?,
}

pub data ShipmentView is Json { shipment: Flat<Shipment>, removals: List<RemovalView> }

fn find(edit tx: Tx, id: Id<Shipments>) -> Shipment {
  error.found(tx.find<Shipment>(access.shipments(), id))
}

// Capitals, and spaces at either end, don't tell two references apart.
fn with_reference(reference: Str) -> sql.Rows<Shipments> {
  access.shipments().where(
    "{reference_key} = (select {reference_key} from (select {reference}::text as reference) typed)"
  )
}

pub fn find_uncanceled(edit tx: Tx, id: Id<Shipments>) -> Shipment {
  shipment = find(edit tx, id)
  if shipment.canceled_by is not none {
    fail error.conflict("That shipment was canceled.", code: "shipment_canceled")
  }

  shipment
}

pub fn view(edit tx: Tx, id: Id<Shipments>) -> ShipmentView {
  today = calendar.today()
  shipment = Flat(find(edit tx, id))
  ShipmentView {
    shipment,
    removals: removals.in_shipment(edit tx, id).map(stored => stored.view(today)),
  }
}

data CaseLine { lot_id: Id<Lots>, count: CaseCount }

// The reference is unique, so a delivery note that's entered twice isn't taxed twice.
data NewShipment {
  reference: Name,
  customer: Name,
  kegs: Lines<Name> = [],
  cases: Lines<CaseLine> = [],
  day: Date?,
  reason: Reason?,
}

NewShipment is Json { reason as "correction" }

type Kind = sale | export

fn add_sale(dispatcher: Dispatcher, edit tx: Tx, new: NewShipment) -> Created<ShipmentView> {
  Created(add_shipment(edit tx, dispatcher, new, :sale))
}

fn add_export(dispatcher: Dispatcher, edit tx: Tx, new: NewShipment) -> Created<ShipmentView> {
  Created(add_shipment(edit tx, dispatcher, new, :export))
}

fn add_shipment(edit tx: Tx, dispatcher: Dispatcher, new: NewShipment, kind: Kind) -> ShipmentView {
  day = calendar.day_so_far(new.day)
  grounds = days.grounds_for(day, calendar.filed_through(edit tx), new.reason)
  proof_due: Deadline? = match kind {
    :sale => none
    :export => days.after(day, policy.proof_days(edit tx))
  }

  terms = Terms { day, bands: rate_tables.in_force(edit tx, day), proof_due }
  if new.kegs.is_empty() and new.cases.is_empty() {
    fail error.bad_request("A shipment needs kegs or cases.")
  }

  // The unique index leaves out the repeats in older books, so those are looked up. A lookup among
  // all shipments would make sales with neighboring references conflict.
  repeats = with_reference(new.reference).where("is_repeat and canceled_by is null")
  id = tx.execute_one<Id<Shipments>>("""
    insert into {access.shipments_for(dispatcher)} (reference, customer, day, recorded_by)
    select {new.reference}, {new.customer}, {terms.day}::date, {dispatcher.id}
    where not exists (select 1 from {repeats})
    on conflict do nothing returning id
    """)
    else fail error.conflict("Another shipment has that reference.", code: "reference_taken")

  subject = Subject { kind: :shipment, shipment_id: id }
  correction = corrections.record(edit tx, access.ledger_for(dispatcher), subject, grounds)
  for keg in new.kegs {
    lot = lots.in_known_keg(edit tx, keg)
    add_removal(edit tx, dispatcher, id, lot, none, terms, correction)
  }

  for line in new.cases {
    lot = lots.find(edit tx, line.lot_id)
    add_removal(edit tx, dispatcher, id, lot, line.count, terms, correction)
  }

  view(edit tx, id)
}

fn add_removal(
  edit tx: Tx,
  dispatcher: Dispatcher,
  id: Id<Shipments>,
  lot: Lot,
  cases: CaseCount?,
  terms: Terms,
  correction: Correction?,
) {
  claim before removals.add(_, _, _, lot_id, new, _) { lot_id == lot.id and new.abv == lot.abv }

  rows = access.lots_to_dispatch(dispatcher)
  removal = lots.update(edit tx, rows, lot, stock => stock.ship(cases, lot.abv, terms))
  removals.add(edit tx, access.ledger_for(dispatcher), id, lot.id, removal, correction)
}

data Filter is http.Query { reference: Text? }

fn list_shipments(_: SignedIn<Bearer>, filter: Filter, paging: Paging) -> Page<Shipment> {
  var rows = access.shipments()
  if filter.reference is some(reference) { rows = with_reference(reference) }
  db.page<Shipment>(rows, "id", paging.page())
}

fn show_shipment(_: SignedIn<Bearer>, edit tx: Tx, id: Id<Shipments>) -> ShipmentView {
  view(edit tx, id)
}

// Beer leaving the premises. Each keg and each line of cases in a shipment is one removal.
import error
import format { Flat }
import json { Json }
import sql { Row }
import time { Date }
import server/db { Page, Tx }
import server/http { Created, SignedIn }
import server/row_ids { Id }
import server/verbs { Verbs }
import ./access { Bearer, Dispatcher, Lots, Shipments }
import ./calendar
import ./corrections { Correction, Subject }
import ./database { reference_key }
import ./inputs { Lines, Name, OptionalBody, Paging, Reason }
import ./lots { Lot }
import ./policy
import ./rate_tables
import ./removals { RemovalView }
import ./rules/days { Grounds }
import ./rules/duty { Removal }
import ./rules/stock { Terms }
import ./rules/units { CaseCount }

pub fn add_routes(edit router: http.Router<Bearer>) {
  router.change("POST /sales", add_sale)
  router.change("POST /exports", add_export)
  router.change("POST /shipments/:id/proof", add_proof)
  router.read("GET /shipments", list_shipments)
  router.query("GET /shipments/:id", show_shipment)
  router.with(inputs.lenient, group => {
    group.change("DELETE /shipments/:id/proof", withdraw_proof)
    group.change("POST /shipments/:id/cancellation", cancel)
  })
}

data Shipment is Json, Row {
  id: Id<Shipments>,
  reference: Text,
  customer: Text,
  day: Date,
  recorded_by: Int,
  proof: Text?,
  canceled_by: Int?,
}

data ShipmentView is Json { shipment: Flat<Shipment>, removals: List<RemovalView> }

fn find(edit tx: Tx, id: Id<Shipments>) -> Shipment {
  error.found(tx.find<Shipment>(access.shipments(), id))
}

// Capitals, and spaces at either end, don't tell two references apart.
fn with_reference(reference: Str) -> sql.Rows<Shipments> {
  access.shipments().where(
    "{reference_key} = (select {reference_key} from (select {reference}::text as reference) typed)"
  )
}

fn find_uncanceled(edit tx: Tx, id: Id<Shipments>) -> Shipment {
  shipment = find(edit tx, id)
  if shipment.canceled_by is not none {
    fail error.conflict("That shipment was canceled.", code: "shipment_canceled")
  }

  shipment
}

fn view(edit tx: Tx, id: Id<Shipments>) -> ShipmentView {
  today = calendar.today()
  shipment = Flat(find(edit tx, id))
  ShipmentView {
    shipment,
    removals: removals.in_shipment(edit tx, id).map(stored => stored.view(today)),
  }
}

data CaseLine { lot_id: Id<Lots>, count: CaseCount }

// The reference is unique, so a delivery note that's entered twice isn't taxed twice.
data NewShipment {
  reference: Name,
  customer: Name,
  kegs: Lines<Name> = [],
  cases: Lines<CaseLine> = [],
  day: Date?,
  reason: Reason?,
}

NewShipment is Json { reason as "correction" }

fn add_sale(dispatcher: Dispatcher, edit tx: Tx, new: NewShipment) -> Created<ShipmentView> {
  day = calendar.day_so_far(new.day)
  grounds = days.grounds_for(day, calendar.filed_through(edit tx), new.reason)
  terms = Terms { day, bands: rate_tables.in_force(edit tx, day), proof_due: none }
  Created(add_shipment(edit tx, dispatcher, new, terms, grounds))
}

fn add_export(dispatcher: Dispatcher, edit tx: Tx, new: NewShipment) -> Created<ShipmentView> {
  day = calendar.day_so_far(new.day)
  grounds = days.grounds_for(day, calendar.filed_through(edit tx), new.reason)
  proof_due = days.after(day, policy.proof_days(edit tx))
  terms = Terms { day, bands: rate_tables.in_force(edit tx, day), proof_due }
  Created(add_shipment(edit tx, dispatcher, new, terms, grounds))
}

fn add_shipment(
  edit tx: Tx,
  dispatcher: Dispatcher,
  new: NewShipment,
  terms: Terms,
  grounds: Grounds?,
) -> ShipmentView {
  if new.kegs.is_empty() and new.cases.is_empty() {
    fail error.bad_request("A shipment needs kegs or cases.")
  }

  // The unique index leaves out the repeats in older books, so those are looked up. A lookup among
  // all shipments would make sales with neighboring references conflict.
  repeats = with_reference(new.reference).where("is_repeat and canceled_by is null")
  id = tx.execute_one<Id<Shipments>>("""
    insert into {access.shipments_for(dispatcher)} (reference, customer, day, recorded_by)
    select {new.reference}, {new.customer}, {terms.day}::date, {dispatcher.id}
    where not exists (select 1 from {repeats})
    on conflict do nothing returning id
    """)
    else fail error.conflict("Another shipment has that reference.", code: "reference_taken")

  subject = Subject { kind: :shipment, shipment_id: id }
  correction = corrections.record(edit tx, access.ledger_for(dispatcher), subject, grounds)
  for keg in new.kegs {
    add_removal(edit tx, dispatcher, id, lots.in_known_keg(edit tx, keg), none, terms, correction)
  }

  for line in new.cases {
    add_removal(
      edit tx,
      dispatcher,
      id,
      lots.find(edit tx, line.lot_id),
      line.count,
      terms,
      correction,
    )
  }

  view(edit tx, id)
}

fn add_removal(
  edit tx: Tx,
  dispatcher: Dispatcher,
  id: Id<Shipments>,
  lot: Lot,
  cases: CaseCount?,
  terms: Terms,
  correction: Correction?,
) {
  claim before removals.add(_, _, _, lot_id, new, _) { lot_id == lot.id and new.abv == lot.abv }

  rows = access.lots_to_dispatch(dispatcher)
  removal = lots.update(edit tx, rows, lot, stock => stock.ship(cases, lot.abv, terms))
  removals.add(edit tx, access.ledger_for(dispatcher), id, lot.id, removal, correction)
}

// `document` names the evidence, such as a customs declaration, and `day` is when it arrived.
data Proof { document: Name, day: Date?, reason: Reason? }
Proof is Json { reason as "correction" }

fn add_proof(
  dispatcher: Dispatcher,
  edit tx: Tx,
  id: Id<Shipments>,
  new: Proof,
) -> Created<ShipmentView> {
  _ = find_uncanceled(edit tx, id)

  // Proof that arrived during a filed period still counts.
  day = calendar.day_so_far(new.day)
  subject = Subject { kind: :proof, shipment_id: id }
  change_proof(edit tx, dispatcher, id, subject, new.reason, removal => removal.accept_proof(day))
  tx.must_change("""
    update {access.shipments_for(dispatcher)}
    set proof = {new.document}, proof_recorded_by = {dispatcher.id}, proof_recorded_at = now()
    where id = {id}
    """)
  Created(view(edit tx, id))
}

// For proof that was entered by mistake.
fn withdraw_proof(
  dispatcher: Dispatcher,
  edit tx: Tx,
  id: Id<Shipments>,
  body: http.Body,
  parsed: http.Later<OptionalBody>,
) {
  reason = inputs.reason_in(body, parsed)
  _ = find_uncanceled(edit tx, id)
  subject = Subject { kind: :withdrawal, shipment_id: id }
  change_proof(edit tx, dispatcher, id, subject, reason, removal => removal.withdraw_proof())
  tx.must_change("""
    update {access.shipments_for(dispatcher)}
    set proof = null, proof_recorded_by = null, proof_recorded_at = null where id = {id}
    """)
}

// Gives each of a shipment's removals its proof, or takes that away. It's a correction only if a
// charge that goes or comes back is on a filed day.
fn change_proof(
  edit tx: Tx,
  dispatcher: Dispatcher,
  id: Id<Shipments>,
  subject: Subject,
  reason: Text?,
  change: fn(edit Removal) fails error.Error,
) {
  filed_through = calendar.filed_through(edit tx)
  ledger = access.ledger_for(dispatcher)
  var correction: Correction? = none
  for stored in removals.in_shipment(edit tx, id) {
    var changed = copy stored.removal
    change(edit changed)
    if correction is none and (stored.removal.charge() else changed.charge()) is some(charge) {
      grounds = days.grounds_for(charge.day, filed_through, reason)
      correction = corrections.record(edit tx, ledger, subject, grounds)
    }

    removals.save(edit tx, ledger, stored, changed, correction)
  }
}

// For a shipment that was entered by mistake. Its own row stays, to show who canceled it. So do its
// removals if it's a correction, since filed entries may refer to them.
fn cancel(
  dispatcher: Dispatcher,
  edit tx: Tx,
  id: Id<Shipments>,
  body: http.Body,
  parsed: http.Later<OptionalBody>,
) {
  reason = inputs.reason_in(body, parsed)
  shipment = find_uncanceled(edit tx, id)
  grounds = days.grounds_for(shipment.day, calendar.filed_through(edit tx), reason)
  ledger = access.ledger_for(dispatcher)
  subject = Subject { kind: :cancellation, shipment_id: id }
  correction = corrections.record(edit tx, ledger, subject, grounds)
  for stored in removals.in_shipment(edit tx, id) {
    var canceled = copy stored.removal
    lot = lots.find(edit tx, stored.lot_id)
    rows = access.lots_to_dispatch(dispatcher)
    lots.update(edit tx, rows, lot, stock => stock.cancel(edit canceled))
    if correction is none {
      removals.delete(edit tx, ledger, stored)
    } else {
      removals.save(edit tx, ledger, stored, canceled, correction)
    }
  }

  tx.must_change("""
    update {access.shipments_for(dispatcher)}
    set canceled_by = {dispatcher.id}, canceled_at = now() where id = {id}
    """)
}

data Filter is http.Query { reference: Text? }

fn list_shipments(_: SignedIn<Bearer>, filter: Filter, paging: Paging) -> Page<Shipment> {
  var rows = access.shipments()
  if filter.reference is some(reference) { rows = with_reference(reference) }
  db.page<Shipment>(rows, "id", paging.page())
}

fn show_shipment(_: SignedIn<Bearer>, edit tx: Tx, id: Id<Shipments>) -> ShipmentView {
  view(edit tx, id)
}

// Proof that an export left the country, which makes all of its removals exempt.
import error
import json { Json }
import time { Date }
import server/db { Tx }
import server/http { Created }
import server/row_ids { Id }
import server/verbs { Verbs }
import ./access { Shipments }
import ./calendar
import ./corrections { Correction, Subject }
import ./inputs { Name, Reason }
import ./removals { Stored }
import ./roles { Dispatcher }
import ./rules/days
import ./rules/duty { Removal }
import ./shipments { ShipmentView }
import ./tokens { Bearer }

pub fn add_routes(edit router: http.Router<Bearer>) {
  router.change("POST /shipments/:id/proof", add_proof)
  router.change("DELETE /shipments/:id/proof", withdraw)
}

// `document` names the evidence, such as a customs declaration, and `day` is when it arrived.
data Proof { document: Name, day: Date?, reason: Reason? }
Proof is Json { reason as "correction" }

fn add_proof(
  dispatcher: Dispatcher,
  edit tx: Tx,
  id: Id<Shipments>,
  new: Proof,
) -> Created<ShipmentView> {
  _ = shipments.find_uncanceled(edit tx, id)

  // Proof that arrived during a filed period still counts.
  day = calendar.day_so_far(new.day)
  changes = changes_to(edit tx, id, removal => removal.accept_proof(day))
  save(edit tx, dispatcher, changes, Subject { kind: :proof, shipment_id: id }, new.reason)
  tx.must_change("""
    update {access.shipments_for(dispatcher)}
    set proof = {new.document}, proof_recorded_by = {dispatcher.id}, proof_recorded_at = now()
    where id = {id}
    """)
  Created(shipments.view(edit tx, id))
}

// For proof that was entered by mistake.
fn withdraw(dispatcher: Dispatcher, edit tx: Tx, id: Id<Shipments>, body: http.Body) {
  reason = inputs.reason_in(body)
  _ = shipments.find_uncanceled(edit tx, id)
  changes = changes_to(edit tx, id, removal => removal.withdraw_proof())
  save(edit tx, dispatcher, changes, Subject { kind: :withdrawal, shipment_id: id }, reason)
  tx.must_change("""
    update {access.shipments_for(dispatcher)}
    set proof = null, proof_recorded_by = null, proof_recorded_at = null where id = {id}
    """)
}

data Change { stored: Stored, changed: Removal }

// What `change` would make of each of a shipment's removals.
fn changes_to(
  edit tx: Tx,
  id: Id<Shipments>,
  change: fn(edit Removal) fails error.Error,
) -> List<Change> {
  removals.in_shipment(edit tx, id).map(stored => {
    var changed = copy stored.removal
    change(edit changed)
    Change { stored, changed }
  })
}

// The day of the charge that goes or comes back. Beer that was all back in time has none.
fn Change.charge_day(self) -> Date? { (@stored.removal.charge() else @changed.charge())?.day }

// It's a correction only if one of those charges is on a filed day.
fn save(edit tx: Tx, dispatcher: Dispatcher, changes: [Change], subject: Subject, reason: Text?) {
  ledger = access.ledger_for(dispatcher)
  var correction: Correction? = none
  if changes.filter_map(change => change.charge_day()).min() is some(day) {
    grounds = days.grounds_for(day, calendar.filed_through(edit tx), reason)
    correction = corrections.record(edit tx, ledger, subject, grounds)
  }

  for Change { stored, changed } in changes {
    removals.save(edit tx, ledger, stored, changed, correction)
  }
}

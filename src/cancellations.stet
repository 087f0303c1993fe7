// Canceling a shipment that was entered by mistake.
import server/db { Tx }
import server/http
import server/row_ids { Id }
import server/verbs { Verbs }
import ./access { Shipments }
import ./calendar
import ./corrections { Subject }
import ./inputs
import ./lots
import ./removals
import ./roles { Dispatcher }
import ./rules/days
import ./shipments
import ./tokens { Bearer }

pub fn add_routes(edit router: http.Router<Bearer>) {
  router.change("POST /shipments/:id/cancellation", cancel)
}

// The shipment's own row stays, to show who canceled it. So do its removals if it's a correction,
// since filed entries may refer to them.
fn cancel(dispatcher: Dispatcher, edit tx: Tx, id: Id<Shipments>, body: http.Body) {
  reason = inputs.reason_in(body)
  shipment = shipments.find_uncanceled(edit tx, id)
  grounds = days.grounds_for(shipment.day, calendar.filed_through(edit tx), reason)
  ledger = access.ledger_for(dispatcher)
  subject = Subject { kind: :cancellation, shipment_id: id }
  correction = corrections.record(edit tx, ledger, subject, grounds)
  for stored in removals.in_shipment(edit tx, id) {
    var canceled = copy stored.removal
    lot = lots.find(edit tx, stored.lot_id)
    rows = access.lots_to_dispatch(dispatcher)
    lots.update(edit tx, rows, lot, stock => stock.cancel(edit canceled))
    if correction is none {
      removals.delete(edit tx, ledger, stored)
    } else {
      removals.save(edit tx, ledger, stored, canceled, correction)
    }
  }

  tx.must_change("""
    update {access.shipments_for(dispatcher)}
    set canceled_by = {dispatcher.id}, canceled_at = now() where id = {id}
    """)
}

// Kegs coming back from customers.
import json { Json }
import time { Date }
import server/db { Tx }
import server/http { Created }
import server/row_ids { Id }
import server/verbs { Verbs }
import ./access { Removals }
import ./calendar
import ./inputs { Name }
import ./lots
import ./removals { RemovalView, Stored }
import ./roles { Dispatcher }
import ./rules/duty
import ./rules/units { Liters }
import ./tokens { Bearer }

pub fn add_routes(edit router: http.Router<Bearer>) {
  router.change("POST /keg-returns", take_back)
  router.change("DELETE /removals/:id/keg-return", undo)
}

// `liters` is the beer that's still in the keg, which is 0 for an empty.
data KegReturn is Json { keg: Name, liters: Liters, day: Date? }

fn take_back(dispatcher: Dispatcher, edit tx: Tx, new: KegReturn) -> Created<RemovalView> {
  day = calendar.open_day(edit tx, new.day)
  lot = lots.in_known_keg(edit tx, new.keg)
  stored = removals.latest_of(edit tx, lot.id) else fail duty.keg_not_out()

  var removal = stored.removal
  rows = access.lots_to_dispatch(dispatcher)
  lots.update(edit tx, rows, lot, stock => stock.take_back(edit removal, new.liters, day))

  ledger = access.ledger_for(dispatcher)
  removals.save(edit tx, ledger, stored, removal)
  tx.must_change("""
    update {ledger.removals} set return_recorded_by = {dispatcher.id}, return_recorded_at = now()
    where id = {stored.id}
    """)
  Created(Stored { ..stored, removal }.view(calendar.today()))
}

// For a keg return that was entered by mistake.
fn undo(dispatcher: Dispatcher, edit tx: Tx, id: Id<Removals>) {
  stored = removals.find(edit tx, id)
  (lot, last_use) = lots.find_with_last_use(edit tx, stored.lot_id)
  filed_through = calendar.filed_through(edit tx)

  var removal = copy stored.removal
  rows = access.lots_to_dispatch(dispatcher)
  lots.update(edit tx, rows, lot, stock => {
    stock.undo_return(edit removal, stored.id.value, last_use, filed_through)
  })

  ledger = access.ledger_for(dispatcher)
  removals.save(edit tx, ledger, stored, removal)
  tx.must_change("""
    update {ledger.removals} set return_recorded_by = null, return_recorded_at = null
    where id = {stored.id}
    """)
}

// Beer that a brewer throws away, from a tank or from a lot. Each write-off is recorded as a loss.
import json { Json }
import time { Date }
import server/db { Tx }
import server/http { Created }
import server/row
import server/row_ids { Id }
import server/verbs { Verbs }
import ./access { Losses, Lots, Tanks }
import ./calendar
import ./losses { FromLot, RecordedLoss }
import ./lots
import ./roles { Brewer }
import ./rules/units { PositiveLiters }
import ./tanks { TankView }
import ./tokens { Bearer }

pub fn add_routes(edit router: http.Router<Bearer>) {
  router.change("POST /tanks/:id/write-offs", write_off_tank)
  router.change("POST /lots/:id/write-offs", write_off_lot)

  // A write-off is known by its loss's id, and a lot's is the only loss that can be deleted.
  router.change("DELETE /losses/:id", undo)
}

data NewWriteOff is Json { liters: PositiveLiters, day: Date? }
data WrittenOff is Json { tank: TankView, loss: RecordedLoss? }

fn write_off_tank(
  brewer: Brewer,
  edit tx: Tx,
  id: Id<Tanks>,
  new: NewWriteOff,
) -> Created<WrittenOff> {
  day = calendar.open_day(edit tx, new.day)
  var tank = tanks.find(edit tx, id)
  batch_id = tank.required_batch()

  dumped = tank.beer.draw(new.liters)
  tanks.record(edit tx, brewer, tank, :write_off, dumped, day)
  loss = losses.record(edit tx, brewer, batch_id, :write_off, new.liters, new.liters, day)
  Created(WrittenOff { tank: tank.view(), loss })
}

fn write_off_lot(
  brewer: Brewer,
  edit tx: Tx,
  id: Id<Lots>,
  new: NewWriteOff,
) -> Created<RecordedLoss> {
  day = calendar.open_day(edit tx, new.day)
  lot = lots.find(edit tx, id)
  made =
    lots.update(edit tx, access.lots_for(brewer), lot, stock => stock.write_off(new.liters, day))
  from_lot = FromLot { lot_id: lot.id, write_off: made }
  loss =
    losses.record(edit tx, brewer, lot.batch_id, :write_off, new.liters, new.liters, day, from_lot)
  Created(row.required(loss))
}

// For a lot's write-off that was entered by mistake.
fn undo(brewer: Brewer, edit tx: Tx, id: Id<Losses>) {
  found = losses.find_undoable(edit tx, id)
  (lot, last_use) = lots.find_with_last_use(edit tx, found.lot_id)
  filed_through = calendar.filed_through(edit tx)
  lots.update(edit tx, access.lots_for(brewer), lot, stock => {
    stock.undo_write_off(found.write_off, last_use, filed_through)
  })

  losses.delete(edit tx, brewer, id)
}

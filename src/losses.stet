// Beer that was lost on the premises, and the brewers' explanations.
import error
import format { Flat }
import json { Json }
import sql { Row }
import time { Date }
import server/db { Page, Tx }
import server/http { SignedIn }
import server/row
import server/row_ids { Id }
import server/verbs { Verbs }
import ./access { Batches, Losses, Lots }
import ./calendar
import ./inputs { Paging, Reason }
import ./policy
import ./roles { Brewer }
import ./rules/days { Period }
import ./rules/loss { Loss, Stage }
import ./rules/stock { WriteOff }
import ./rules/units { Liters, Volume }
import ./tokens { Bearer }

pub fn add_routes(edit router: http.Router<Bearer>) {
  router.read("GET /losses", list_losses)
  router.change("PUT /losses/:id/explanation", explain)
}

pub data RecordedLoss {
  id: Id<Losses>,
  day: Date,
  batch_id: Id<Batches>,
  loss: Flat<Loss>,
  explanation: Text?,
}

pub RecordedLoss is Json
pub RecordedLoss is Row

// Only this kind of loss can be undone. Earlier builds didn't keep a write-off's lot.
pub data FromLot is Row { lot_id: Id<Lots>, write_off: WriteOff }

// Returns none, and saves nothing, if no beer was lost.
pub fn record(
  edit tx: Tx,
  brewer: Brewer,
  batch_id: Id<Batches>,
  stage: Stage,
  handled: Liters,
  lost: Liters,
  day: Date,
  from_lot: FromLot? = none,
) -> RecordedLoss? {
  if lost == 0 { return none }
  judged = policy.allowances(edit tx).judge(stage, handled, lost)
  tx.execute_one<RecordedLoss>("""
    insert into {access.losses_for(brewer)}
      (day, batch_id, stage, handled, lost, allowance, is_excessive, recorded_by, lot_id,
        since_before, written_off_before)
    values ({day}, {batch_id}, {judged.stage}, {judged.handled}, {judged.lost}, {judged.allowance},
      {judged.is_excessive}, {brewer.id}, {from_lot?.lot_id}, {from_lot?.write_off.since_before},
      {from_lot?.write_off.written_off_before})
    returning *
    """)
}

fn find(edit tx: Tx, id: Id<Losses>) -> RecordedLoss {
  error.found(tx.find<RecordedLoss>(access.losses(), id))
}

pub fn find_undoable(edit tx: Tx, id: Id<Losses>) -> FromLot {
  _ = find(edit tx, id)
  tx.one<FromLot>("select * from {access.losses()} where id = {id} and lot_id is not null")
    else fail error.conflict("That loss can't be undone.", code: "not_undoable")
}

pub fn delete(edit tx: Tx, brewer: Brewer, id: Id<Losses>) {
  tx.must_change("delete from {access.losses_for(brewer)} where id = {id}")
}

pub fn excessive_in(edit tx: Tx, period: Period) -> List<RecordedLoss> {
  rows = calendar.within(access.losses(), period)
  tx.all<RecordedLoss>("select * from {rows} where is_excessive order by day, id")
}

// The total of the losses that `excessive_in` leaves out.
pub fn within_allowance_in(edit tx: Tx, period: Period) -> Volume {
  rows = calendar.within(access.losses(), period)
  row.required(tx.one<Volume>("select coalesce(sum(lost), 0) from {rows} where not is_excessive"))
}

data Filter is http.Query { is_excessive: Bool?, is_explained: Bool? }

fn list_losses(_: SignedIn<Bearer>, filter: Filter, paging: Paging) -> Page<RecordedLoss> {
  var rows = access.losses()
  if filter.is_excessive is some(wanted) { rows = rows.where("is_excessive = {wanted}") }
  if filter.is_explained is some(wanted) {
    rows = rows.where("(explanation is not null) = {wanted}")
  }

  db.page<RecordedLoss>(rows, "id", paging.page())
}

data Explanation is Json { text: Reason }

fn explain(brewer: Brewer, edit tx: Tx, id: Id<Losses>, explanation: Explanation) {
  found = find(edit tx, id)
  days.check_unfiled(found.day, calendar.filed_through(edit tx))
  tx.must_change("""
    update {access.losses_for(brewer)}
    set explanation = {explanation.text}, explained_by = {brewer.id} where id = {found.id}
    """)
}

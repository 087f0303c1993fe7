// The return for each period. A period runs from the day after the last filed one through a day
// that the accountant chooses, so periods can't overlap or leave a gap.
import error
import format { Flat }
import json { Json }
import sql { Row }
import time { Date }
import server/db { Page, Tx }
import server/http { Created, SignedIn }
import server/row
import server/row_ids { Id }
import server/verbs { Verbs }
import ./access { Corrections, DutyReturns }
import ./calendar
import ./corrections { Correction, Subject }
import ./inputs { Paging }
import ./losses { RecordedLoss }
import ./removals { PostedEntry }
import ./roles { Accountant }
import ./rules/days { Period }
import ./rules/duty { EntryKind }
import ./rules/rates { Rate }
import ./rules/units { Money, Volume }
import ./tokens { Bearer }

pub fn add_routes(edit router: http.Router<Bearer>) {
  router.query("GET /duty-returns/draft", show_draft)
  router.change("POST /duty-returns", file)
  router.read("GET /duty-returns", list_filed)
  router.query("GET /duty-returns/:id", show_filed)
  router.read("GET /duty-entries", list_entries)
}

type AlcoholVolume = Decimal(7)

// The total of a period's entries, or a correction's, that have one kind and one rate.
data Line is Json, Row {
  kind: EntryKind,
  rate: Rate,
  liters: Volume,
  liters_of_alcohol: AlcoholVolume,
  amount: Money,
}

// The columns of a `Line`, from an `entry` that's joined to its removal.
const line_columns: Sql = """
  entry.kind, entry.price, entry.per, sum(entry.liters) as liters,
    sum(entry.liters * abv * 0.01) as liters_of_alcohol, sum(amount) as amount
  """

fn charged_in(lines: [Line]) -> Money {
  lines.filter(line => line.kind != :credit).sum(line => line.amount)
}

fn credited_in(lines: [Line]) -> Money {
  lines.filter(line => line.kind == :credit).sum(line => line.amount)
}

data CorrectionView is Json {
  id: Id<Corrections>,
  subject: Flat<Subject>,
  reason: Text,
  recorded_by: Int,
  lines: List<Line>,
  amount: Money,
}

data CorrectionLine is Row { correction_id: Id<Corrections>, line: Line }

fn corrections_in(edit tx: Tx, period: Period) -> List<CorrectionView> {
  rows = corrections.for_period(period)
  lines_by_id = tx.all<CorrectionLine>("""
    select {line_columns}, correction_id
    from {access.correction_entries()} entry join {access.removals()} on removal.id = removal_id
    where correction_id in (select id from {rows})
    group by 1, 2, 3, correction_id order by entry.kind = 'credit', 1, 2, 3
    """)
    .group_by(found => found.correction_id)

  tx.all<Correction>("select * from {rows} order by id").map(correction => {
    lines = (lines_by_id.get(correction.id) else []).map(found => found.line)
    CorrectionView {
      id: correction.id,
      subject: Flat(correction.subject),
      reason: correction.reason,
      recorded_by: correction.recorded_by,
      lines,
      amount: charged_in(lines) - credited_in(lines),
    }
  })
}

// `due` is negative if the brewery is owed money.
data Statement is Json {
  charged: Money,
  credited: Money,
  adjusted: Money,
  due: Money,
  lines: List<Line>,
  corrections: List<CorrectionView>,
  excessive_losses: List<RecordedLoss>,
  lost_within_allowance: Volume,
}

fn prepare(edit tx: Tx, period: Period) -> Statement {
  entries = calendar.within(access.entries(), period)
  lines = tx.all<Line>("""
    select {line_columns}
    from {entries} entry join {access.removals()} on removal.id = removal_id
    group by 1, 2, 3 order by kind = 'credit', 1, 2, 3
    """)
  (charged, credited) = (charged_in(lines), credited_in(lines))
  made = corrections_in(edit tx, period)
  adjusted = made.sum(correction => correction.amount)
  Statement {
    charged,
    credited,
    adjusted,
    due: charged - credited + adjusted,
    lines,
    corrections: made,
    excessive_losses: losses.excessive_in(edit tx, period),
    lost_within_allowance: losses.within_allowance_in(edit tx, period),
  }
}

data DraftRequest is http.Query { last_day: Date? }
data Draft is Json { period: Flat<Period>, statement: Flat<Statement> }

// A draft can't reach past today, where it would count exports that may yet be proved.
fn show_draft(_: SignedIn<Bearer>, edit tx: Tx, wanted: DraftRequest) -> Draft {
  period = days.next_period(calendar.filed_through(edit tx), calendar.day_so_far(wanted.last_day))
  Draft { period: Flat(period), statement: Flat(prepare(edit tx, period)) }
}

data Filing is Json, Row {
  id: Id<DutyReturns>,
  period: Flat<Period>,
  filed_by: Int,
  filed_at: Moment,
}

// A statement's JSON as it was filed. It isn't read as a `Statement`, which may have changed since.
type KeptStatement = Map<Text, json.RawJson>

data Stored is Row { filing: Filing, statement: json.AsText<KeptStatement> }
data FiledReturn is Json { filing: Flat<Filing>, statement: Flat<KeptStatement> }

fn Stored.view(self) -> FiledReturn {
  FiledReturn { filing: Flat(@filing), statement: Flat(@statement.value) }
}

data NewFiling is Json { last_day: Date }

fn file(accountant: Accountant, edit tx: Tx, new: NewFiling) -> Created<FiledReturn> {
  if new.last_day >= calendar.today() {
    fail error.conflict("That period isn't over yet.", code: "period_not_over")
  }

  period = days.next_period(calendar.filed_through(edit tx), new.last_day)
  statement = prepare(edit tx, period)
  if statement.excessive_losses.any(loss => loss.explanation is none) {
    fail error.conflict("An excessive loss has no explanation yet.", code: "unexplained_loss")
  }

  stored = row.required(tx.execute_one<Stored>("""
    insert into {access.duty_returns_for(accountant)} (first_day, last_day, filed_by, statement)
    values ({period.first_day}, {period.last_day}, {accountant.id}, {json.encode(statement)})
    returning *
    """))
  Created(stored.view())
}

fn list_filed(_: SignedIn<Bearer>, paging: Paging) -> Page<Filing> {
  db.page<Filing>(access.duty_returns(), "id", paging.page())
}

fn show_filed(_: SignedIn<Bearer>, edit tx: Tx, id: Id<DutyReturns>) -> FiledReturn {
  claim prepare never called
  claim access.entries never called and access.losses never called
  claim access.corrections never called and access.correction_entries never called

  error.found(tx.find<Stored>(access.duty_returns(), id)).view()
}

data Filter is http.Query { first_day: Date?, last_day: Date?, correction_id: Int? }

fn list_entries(_: SignedIn<Bearer>, filter: Filter, paging: Paging) -> Page<PostedEntry> {
  period = Period { first_day: filter.first_day, last_day: calendar.day_so_far(filter.last_day) }
  id = filter.correction_id else {
    entries = calendar.within(access.entries(), period)
    return db.page<PostedEntry>(entries, "day, removal_id, kind", paging.page())
  }

  // A correction may take an entry off and put another on, which only their signs tell apart.
  rows = calendar.within(access.correction_entries().where("correction_id = {id}"), period)
  db.page<PostedEntry>(rows, "day, removal_id, kind, liters", paging.page())
}

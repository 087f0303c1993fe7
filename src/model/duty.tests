// A plain model of shipments, rate tables and returns, on top of the cellar's. The server derives
// a removal's duty from its history. The model lives through the days, and notes each amount as
// it falls due. It finds a correction by comparing all the filed days before a write and after it.
import json { Json }
import keys
import random
import sim
import server/scenarios
import ../rules/units { Money, Percentage, Volume }
import ../testing/reports { list }
import ../testing/requests {
  CaseLine, cancel, delete_table, file_through, return_keg, send_proof, set_proof_days, undo_return,
  with_reason, withdraw_proof,
}
import ../testing/scenes { Crew, test_keys, with_crew }
import ./cellar { Cellar, Loss, Lot }
import ./diary { Diary, Objection, date, today }

with scenarios
with Keys, keys.KeyChecks = test_keys()

data Band is Json { from_abv: Percentage, price: Money, per: Text }

// `lot` is a position in the cellar's lots, and `written_off` is what that had lost when it left.
data Trip {
  id: Int,
  lot: Int,
  liters: Volume,
  written_off: Volume,
  back_on: Int? = none,
  back: Volume = 0,
}

// A canceled shipment has no trips.
data Shipment { id: Int, day: Int, deadline: Int?, is_proved: Bool = false, trips: List<Trip> }

type Price = Decimal(6)
data Rate is Json { price: Price, per: Text }

data Entry is Json {
  removal_id: Int,
  kind: Text,
  day: Text,
  liters: Volume,
  rate: Rate,
  amount: Money,
}

// `entries` are what it took off the filed days, and put on them.
data Correction { shown: ShownCorrection, entries: List<Entry>, is_filed: Bool = false }

type Brewery {
  diary: Diary,
  cellar: Cellar,
  tables: Map<Int, List<Band>> = Map(),
  proof_days: Int = 2,
  shipments: List<Shipment> = [],
  filed: Map<Int, Text> = Map(),    // each return's body, by its id
  filed_entries: List<Entry> = [],  // as they were when they were filed
  corrections: List<Correction> = [],
  canceled: List<Trip> = [],  // by a correction
}

// ## What's owed

fn Brewery.table_on(self, day: Int) -> List<Band>? {
  for start in reverse 0..=day {
    if @tables.get(start) is some(bands) { return bands }
  }

  none
}

fn Brewery.band_for(self, abv: Percentage, left_on: Int) -> Band {
  bands = @table_on(left_on) else panic("no beer leaves without a table")
  bands.last_where(band => band.from_abv <= abv) else panic("a table starts at 0")
}

fn Band.duty_on(self, liters: Volume, abv: Percentage) -> Money {
  share = if @per == "liter_of_alcohol" { abv.units } else { 10_000 }
  Money.units(@price.units * liters.units * share / 10_000_000)
}

fn Brewery.entries_of(self, shipment: Shipment, trip: Trip) -> List<Entry> {
  abv = @cellar.lots[trip.lot].abv
  band = @band_for(abv, shipment.day)
  rate = Rate { price: Price.units(band.price.units * 10_000), per: band.per }
  var entries = List<Entry>(), out = trip.liters, is_taxed = false
  for day in shipment.day..=today {
    var due = List<(Text, Volume)>()
    if shipment.deadline is none and day == shipment.day { due.push(("sale", out)) }
    if shipment.deadline == day - 1 and not shipment.is_proved {
      due.push(("unproved_export", out))
    }

    is_taxed = is_taxed or not due.is_empty()

    if trip.back_on == day {
      out -= trip.back
      if is_taxed { due.push(("credit", trip.back)) }
    }

    for (kind, liters) in due {
      amount = band.duty_on(liters, abv)
      if liters > 0 {
        entries.push(Entry { removal_id: trip.id, kind, day: date(day), liters, rate, amount })
      }
    }
  }

  entries
}

fn Brewery.entries(self) -> List<Entry> {
  @shipments
    .flat_map(shipment => shipment.trips.flat_map(trip => @entries_of(shipment, trip)))
    .sorted_by(entry => (entry.day[..], entry.removal_id, entry.kind[..]))
}

fn Brewery.status_of(self, shipment: Shipment, trip: Trip) -> Text {
  if not @entries_of(shipment, trip).is_empty() { return "taxable" }
  if shipment.is_proved or trip.back == trip.liters { "exempt" } else { "awaiting_proof" }
}

fn Brewery.entries_on_filed_days(self) -> List<Entry> {
  @entries().filter(entry => entry.day < date(@diary.filed_through + 1))
}

fn net(entries: [Entry]) -> Money {
  entries.sum(entry => if entry.kind == "credit" { -entry.amount } else { entry.amount })
}

// ## Corrections

// A write that may have a reason. `before` is what the filed days held when it was sent.
data Attempt { reason: Text?, meets_filed_day: Bool, before: List<Entry> }

fn Brewery.attempt(edit self, meets_filed_day: Bool) -> Attempt {
  reason: Text? = if @diary.one_in(3) { none } else { "Reason {@diary.dice.below(1000)}" }
  Attempt { reason, meets_filed_day, before: @entries_on_filed_days() }
}

fn Attempt.objection(self) -> Objection { (@meets_filed_day and @reason is none, "period_filed") }

// Call this once the model has taken the write.
fn Brewery.settle(
  edit self,
  attempt: Attempt,
  kind: Text,
  shipment_id: Int? = none,
  starts_on: Text? = none,
) {
  after = @entries_on_filed_days()
  if not attempt.meets_filed_day {
    expect after == attempt.before
    return
  }

  taken_off = attempt.before
    .filter(entry => not after.has(entry))
    .map(entry => Entry { ..entry, liters: -entry.liters, amount: -entry.amount })
  entries = (taken_off + after.filter(entry => not attempt.before.has(entry))).sorted_by(
    entry => (entry.day[..], entry.removal_id, entry.kind[..])
  )
  shown = ShownCorrection {
    kind,
    shipment_id,
    starts_on,
    reason: attempt.reason else panic("it's refused without one"),
    recorded_by: if kind == "rate_table" { 4 } else { 3 },
    lines: @lines_of(entries),
    amount: net(after) - net(attempt.before),
  }

  @corrections.push(Correction { shown, entries })
  @diary.outcomes.add("{kind} correction")
  @diary.outcomes.extend(entries.map(entry => "corrected {entry.kind}"))
}

// ## Dispatchers

// Ships one or two lots, which are usually in stock.
fn Brewery.ship(edit self, crew: Crew) {
  (day, is_export) = (@diary.pick_day(), @diary.one_in(2))
  is_careless = @diary.one_in(6)
  var choices = List.filled_by(@cellar.lots.size, at => at).filter(at => {
    lot = @cellar.lots[at]
    is_refilled = lot.keg is not none and @cellar.lots[at + 1..].any(later => later.keg == lot.keg)
    not is_refilled and (is_careless or lot.on_site > 0)
  })

  if choices.is_empty() { return }
  @diary.dice.shuffle(edit choices)
  choices.truncate(@diary.pick([1, 2]))

  var kegs = List<Text>(), cases = List<CaseLine>(), trips = List<Trip>()
  attempt = @attempt(day <= @diary.filed_through)
  var objections: List<Objection> = [
    (day > today, "day_in_future"),
    attempt.objection(),
    (@table_on(day) is none, "no_rate_table"),
  ]
  for at in choices.sorted_by(at => @cellar.lots[at].keg is none) {
    lot = @cellar.lots[at]
    count = @diary.pick([1, 2])
    if lot.keg is some(keg) {
      kegs.push(keg)
    } else {
      cases.push(CaseLine { lot_id: lot.id, count })
    }

    liters = if lot.case_liters is some(size) { size * count } else { lot.on_site }
    objections += [
      (date(day) < lot.since, "out_of_order"),
      (liters == 0 or liters > lot.on_site, "not_in_stock"),
    ]
    trips.push(Trip { id: 0, lot: at, liters, written_off: lot.written_off })
  }

  body = json.object()
    .put("reference", "D{@shipments.size}")
    .put("customer", "Pub")
    .put("day", date(day))
  path = if is_export { "/exports" } else { "/sales" }
  reply = crew.dispatcher.post(
    path,
    with_reason(body.put("kegs", kegs).put("cases", cases), attempt.reason),
  )
  if not @diary.is_accepted("shipment", reply, objections) { return }

  for line, edit trip in trips {
    trip.id = reply.int_at("removals.{line}.id")
    edit lot = @cellar.lots[trip.lot]
    lot.on_site -= trip.liters
    lot.is_out = lot.keg is not none
    @cellar.note(trip.lot, :departure(trip.id), day)
  }

  deadline: Int? = if is_export { day + @proof_days } else { none }
  @shipments.push(Shipment { id: reply.int_at("id"), day, deadline, trips })
  @settle(attempt, "shipment", reply.int_at("id"))
}

// Takes back one of the kegs that are out.
fn Brewery.take_back(edit self, crew: Crew) {
  var out = List<(Int, Int)>()
  for at, shipment in @shipments {
    for line, trip in shipment.trips {
      if trip.back_on is none and @cellar.lots[trip.lot].keg is not none { out.push((at, line)) }
    }
  }

  if out.is_empty() { return }
  (at, line) = @diary.pick(out)
  left_on = @shipments[at].day
  edit trip = @shipments[at].trips[line]
  edit lot = @cellar.lots[trip.lot]
  (day, liters) = (@diary.pick_day(), @diary.pick<Volume>([0, 0, 7.333, 12.5, trip.liters]))
  reply = return_keg(crew, lot.keg else panic("only kegs come back"), liters, date(day))
  objections = @diary.against_day(day)
    + [(day < left_on, "out_of_order"), (liters > trip.liters, "more_than_shipped")]
  if not @diary.is_accepted("keg return", reply, objections) { return }

  trip.back_on = day
  trip.back = liters
  lot.on_site = liters
  lot.is_out = false
  @cellar.note(trip.lot, :arrival(trip.id), day)
}

// Picks any trip, but usually one of the last whose kegs are back.
fn Brewery.undo_keg_return(edit self, crew: Crew) {
  is_careless = @diary.one_in(6)
  var choices = List<(Int, Int)>()
  for at, shipment in @shipments {
    for line, trip in shipment.trips {
      if is_careless or trip.back_on is not none { choices.push((at, line)) }
    }
  }

  if choices.is_empty() { return }
  reach = @diary.pick([1, 3, choices.size])
  (at, line) = @diary.pick(choices.last_items(reach))
  trip = copy @shipments[at].trips[line]
  lot = copy @cellar.lots[trip.lot]
  has_left_again = @shipments[at + 1..].any(later => later.trips.any(next => next.lot == trip.lot))
  is_refilled = @cellar.lots[trip.lot + 1..].any(later => later.keg == lot.keg)
  is_used = has_left_again or is_refilled or lot.written_off > trip.written_off
  objections: List<Objection> = if trip.back_on is some(day) {
    is_filed = day <= @diary.filed_through
    [(is_filed, "period_filed"), (is_used and not is_filed, "keg_used_since")]
  } else {
    [(true, "not_returned")]
  }

  if not @diary.is_accepted("undone keg return", undo_return(crew, trip.id), objections) { return }

  @shipments[at].trips[line] = Trip { ..trip, back_on: none, back: 0 }
  @cellar.lots[trip.lot] = Lot { ..lot, on_site: lot.on_site - trip.back, is_out: true }
  @cellar.strike(trip.lot, :arrival(trip.id))
}

// It's usually a recent one.
fn Brewery.pick_shipment(edit self) -> Int? {
  Size.of(@shipments.size - 1 - @diary.dice.below(@diary.pick([4, 4, 12])))
}

fn Brewery.owes_on_a_filed_day(self, shipment: Shipment) -> Bool {
  shipment.trips
    .flat_map(trip => @entries_of(shipment, trip))
    .any(entry => entry.day < date(@diary.filed_through + 1))
}

fn Brewery.prove_export(edit self, crew: Crew) {
  at = @pick_shipment() else return
  shipment = copy @shipments[at]
  day = if @diary.one_in(4) { shipment.day } else { @diary.pick_day() }
  attempt = @attempt(@owes_on_a_filed_day(shipment))
  objections: List<Objection> = [
    (shipment.trips.is_empty(), "shipment_canceled"),
    (shipment.deadline is none, "not_an_export"),
    (shipment.is_proved, "already_proved"),
    (day > today, "day_in_future"),
    (day < shipment.day, "out_of_order"),
    (day > (shipment.deadline else day), "proof_too_late"),
    attempt.objection(),
  ]
  reply = send_proof(crew, shipment.id, date(day), attempt.reason)
  if @diary.is_accepted("proof", reply, objections) {
    @shipments[at].is_proved = true
    @settle(attempt, "proof", shipment.id)
  }
}

// Picks any shipment, but usually one that has proof.
fn Brewery.withdraw_proof(edit self, crew: Crew) {
  is_careless = @diary.one_in(4)
  choices =
    List.filled_by(@shipments.size, at => at).filter(at => is_careless or @shipments[at].is_proved)
  if choices.is_empty() { return }
  at = @diary.pick(choices)
  shipment = copy @shipments[at]
  unproved = Shipment { ..copy shipment, is_proved: false }
  attempt = @attempt(shipment.is_proved and @owes_on_a_filed_day(unproved))
  objections: List<Objection> = if shipment.trips.is_empty() {
    [(true, "shipment_canceled")]
  } else {
    [(not shipment.is_proved, "not_proved"), attempt.objection()]
  }

  reply = withdraw_proof(crew, shipment.id, attempt.reason)
  if @diary.is_accepted("withdrawal", reply, objections) {
    @shipments[at] = unproved
    @settle(attempt, "withdrawal", shipment.id)
  }
}

fn Brewery.cancel(edit self, crew: Crew) {
  at = @pick_shipment() else return
  shipment = copy @shipments[at]
  attempt = @attempt(shipment.day <= @diary.filed_through)
  objections: List<Objection> = [
    (shipment.trips.is_empty(), "shipment_canceled"),
    attempt.objection(),
    (shipment.trips.any(trip => trip.back_on is not none), "keg_returned"),
  ]
  reply = cancel(crew, shipment.id, attempt.reason)
  if not @diary.is_accepted("cancellation", reply, objections) { return }

  for trip in shipment.trips {
    @cellar.lots[trip.lot].on_site += trip.liters
    @cellar.lots[trip.lot].is_out = false
    @cellar.strike(trip.lot, :departure(trip.id))
  }

  if attempt.meets_filed_day { @canceled.extend(shipment.trips) }
  @shipments[at].trips = []
  @settle(attempt, "cancellation", shipment.id)
}

// ## The accountant

fn Brewery.set_table(edit self, crew: Crew, start: Int) {
  edges: List<Percentage> = [0, 1.21, 3.5, 8.5]
  var bands = List<Band>()
  for from_abv in edges {
    price = Money.units(if @diary.one_in(8) { 0 } else { @diary.dice.below(3000) })
    bands.push(Band {
      from_abv,
      price,
      per: @diary.pick<Text>(["liter_of_beer", "liter_of_alcohol"]),
    })
  }

  attempt = @attempt(start <= @diary.filed_through)
  body = with_reason(json.object().put("bands", bands), attempt.reason)
  reply = crew.accountant.put("/rate-tables/{date(start)}", body)
  what = if @tables.has(start) { "corrected table" } else { "new table" }
  if @diary.is_accepted(what, reply, [attempt.objection()]) {
    @tables[start] = bands
    @settle(attempt, "rate_table", starts_on: date(start))
  }
}

// Beer that has left needs a table on its day, and a canceled shipment doesn't.
fn Brewery.delete_table(edit self, crew: Crew) {
  if @tables.is_empty() { return }
  start = @diary.pick(@tables.keys())
  attempt = @attempt(start <= @diary.filed_through)
  others = @tables.keys().filter(day => day != start)
  is_needed = @shipments.any(shipment => {
    not shipment.trips.is_empty() and others.all(day => day > shipment.day)
  })

  reply = delete_table(crew, date(start), attempt.reason)
  what = if attempt.meets_filed_day { "deleted filed table" } else { "deleted table" }
  if @diary.is_accepted(what, reply, [attempt.objection(), (is_needed, "no_rate_table")]) {
    @tables.retain((day, _) => day != start)
    @settle(attempt, "rate_table", starts_on: date(start))
  }
}

type AlcoholVolume = Decimal(7)

data Line is Json {
  kind: Text,
  rate: Rate,
  liters: Volume = 0,
  liters_of_alcohol: AlcoholVolume = 0,
  amount: Money = 0,
}

// Every entry is in the line for its kind and its rate, even if it comes to nothing.
fn Brewery.lines_of(self, entries: [Entry]) -> List<Line> {
  trips = @shipments.flat_map(shipment => shipment.trips) + @canceled
  var lines = Map<(Text, Rate), Line>()
  for Entry { removal_id, kind, rate, liters, amount, .. } in entries {
    trip = trips.first_where(made => made.id == removal_id) else panic("an entry is a trip's")
    edit line = lines.get_or_insert((kind, rate), Line { kind, rate })
    line.liters += liters
    line.liters_of_alcohol += AlcoholVolume.units(liters.units * @cellar.lots[trip.lot].abv.units)
    line.amount += amount
  }

  lines.values().sorted_by(line => {
    (line.kind == "credit", line.kind[..], line.rate.price, line.rate.per[..])
  })
}

data ShownCorrection is Json {
  kind: Text,
  shipment_id: Int?,
  starts_on: Text?,
  reason: Text,
  recorded_by: Int,
  lines: List<Line>,
  amount: Money,
}

data Statement is Json {
  charged: Money,
  credited: Money,
  adjusted: Money,
  due: Money,
  lines: List<Line>,
  corrections: List<ShownCorrection>,
  excessive_losses: List<Loss>,
  lost_within_allowance: Volume,
}

fn Statement.lost(self) -> Volume {
  @excessive_losses.sum(loss => loss.lost) + @lost_within_allowance
}

fn Brewery.statement_through(self, last_day: Int) -> Statement {
  (first, last) = (date(@diary.filed_through + 1), date(last_day))
  entries = @entries().filter(entry => first <= entry.day <= last)
  credited = entries.filter(entry => entry.kind == "credit").sum(entry => entry.amount)
  charged = entries.sum(entry => entry.amount) - credited
  losses = @cellar.losses.filter(loss => first <= loss.day <= last)
  corrections = @corrections.filter(made => not made.is_filed).map(made => made.shown)
  adjusted = corrections.sum(correction => correction.amount)
  Statement {
    charged,
    credited,
    adjusted,
    due: charged - credited + adjusted,
    lines: @lines_of(entries),
    corrections,
    excessive_losses: losses.filter(loss => loss.is_excessive).sorted_by(loss => loss.day[..]),
    lost_within_allowance: losses.filter(loss => not loss.is_excessive).sum(loss => loss.lost),
  }
}

fn Brewery.file(edit self, crew: Crew, last_day: Int) {
  if not @diary.one_in(4) {
    for at, loss in copy @cellar.losses {
      if loss.is_excessive and loss.explanation is none { @cellar.explain(crew, edit @diary, at) }
    }
  }

  statement = @statement_through(last_day)
  reply = file_through(crew, date(last_day))
  objections: List<Objection> = [
    (last_day <= @diary.filed_through, "period_filed"),
    (statement.excessive_losses.any(loss => loss.explanation is none), "unexplained_loss"),
  ]
  if not @diary.is_accepted("filing", reply, objections) { return }

  expect json.decode<Statement>(reply.body) == statement
  @filed[reply.int_at("id")] = reply.body
  @filed_entries += @entries()
    .filter(entry => date(@diary.filed_through + 1) <= entry.day <= date(last_day))
  for edit correction in @corrections { correction.is_filed = true }
  @diary.filed_through = last_day
}

// ## Histories

data ShownRemoval is Json { id: Int, status: Text, liters: Volume, returned: Volume }

data Numbered is Json { id: Int }
data Summary is Json { due: Money, corrections: List<Numbered> }

// `bodies` are the filed returns and today's draft.
fn Brewery.compare_trail(self, crew: Crew, bodies: [Text]) {
  returns = bodies.map(body => json.decode<Summary>(body))
  expect returns.sum(summary => summary.due) == net(@entries())

  // Each correction is on just one of them.
  listed = returns.flat_map(summary => summary.corrections)
  expect listed.size == @corrections.size
  var trail = list<Entry>(crew.accountant, "/duty-entries")
  for at, correction in listed {
    entries = list<Entry>(crew.accountant, "/duty-entries?correction_id={correction.id}")
    expect entries == @corrections[at].entries
    trail += entries
  }

  // No removal is taxed on more beer than it had, or is given back more than it was charged.
  for trip in @shipments.flat_map(shipment => shipment.trips) + @canceled {
    own = trail.filter(entry => entry.removal_id == trip.id)
    expect own.filter(entry => entry.kind != "credit").sum(entry => entry.liters) <= trip.liters
    expect net(own) >= 0
  }
}

fn Brewery.compare(self, crew: Crew) {
  removals = list<ShownRemoval>(crew.accountant, "/removals")
  @cellar.compare(crew, out: removals.sum(removal => removal.liters - removal.returned))
  expect removals == @shipments.flat_map(shipment => shipment.trips.map(trip => ShownRemoval {
    id: trip.id,
    status: @status_of(shipment, trip),
    liters: trip.liters,
    returned: trip.back,
  }))

  for status in ["taxable", "exempt", "awaiting_proof"] {
    expect list<ShownRemoval>(crew.accountant, "/removals?status={status}")
      == removals.filter(removal => removal.status == status)
  }

  for trip in @canceled {
    expect crew.accountant.get("/removals/{trip.id}").text_at("status") == "canceled"
  }

  open_entries = @entries().filter(entry => entry.day >= date(@diary.filed_through + 1))
  expect list<Entry>(crew.accountant, "/duty-entries") == @filed_entries + open_entries

  draft_body = crew.accountant.get("/duty-returns/draft").body
  draft = json.decode<Statement>(draft_body)
  @compare_trail(crew, @filed.values() + [draft_body])

  // Every liter that's lost is on just one return or the draft, whether or not it was excessive.
  expect draft.lost() + @filed.values().sum(body => json.decode<Statement>(body).lost())
    == @cellar.losses.sum(loss => loss.lost)

  expect draft == @statement_through(today)
  for id, body in @filed {
    expect crew.accountant.get("/duty-returns/{id}").body == body
  }
}

fn Brewery.work(edit self, crew: Crew) {
  match @diary.dice.below(27) {
    0..=4 => @ship(crew)
    5..=7 => @take_back(crew)
    8..=10 => @prove_export(crew)
    11 => @cancel(crew)
    12 | 13 => {
      reach = @diary.pick([6, 6, today])
      @set_table(crew, max(@diary.now + 1 - @diary.dice.below(reach), 0))
    }
    14 => if @diary.one_in(2) {
      @delete_table(crew)
    } else {
      @proof_days = @diary.pick([0, 2, 5, 20])
      set_proof_days(crew, @proof_days)
    }
    15 => @file(crew, max(@diary.now - 1 - @diary.dice.below(4), 0))
    16 | 17 => @undo_keg_return(crew)
    18 => @withdraw_proof(crew)
    else => @cellar.work(crew, edit @diary)
  }
}

// Runs a month, and returns the ways that its requests ended.
fn run_month(crew: Crew, seed: Int) -> Set<Text> {
  var brewery = Brewery { diary: Diary { dice: random.new(seed) }, cellar: Cellar.new(crew) }
  brewery.set_table(crew, 0)
  set_proof_days(crew, brewery.proof_days)
  for _ in 0..10 { brewery.cellar.work(crew, edit brewery.diary) }
  for day in 0..=today {
    brewery.diary.now = day
    for _ in 0..6 { brewery.work(crew) }
    if day % 4 == 0 { brewery.compare(crew) }
  }

  kinds = brewery.entries().map(entry => {
    if entry.amount == 0 { "free {entry.kind}" } else { entry.kind }
  })

  brewery.diary.outcomes.union(Set.of(kinds))
}

test "a month's books and returns agree with a plain model" (seed: sim.Seed) {
  set_time_limit(5m)
  with_crew(crew => { _ = run_month(crew, seed) })
}

// The ways that a request can end, and the kinds of entry, that the model has to meet.
const cellar_work: List<Text> = [
  "brew",
  "test",
  "transfer",
  "blend",
  "fill",
  "refill",
  "tank write-off",
  "lot write-off",
  "undone write-off of a keg",
  "undone write-off of cases",
  "explanation",
]

const dispatches: List<Text> = [
  "shipment", "cancellation", "proof", "withdrawal", "keg return", "undone keg return",
]

const accounting: List<Text> = [
  "new table",
  "corrected table",
  "deleted table",
  "deleted filed table",
  "filing",
]

const correction_kinds: List<Text> = [
  "shipment correction",
  "cancellation correction",
  "proof correction",
  "withdrawal correction",
  "rate_table correction",
]

const entry_kinds: List<Text> = [
  "sale",
  "unproved_export",
  "credit",
  "free sale",
  "free unproved_export",
  "free credit",
  "corrected sale",
  "corrected unproved_export",
  "corrected credit",
]

const refusals: List<Text> = [
  "already_proved", "day_in_future", "keg_in_use", "keg_returned", "keg_used_since",
  "more_than_shipped", "no_rate_table", "not_an_export", "not_enough_beer", "not_in_stock",
  "not_proved", "not_returned", "not_undoable", "out_of_order", "period_filed", "proof_too_late",
  "shipment_canceled", "tank_empty", "tank_in_use", "unexplained_loss", "untested",
]

test "the model's months reach every kind of record and refusal" {
  set_time_limit(5m)
  var missing =
    Set.of(cellar_work + dispatches + accounting + correction_kinds + entry_kinds + refusals)
  for seed in 0..20 {
    if missing.is_empty() { break }
    with_crew(crew => { missing = missing.difference(run_month(crew, seed)) })
  }

  expect missing.keys() == []
}

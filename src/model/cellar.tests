// A plain model of the brewers' work. It chooses a request, sends it, and follows it if it should
// have been accepted.
import json { Json }
import keys
import random
import sim
import server/scenarios
import ../rules/units { Percentage, Volume }
import ../testing/reports { list }
import ../testing/requests { CaseRun, KegFill, undo_write_off }
import ../testing/scenes { Crew, created, test_keys, with_crew }
import ./diary { Diary, Objection, date }

with scenarios
with Keys, keys.KeyChecks = test_keys()

// `alcohol` is milliliters times thousandths of a percent, and is none if any beer is untested.
data Tank { id: Int, batch_id: Int = 0, liters: Volume = 0, alcohol: Int? = 0, last_day: Int = 0 }

data Part is Json { batch_id: Int, liters: Volume }
data Batch { parts: List<Part> = [], brews: Set<Int> }

pub data Lot is Json {
  id: Int,
  batch_id: Int,
  abv: Percentage,
  keg: Text?,
  case_liters: Volume?,
  on_site: Volume,
  written_off: Volume = 0,
  is_out: Bool = false,
  since: Text,
}

pub data Loss is Json {
  id: Int,
  day: Text,
  batch_id: Int,
  stage: Text,
  handled: Volume,
  lost: Volume,
  is_excessive: Bool,
  explanation: Text? = none,
}

// Something that happened to a lot, with the id of its loss or its removal.
pub type Event = fill | write_off(Int) | departure(Int) | arrival(Int)

// `lot` is a position in the cellar's lots.
data Record { lot: Int, event: Event, day: Int }

pub type Cellar {
  tanks: List<Tank>,
  batches: Map<Int, Batch> = Map(),
  brewed: Volume = 0,
  transfer_allowance: Int = 2,
  packaging_allowance: Int = 3,
  pub lots: List<Lot> = [],
  pub readonly losses: List<Loss> = [],
  records: List<Record> = [],  // those that stand, in the order that they were entered
}

pub fn Cellar.new(crew: Crew) -> Cellar {
  tanks = List.filled_by(3, at => Tank {
    id: created(crew.brewer.post("/tanks", json.object().put("name", "FV{at}").finish()))
      .int_at("id"),
  })

  Cellar { tanks }
}

pub fn Cellar.note(edit self, lot: Int, event: Event, day: Int) {
  @records.push(Record { lot, event, day })
  @work_out_since(lot)
}

// A record that's undone or canceled is as if it had never been entered.
pub fn Cellar.strike(edit self, lot: Int, event: Event) {
  @records.retain(record => record.event != event)
  @work_out_since(lot)
}

fn Cellar.work_out_since(edit self, lot: Int) {
  is_keg = @lots[lot].keg is not none
  days = @records
    .filter(record => record.lot == lot and record.event is not :departure(_))
    .filter(record => is_keg or record.event is :fill)
    .map(record => record.day)
  @lots[lot].since = date(days.max() else panic("every lot was filled"))
}

// These lie on both sides of the bands' edges.
const strengths: [Percentage] = [1.2, 3.49, 3.5, 5.25, 8.49, 8.5, 11]

fn Tank.abv(self) -> Percentage? {
  alcohol = try @alcohol
  if @liters == 0 { return none }
  thousandths = alcohol / @liters.units
  Percentage.units(thousandths / 10 + if thousandths % 10 >= 5 { 1 } else { 0 })
}

// Returns the alcohol that left with the beer.
fn Tank.draw(edit self, liters: Volume, day: Int) -> Int? {
  share = @alcohol.map(alcohol => alcohol * liters.units / @liters.units)
  if @alcohol is some(alcohol) and share is some(drawn) { @alcohol = alcohol - drawn }
  @liters -= liters
  @last_day = day
  if @liters == 0 { @alcohol = 0 }
  share
}

fn Tank.against_drawing(self, diary: Diary, liters: Volume, day: Int) -> List<Objection> {
  diary.against_day(day) + [
    (day < @last_day, "out_of_order"),
    (@liters == 0, "tank_empty"),
    (@liters < liters, "not_enough_beer"),
  ]
}

fn dated(day: Int) -> json.Writer { json.object().put("day", date(day)) }

fn Cellar.brew(edit self, crew: Crew, edit diary: Diary, at: Int) {
  (day, liters) = (diary.pick_day(), diary.pick<Volume>([150, 333.333]))
  abv: Percentage? = if diary.one_in(5) { none } else { diary.pick(strengths) }
  edit tank = @tanks[at]
  body = dated(day).put("batch", "B{@batches.size}").put("liters", liters).put("abv", abv)
  reply = crew.brewer.post("/tanks/{tank.id}/brews", body.finish())
  objections = diary.against_day(day)
    + [(day < tank.last_day, "out_of_order"), (tank.liters > 0, "tank_in_use")]
  if not diary.is_accepted("brew", reply, objections) { return }

  batch_id = reply.int_at("batch_id")
  tank = Tank {
    id: tank.id,
    batch_id,
    liters,
    alcohol: abv.map(tested => 10 * tested.units * liters.units),
    last_day: day,
  }

  @batches[batch_id] = Batch { brews: Set.of([batch_id]) }
  @brewed += liters
}

fn Cellar.test_strength(edit self, crew: Crew, edit diary: Diary, at: Int) {
  (day, abv) = (diary.pick_day(), diary.pick(strengths))
  edit tank = @tanks[at]
  reply = crew.brewer.post("/tanks/{tank.id}/tests", dated(day).put("abv", abv).finish())
  if not diary.is_accepted("test", reply, tank.against_drawing(diary, 0, day)) { return }
  tank.alcohol = 10 * abv.units * tank.liters.units
  tank.last_day = day
}

fn Cellar.transfer(edit self, crew: Crew, edit diary: Diary, at: Int) {
  day = diary.pick_day()
  to = (at + diary.pick([1, 2])) % 3
  (source, target) = (copy @tanks[at], copy @tanks[to])
  liters = diary.pick<Volume>([50, 50, max(source.liters, 5)])
  lost = diary.pick<Volume>([0, 1, 1.001, 1.5])
  body = dated(day).put("to_tank_id", target.id).put("liters", liters).put("lost", lost)
  reply = crew.brewer.post("/tanks/{source.id}/transfers", body.finish())
  objections =
    source.against_drawing(diary, liters, day) + [(day < target.last_day, "out_of_order")]
  if not diary.is_accepted("transfer", reply, objections) { return }

  var batch_id = source.batch_id
  if target.liters > 0 and target.batch_id != source.batch_id {
    batch_id = reply.int_at("to.batch_id")
    expect not @batches.has(batch_id)
    parts = [
      Part { batch_id: target.batch_id, liters: target.liters },
      Part { batch_id: source.batch_id, liters: liters - lost },
    ]
    brews = @batches[source.batch_id].brews.union(@batches[target.batch_id].brews)
    @batches[batch_id] = Batch { parts: parts.sorted_by(part => part.batch_id), brews }
    diary.outcomes.add("blend")
  }

  var alcohol: Int? = none
  if @tanks[at].draw(liters, day) is some(drawn) and target.alcohol is some(held) {
    alcohol = held + drawn * (liters - lost).units / liters.units
  }

  @tanks[to] = Tank {
    id: target.id,
    batch_id,
    liters: target.liters + liters - lost,
    alcohol,
    last_day: day,
  }

  if lost > 0 {
    @lose(reply.int_at("loss.id"), day, source.batch_id, "transfer", liters, lost)
  }
}

// Fills one keg and a run of cases.
fn Cellar.package(edit self, crew: Crew, edit diary: Diary, at: Int) {
  (day, keg) = (diary.pick_day(), diary.pick<Text>(["K1", "K2", "K3", "K4"]))
  fill = KegFill { keg, liters: 30 }
  run = CaseRun { liters_each: 4.85, count: 4 }
  lost = diary.pick<Volume>([0, 1.2, 1.527, 1.528])  // 3% lies between the last two.
  liters = 49.4 + lost
  tank = copy @tanks[at]
  body = dated(day).put("liters", liters).put("kegs", [fill]).put("cases", [run])
  reply = crew.brewer.post("/tanks/{tank.id}/packagings", body.finish())

  earlier = @lots.filter(lot => lot.keg == keg)
  objections = tank.against_drawing(diary, liters, day) + [
    (tank.alcohol is none, "untested"),
    (earlier.any(lot => lot.is_out or lot.on_site > 0), "keg_in_use"),
    (earlier.any(lot => date(day) < lot.since), "out_of_order"),
  ]
  if not diary.is_accepted(if earlier.is_empty() { "fill" } else { "refill" }, reply, objections) {
    return
  }

  abv = tank.abv() else panic("the beer was tested")
  lot = Lot {
    id: reply.int_at("lots.0.id"),
    batch_id: tank.batch_id,
    abv,
    keg,
    case_liters: none,
    on_site: 30,
    since: date(day),
  }

  @lots.push(lot)
  @lots.push(Lot {
    ..lot,
    id: reply.int_at("lots.1.id"),
    keg: none,
    case_liters: 4.85,
    on_site: 19.4,
  })

  for added in @lots.size - 2..@lots.size { @note(added, :fill, day) }
  _ = @tanks[at].draw(liters, day)
  if lost > 0 {
    @lose(reply.int_at("loss.id"), day, tank.batch_id, "packaging", liters, lost)
  }
}

fn Cellar.write_off_tank(edit self, crew: Crew, edit diary: Diary, at: Int) {
  tank = copy @tanks[at]
  (day, liters) = (diary.pick_day(), diary.pick<Volume>([0.001, max(tank.liters, 1)]))
  reply = crew.brewer.post("/tanks/{tank.id}/write-offs", dated(day).put("liters", liters).finish())
  if not diary.is_accepted("tank write-off", reply, tank.against_drawing(diary, liters, day)) {
    return
  }

  _ = @tanks[at].draw(liters, day)
  @lose(reply.int_at("loss.id"), day, tank.batch_id, "write_off", liters, liters)
}

fn Cellar.write_off_lot(edit self, crew: Crew, edit diary: Diary) {
  if @lots.is_empty() { return }
  at = diary.dice.below(@lots.size)
  edit lot = @lots[at]
  (day, liters) = (diary.pick_day(), diary.pick<Volume>([0.25, max(lot.on_site, 0.001)]))
  reply = crew.brewer.post("/lots/{lot.id}/write-offs", dated(day).put("liters", liters).finish())
  objections = diary.against_day(day)
    + [(date(day) < lot.since, "out_of_order"), (liters > lot.on_site, "not_in_stock")]
  if not diary.is_accepted("lot write-off", reply, objections) { return }

  lot.on_site -= liters
  lot.written_off += liters
  @lose(reply.int_at("id"), day, lot.batch_id, "write_off", liters, liters)
  @note(at, :write_off(reply.int_at("id")), day)
}

// Picks any loss, but usually one of the last write-offs from a lot.
fn Cellar.undo_loss(edit self, crew: Crew, edit diary: Diary) {
  is_careless = diary.one_in(6)
  choices = @losses.filter(loss => {
    is_careless or @records.any(record => record.event == :write_off(loss.id))
  })

  if choices.is_empty() { return }
  reach = diary.pick([1, 3, choices.size])
  loss = diary.pick(choices.last_items(reach))
  reply = undo_write_off(crew, loss.id)
  at = @records.find_where(record => record.event == :write_off(loss.id)) else {
    _ = diary.is_accepted("undone loss", reply, [(true, "not_undoable")])
    return
  }

  Record { lot, event, day } = @records[at]
  keg = copy @lots[lot].keg
  is_used = keg is not none and @records[at + 1..].any(later => @lots[later.lot].keg == keg)
  is_filed = day <= diary.filed_through
  objections: List<Objection> = [
    (is_filed, "period_filed"),
    (is_used and not is_filed, "keg_used_since"),
  ]
  what = if keg is none { "undone write-off of cases" } else { "undone write-off of a keg" }
  if not diary.is_accepted(what, reply, objections) { return }

  @lots[lot].on_site += loss.lost
  @lots[lot].written_off -= loss.lost
  @losses.retain(other => other.id != loss.id)
  @strike(lot, event)
}

fn Cellar.lose(
  edit self,
  id: Int,
  day: Int,
  batch_id: Int,
  stage: Str,
  handled: Volume,
  lost: Volume,
) {
  allowance = match stage {
    "transfer" => @transfer_allowance
    "packaging" => @packaging_allowance
    else => 0
  }

  is_excessive = lost * 100 > handled * allowance
  @losses.push(Loss { id, day: date(day), batch_id, stage, handled, lost, is_excessive })
}

fn Cellar.set_allowances(edit self, crew: Crew, edit diary: Diary) {
  @transfer_allowance = diary.pick([0, 2, 3])
  @packaging_allowance = diary.pick([2, 3])
  body = json.object()
    .put("transfer_allowance", @transfer_allowance)
    .put("packaging_allowance", @packaging_allowance)
  expect crew.accountant.put("/policy/losses", body.finish()).status() == 204
}

pub fn Cellar.explain(edit self, crew: Crew, edit diary: Diary, at: Int) {
  edit loss = @losses[at]
  text = "Looked into on day {diary.now}."
  reply = crew.brewer.put("/losses/{loss.id}/explanation", json.object().put("text", text).finish())
  if diary.is_accepted("explanation", reply, [
    (loss.day < date(diary.filed_through + 1), "period_filed"),
  ]) {
    loss.explanation = text
  }
}

pub fn Cellar.work(edit self, crew: Crew, edit diary: Diary) {
  at = diary.dice.below(3)
  if @tanks[at].liters == 0 and not diary.one_in(4) { return @brew(crew, edit diary, at) }
  match diary.dice.below(19) {
    0 => @brew(crew, edit diary, at)
    1 | 2 => @test_strength(crew, edit diary, at)
    3..=5 => @transfer(crew, edit diary, at)
    6 => @write_off_tank(crew, edit diary, at)
    7..=9 => @write_off_lot(crew, edit diary)
    10 | 11 => @undo_loss(crew, edit diary)
    12 => @set_allowances(crew, edit diary)
    13 => if not @losses.is_empty() { @explain(crew, edit diary, diary.dice.below(@losses.size)) }
    else => @package(crew, edit diary, at)
  }
}

data ShownTank is Json { id: Int, batch_id: Int?, liters: Volume, abv: Percentage? }
data ShownBrew is Json { id: Int }
data ShownBatch is Json { parts: List<Part>, brews: List<ShownBrew> }

// `out` is the beer that the server says is with customers.
pub fn Cellar.compare(self, crew: Crew, out: Volume) {
  tanks = list<ShownTank>(crew.accountant, "/tanks")
  lots = list<Lot>(crew.accountant, "/lots")
  losses = list<Loss>(crew.accountant, "/losses")

  // No beer goes missing. This uses nothing of the model's but what was brewed.
  expect @brewed
    == tanks.sum(tank => tank.liters)
      + lots.sum(lot => lot.on_site)
      + out
      + losses.sum(loss => loss.lost)

  expect lots == @lots and losses == @losses
  expect tanks == @tanks.map(tank => ShownTank {
    id: tank.id,
    batch_id: if tank.liters > 0 { tank.batch_id } else { none },
    liters: tank.liters,
    abv: tank.abv(),
  })

  for id, batch in @batches {
    shown = json.decode<ShownBatch>(crew.accountant.get("/batches/{id}").body)
    expect shown.parts == batch.parts
      and shown.brews.map(brew => brew.id) == batch.brews.keys().sorted()
  }
}

test "the cellar's books agree with a plain model" (seed: sim.Seed) {
  set_time_limit(5m)
  with_crew(crew => {
    var diary = Diary { dice: random.new(seed) }, cellar = Cellar.new(crew)
    for day in 0..20 {
      diary.now = day
      for _ in 0..4 { cellar.work(crew, edit diary) }
      if day % 5 == 4 { cellar.compare(crew, out: 0) }
    }
  })
}

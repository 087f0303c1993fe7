// The books that the tests of corrections start from, and the writes that they make. Days are in
// 2026, and are written as "01-28".
import json { Json }
import server/scenarios { Reply, TestClient }
import ./model/diary
import ./rules/rates { Band, FinePrice, Price }
import ./rules/units { Money, Volume }
import ./scenes {
  CaseLine, CaseRun, Crew, KegFill, created, file_through, return_keg, set_proof_days, with_crew,
}

// The ids of the shipments, each of which has one removal with the same id.
pub const s1 = 1
pub const s2 = 2
pub const e1 = 3
pub const e2 = 4

pub const case_lot = 5

pub const reason: Str = "Note found in the van"

fn with_reason(take body: json.Writer, correction: Str?) -> Text {
  if correction is some(text) { body.put("correction", text).finish() } else { body.finish() }
}

// With no reason, it has no body.
fn delete(client: TestClient, path: Str, correction: Str?) -> Reply {
  if correction is none { return client.delete(path) }
  client.call("DELETE", path, with_reason(json.object(), correction))
}

// A table of one band.
pub fn table_body(price: Price, correction: Str? = reason) -> Text {
  bands: List<Band> = [Band { from_abv: 0, price, per: :liter_of_alcohol }]
  with_reason(json.object().put("bands", bands), correction)
}

pub fn put_table(crew: Crew, day: Str, price: Price, correction: Str? = reason) -> Reply {
  crew.accountant.put("/rate-tables/2026-{day}", table_body(price, correction))
}

pub fn delete_table(crew: Crew, day: Str, correction: Str? = reason) -> Reply {
  delete(crew.accountant, "/rate-tables/2026-{day}", correction)
}

pub type Goods = keg(Text) | cases(Int)

pub fn note(reference: Str, goods: Goods, day: Str, correction: Str? = reason) -> Text {
  head = json.object().put("reference", reference).put("customer", "Pub").put("day", "2026-{day}")
  body = match goods {
    :keg(name) => head.put("kegs", [name])
    :cases(count) => head.put("cases", [CaseLine { lot_id: case_lot, count }])
  }

  with_reason(body, correction)
}

pub fn sell(
  crew: Crew,
  reference: Str,
  goods: Goods,
  day: Str,
  correction: Str? = reason,
) -> Reply {
  crew.dispatcher.post("/sales", note(reference, goods, day, correction))
}

pub fn export(
  crew: Crew,
  reference: Str,
  goods: Goods,
  day: Str,
  correction: Str? = reason,
) -> Reply {
  crew.dispatcher.post("/exports", note(reference, goods, day, correction))
}

pub fn show_proof(crew: Crew, id: Int, day: Str, correction: Str? = reason) -> Reply {
  body = json.object().put("document", "MRN 26GB1").put("day", "2026-{day}")
  crew.dispatcher.post("/shipments/{id}/proof", with_reason(body, correction))
}

pub fn withdraw_proof(crew: Crew, id: Int, correction: Str? = reason) -> Reply {
  delete(crew.dispatcher, "/shipments/{id}/proof", correction)
}

pub fn cancel(crew: Crew, id: Int, correction: Str? = reason) -> Reply {
  crew.dispatcher.post("/shipments/{id}/cancellation", with_reason(json.object(), correction))
}

pub fn draft(crew: Crew, last_day: Str = "02-28") -> Reply {
  crew.accountant.get("/duty-returns/draft?last_day=2026-{last_day}")
}

// A statement's charged, credited, adjusted and due.
pub fn totals(statement: Reply) -> Text {
  ["charged", "credited", "adjusted", "due"].map(name => statement.json_at(name)).join(" ")
}

type AlcoholVolume = Decimal(7)
data Rate is Json { price: FinePrice }

data Line is Json {
  kind: Text,
  rate: Rate,
  liters: Volume,
  liters_of_alcohol: AlcoholVolume,
  amount: Money,
}

fn Line.summary(self) -> Text {
  figures = [@rate.price.text(), @liters.text(), @liters_of_alcohol.text()]
  "{@kind} {figures.map(figure => figure.without_trailing_zeros()).join(" ")} {@amount}"
}

// Each line of one of a statement's corrections: its kind, price, liters, alcohol and amount.
pub fn lines(statement: Reply, at: Int = 0) -> List<Text> {
  json.decode<List<Line>>(statement.json_at("corrections.{at}.lines")).map(line => line.summary())
}

data Entry is Json { removal_id: Int, kind: Text, day: Text, liters: Volume, amount: Money }

// Each entry on every page of /duty-entries: its day, removal, kind, liters and amount.
pub fn entries(crew: Crew, query: Str) -> List<Text> {
  diary.list<Entry>(crew.accountant, "/duty-entries?{query}").map(entry => {
    liters = entry.liters.text().without_trailing_zeros()
    "{entry.day.trim_prefix("2026-")} #{entry.removal_id} {entry.kind} {liters} {entry.amount}"
  })
}

// Changes January's table to 21, files February, and changes it to 19. `pause` follows each write.
pub fn correct_the_table_twice(crew: Crew, pause: fn()) {
  expect put_table(crew, "01-01", 21).status() == 204
  pause()
  statement = draft(crew)
  expect statement.text_at("corrections.0.kind") == "rate_table"
  expect statement.text_at("corrections.0.starts_on") == "2026-01-01"
  expect not statement.contains("shipment_id")
  expect statement.json_at("corrections.0.amount") == "7.00"
  expect lines(statement) == [
    "sale 20 -110 -5.5 -110.00",
    "sale 21 110 5.5 115.50",
    "unproved_export 20 -50 -2.5 -50.00",
    "unproved_export 21 50 2.5 52.50",
    "credit 20 -20 -1 -20.00",
    "credit 21 20 1 21.00",
  ]
  for limit in [100, 3, 1] {
    expect entries(crew, "correction_id=1&limit={limit}") == [
      "01-05 #1 sale -50 -50.00",
      "01-05 #1 sale 50 52.50",
      "01-06 #2 sale -60 -60.00",
      "01-06 #2 sale 60 63.00",
      "01-19 #3 unproved_export -50 -50.00",
      "01-19 #3 unproved_export 50 52.50",
      "01-20 #1 credit -20 -20.00",
      "01-20 #1 credit 20 21.00",
    ]
  }

  february = created(file_through(crew, "2026-02-28"))
  pause()
  expect totals(february) == "52.50 0.00 7.00 59.50"

  expect put_table(crew, "01-01", 19).status() == 204
  pause()
  march = draft(crew, "03-31")
  expect march.int_at("corrections.size") == 1 and march.int_at("corrections.0.id") == 2
  expect totals(march) == "0.00 0.00 -19.00 -19.00"
  expect crew.accountant.get("/duty-returns/2").body == february.body
  expect total_due(crew) == 180.50
}

data Due is Json { due: Money }

// What all the filed returns and today's draft come to.
pub fn total_due(crew: Crew) -> Money {
  filed = crew.accountant.get("/duty-returns")
  names =
    List.filled_by(filed.int_at("items.size"), at => filed.json_at("items.{at}.id")) + ["draft"]
  names.sum(name => json.decode<Due>(crew.accountant.get("/duty-returns/{name}").body).due)
}

// January's return, and the entries behind it.
pub fn as_filed(crew: Crew) -> List<Text> {
  ["/duty-returns/1", "/duty-entries?last_day=2026-01-31"].map(
    path => crew.accountant.get(path).body
  )
}

fn set_up(crew: Crew) {
  expect put_table(crew, "01-01", 20, none).status() == 204
  expect put_table(crew, "02-01", 22, none).status() == 204
  set_proof_days(crew, 10)
  _ = created(crew.brewer.post("/tanks", `{"name":"FV1"}`))
  brew = `{"batch":"Pale","liters":800,"abv":5,"day":"2026-01-01"}`
  _ = created(crew.brewer.post("/tanks/1/brews", brew))
  run = json.object()
    .put("liters", 800)
    .put("day", "2026-01-02")
    .put("kegs", List.filled_by(4, at => KegFill { keg: "K{at + 1}", liters: 50 }))
    .put("cases", [CaseRun { liters_each: 6, count: 100 }])
  _ = created(crew.brewer.post("/tanks/1/packagings", run.finish()))

  _ = created(sell(crew, "S1", :keg("K1"), "01-05", none))
  _ = created(return_keg(crew, "K1", 20, "2026-01-20"))
  _ = created(sell(crew, "S2", :cases(10), "01-06", none))
  _ = created(export(crew, "E1", :keg("K2"), "01-08", none))
  _ = created(export(crew, "E2", :keg("K3"), "01-25", none))
  expect totals(created(file_through(crew, "2026-01-31"))) == "160.00 20.00 0.00 140.00"
}

// Whatever the scene does, January's return and its four entries have to read as they did.
pub fn with_january(scene: fn(Crew)) {
  with_crew(crew => {
    set_up(crew)
    expect totals(draft(crew)) == "50.00 0.00 0.00 50.00"
    expect draft(crew).json_at("corrections") == "[]"
    expect crew.accountant.get("/duty-entries?last_day=2026-01-31").int_at("items.size") == 4

    before = as_filed(crew)
    scene(crew)
    expect as_filed(crew) == before
  })
}

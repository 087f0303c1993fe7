// Helpers for scenes, which run the real server beside an empty database. The clock starts on
// 2027-03-01.
import json { Json }
import keys { FakeKeys }
import tasks
import server/access_test
import server/db { Schema }
import server/scenarios { Reply, TestClient, as_user }
import server/test_db
import ./database
import ./main
import ./rules/rates { Band, Price }
import ./rules/units { Liters, Percent }

pub const admin_token: Str = "the admin's token for tests"

pub data Crew { brewer: TestClient, dispatcher: TestClient, accountant: TestClient }

// The lines of a packaging and of a shipment, as a client sends them.
pub data KegFill is Json { keg: Text, liters: Liters }
pub data CaseRun is Json { liters_each: Liters, count: Int }
pub data CaseLine is Json { lot_id: Int, count: Int }

pub fn with_token(name: Str, token: Str) -> TestClient {
  as_user(name).with_header("authorization", "Bearer {token}")
}

pub fn admin() -> TestClient { with_token("admin", admin_token) }

pub fn hire(role: Str) -> TestClient {
  body = json.object().text("name", role).text("role", role).finish()
  id = admin().post("/accounts", body).int_at("id")
  with_token(role, admin().post("/accounts/{id}/token", "").text_at("token"))
}

// The test database accepts any client, so its password is empty.
pub fn test_keys() -> FakeKeys {
  FakeKeys.with_keys([("DATABASE_URL", "".bytes), ("ADMIN_TOKEN", admin_token.bytes)])
}

pub fn hire_crew() -> Crew {
  Crew { brewer: hire("brewer"), dispatcher: hire("dispatcher"), accountant: hire("accountant") }
}

pub fn with_server(scene: fn()) { test_db.run(main.main, database.Migrations.steps, scene) }

pub fn with_crew(settings: [Str] = [], scene: fn(Crew)) {
  test_db.run(main.main, database.Migrations.steps, settings: settings, () => scene(hire_crew()))
}

pub fn created(take reply: Reply) -> Reply {
  expect reply.status() == 201
  reply
}

// The code of a reply, which has to be a 409.
pub fn refusal(reply: Reply) -> Text {
  expect reply.status() == 409
  reply.text_at("code")
}

// Returns both replies, with each request a little ahead.
pub fn race(first: concurrent fn() -> Reply, second: concurrent fn() -> Reply) -> List<Reply> {
  (delay, delayed) = each((0ms, 0), (1ms, 0), (1ms, 1), (5ms, 0), (5ms, 1), (20ms, 0), (20ms, 1))
  tasks.map_index(2, i => {
    if i == delayed { scenarios.wait(delay) }
    if i == 0 { first() } else { second() }
  })
}

// Adds a tank with a batch of the same name, brewed on January 1, and returns the tank's id.
pub fn fill_tank(crew: Crew, name: Str, liters: Liters, abv: Percent) -> Int {
  id = crew.brewer.post("/tanks", json.object().put("name", name).finish()).int_at("id")
  brew = json.object().put("batch", name).put("liters", liters).put("abv", abv)
  _ = created(crew.brewer.post("/tanks/{id}/brews", brew.put("day", "2027-01-01").finish()))
  id
}

// Enters a table in which beer up to 1.2% is free, and the rest costs `price` a liter of alcohol.
pub fn set_rate(crew: Crew, starts_on: Str, price: Price) -> Reply {
  bands: List<Band> = [
    Band { from_abv: 0, price: 0, per: :liter_of_beer },
    Band { from_abv: 1.21, price, per: :liter_of_alcohol },
  ]
  crew.accountant.put("/rate-tables/{starts_on}", json.object().put("bands", bands).finish())
}

// Packages 5% beer on January 2: kegs K1 and K2 of 50 liters, and lot 3, of ten 10-liter cases.
// The duty on it comes to 1.00 a liter.
pub fn stock_up(crew: Crew) {
  expect set_rate(crew, "2027-01-01", 20).status() == 204
  kegs = `"kegs":[{"keg":"K1","liters":50},{"keg":"K2","liters":50}]`
  cases = `"cases":[{"liters_each":10,"count":10}]`
  run = `{"day":"2027-01-02","liters":200,` + "{kegs},{cases}}"
  _ = created(crew.brewer.post("/tanks/{fill_tank(crew, "Pale", 1000, 5)}/packagings", run))
}

// `path` is /sales or /exports.
pub fn ship_kegs(crew: Crew, path: Str, kegs: List<Text>, day: Str) -> Reply {
  body = json.object().put("reference", "{kegs.join(", ")} on {day}").put("customer", "The Crown")
  crew.dispatcher.post(path, body.put("kegs", kegs).put("day", day).finish())
}

pub fn ship_keg(crew: Crew, path: Str, keg: Str, day: Str) -> Reply {
  ship_kegs(crew, path, [keg], day)
}

// Packages lot 1, of 100 6-liter cases whose duty is 6.00 each.
pub fn package_cases(crew: Crew) {
  expect set_rate(crew, "2027-01-01", 20).status() == 204
  run = `{"liters":600,"cases":[{"liters_each":6,"count":100}]}`
  _ = created(crew.brewer.post("/tanks/{fill_tank(crew, "Pale", 600, 5)}/packagings", run))
}

// Ships ten cases of lot 1 on that delivery note.
pub fn ship_note(crew: Crew, path: Str, reference: Str) -> Reply {
  body = json.object().put("reference", reference).put("customer", "Shop")
  crew.dispatcher.post(path, body.put("cases", [CaseLine { lot_id: 1, count: 10 }]).finish())
}

pub fn set_proof_days(crew: Crew, days: Int) {
  body = json.object().put("proof_days", days).finish()
  expect crew.accountant.put("/policy/exports", body).status() == 204
}

pub fn send_proof(crew: Crew, shipment_id: Int, day: Str) -> Reply {
  body = json.object().put("document", "MRN 27GB1").put("day", day)
  crew.dispatcher.post("/shipments/{shipment_id}/proof", body.finish())
}

pub fn return_keg(crew: Crew, keg: Str, liters: Liters, day: Str) -> Reply {
  body = json.object().put("keg", keg).put("liters", liters).put("day", day)
  crew.dispatcher.post("/keg-returns", body.finish())
}

pub fn undo_return(crew: Crew, removal_id: Int) -> Reply {
  crew.dispatcher.delete("/removals/{removal_id}/keg-return")
}

pub fn undo_write_off(crew: Crew, loss_id: Int) -> Reply { crew.brewer.delete("/losses/{loss_id}") }

pub fn file_through(crew: Crew, last_day: Str) -> Reply {
  crew.accountant.post("/duty-returns", json.object().put("last_day", last_day).finish())
}

// Sends each write a request that works, for the searches to copy. It can run twice on one server,
// with two names.
pub fn use_every_write(crew: Crew, name: Str) {
  expect set_rate(crew, "2027-03-01", 20).status() == 204
  expect set_rate(crew, "2027-04-01", 30).status() == 204
  expect crew.accountant.delete("/rate-tables/2027-04-01").status() == 204
  allowances = `{"transfer_allowance":2,"packaging_allowance":3}`
  expect crew.accountant.put("/policy/losses", allowances).status() == 204
  set_proof_days(crew, 1)
  _ = created(
    file_through(crew, if name == access_test.names[0] { "2026-11-30" } else { "2026-12-31" })
  )

  table =
    `{"bands":[{"from_abv":0,"price":1,"per":"liter_of_beer"}],"correction":"It was left out."}`
  expect crew.accountant.put("/rate-tables/2026-01-01", table).status() == 204

  (from, to) = (fill_tank(crew, "{name} pale", 100, 4), fill_tank(crew, "{name} stout", 100, 8))
  _ = created(crew.brewer.post("/tanks/{from}/tests", `{"abv":5}`))
  _ = created(crew.brewer.post("/tanks/{from}/write-offs", `{"liters":1}`))
  transfer = json.object().put("to_tank_id", to).put("liters", 10).put("lost", 1)
  _ = created(crew.brewer.post("/tanks/{from}/transfers", transfer.finish()))

  kegs = List.filled_by(5, n => KegFill { keg: "{name} {n}", liters: 10 })
  run = json.object()
    .put("liters", 55)
    .put("kegs", kegs)
    .put("cases", [CaseRun { liters_each: 1, count: 4 }])
  cases = created(crew.brewer.post("/tanks/{to}/packagings", run.finish())).int_at("lots.5.id")
  slip = created(crew.brewer.post("/lots/{cases}/write-offs", `{"liters":2}`)).int_at("id")
  expect undo_write_off(crew, slip).status() == 204
  loss = created(crew.brewer.post("/lots/{cases}/write-offs", `{"liters":1}`)).int_at("id")
  expect crew.brewer.put("/losses/{loss}/explanation", `{"text":"It broke."}`).status() == 204

  mistake = json.object()
    .put("reference", "D1")
    .put("customer", "Shop")
    .put("cases", [CaseLine { lot_id: cases, count: 1 }])
  sale = created(crew.dispatcher.post("/sales", mistake.finish())).int_at("id")
  expect crew.dispatcher.post("/shipments/{sale}/cancellation", `{"correction":"A slip."}`).status()
    == 204
  _ = created(ship_kegs(crew, "/sales", [kegs[0].keg, kegs[1].keg], "2027-03-01"))
  mistyped = created(return_keg(crew, kegs[0].keg, 9, "2027-03-01")).int_at("id")
  expect undo_return(crew, mistyped).status() == 204
  _ = created(return_keg(crew, kegs[0].keg, 5, "2027-03-01"))
  export = created(ship_kegs(crew, "/exports", [kegs[2].keg, kegs[3].keg], "2027-03-01"))
  _ = created(send_proof(crew, export.int_at("id"), "2027-03-01"))
  expect crew.dispatcher.delete("/shipments/{export.int_at("id")}/proof").status() == 204
  _ = created(send_proof(crew, export.int_at("id"), "2027-03-01"))
  _ = created(ship_keg(crew, "/exports", kegs[4].keg, "2027-03-01"))
}

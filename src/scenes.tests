// Helpers for scenes, which run the real server beside an empty database. The clock starts on
// 2027-03-01.
import json
import keys { FakeKeys }
import server/db { Schema }
import server/scenarios { Reply, TestClient, as_user }
import server/test_db
import ./database
import ./main
import ./rules/rates { Band, Price }
import ./rules/units { Liters, Percent }

pub const admin_token: Str = "the admin's token for tests"

pub data Crew { brewer: TestClient, dispatcher: TestClient, accountant: TestClient }

fn with_token(name: Str, token: Str) -> TestClient {
  as_user(name).with_header("authorization", "Bearer {token}")
}

pub fn admin() -> TestClient { with_token("admin", admin_token) }

pub fn hire(role: Str) -> TestClient {
  body = json.object().text("name", role).text("role", role).finish()
  id = admin().post("/accounts", body).int_at("id")
  with_token(role, admin().post("/accounts/{id}/token", "").text_at("token"))
}

// The test database accepts any client, so its password is empty.
pub fn test_keys() -> FakeKeys {
  FakeKeys.with_keys([("DATABASE_URL", "".bytes), ("ADMIN_TOKEN", admin_token.bytes)])
}

pub fn with_crew(settings: [Str] = [], scene: fn(Crew)) {
  test_db.run(main.main, database.Migrations.steps, settings: settings, () => {
    scene(Crew {
      brewer: hire("brewer"),
      dispatcher: hire("dispatcher"),
      accountant: hire("accountant"),
    })
  })
}

pub fn created(take reply: Reply) -> Reply {
  expect reply.status() == 201
  reply
}

// The code of a reply, which has to be a 409.
pub fn refusal(reply: Reply) -> Text {
  expect reply.status() == 409
  reply.text_at("code")
}

// Adds a tank with a batch of the same name, brewed on January 1, and returns the tank's id.
pub fn fill_tank(crew: Crew, name: Str, liters: Liters, abv: Percent) -> Int {
  id = crew.brewer.post("/tanks", json.object().put("name", name).finish()).int_at("id")
  brew = json.object().put("batch", name).put("liters", liters).put("abv", abv)
  _ = created(crew.brewer.post("/tanks/{id}/brews", brew.put("day", "2027-01-01").finish()))
  id
}

// Enters a table in which beer up to 1.2% is free, and the rest costs `price` a liter of alcohol.
pub fn set_rate(crew: Crew, starts_on: Str, price: Price) -> Reply {
  bands: List<Band> = [
    Band { from_abv: 0, price: 0, per: :liter_of_beer },
    Band { from_abv: 1.21, price, per: :liter_of_alcohol },
  ]
  crew.accountant.put("/rate-tables/{starts_on}", json.object().put("bands", bands).finish())
}

// Packages 5% beer on January 2: kegs K1 and K2 of 50 liters, and lot 3, of ten 10-liter cases.
// The duty on it comes to 1.00 a liter.
pub fn stock_up(crew: Crew) {
  expect set_rate(crew, "2027-01-01", 20).status() == 204
  kegs = `"kegs":[{"keg":"K1","liters":50},{"keg":"K2","liters":50}]`
  cases = `"cases":[{"liters_each":10,"count":10}]`
  run = `{"day":"2027-01-02","liters":200,` + "{kegs},{cases}}"
  _ = created(crew.brewer.post("/tanks/{fill_tank(crew, "Pale", 1000, 5)}/packagings", run))
}

// `path` is /sales or /exports.
pub fn ship_keg(crew: Crew, path: Str, keg: Str, day: Str) -> Reply {
  body = json.object().put("reference", "{keg} on {day}").put("customer", "The Crown")
  crew.dispatcher.post(path, body.put("kegs", [keg]).put("day", day).finish())
}

pub fn set_proof_days(crew: Crew, days: Int) {
  body = json.object().put("proof_days", days).finish()
  expect crew.accountant.put("/policy/exports", body).status() == 204
}

pub fn send_proof(crew: Crew, shipment_id: Int, day: Str) -> Reply {
  body = json.object().put("document", "MRN 27GB1").put("day", day)
  crew.dispatcher.post("/shipments/{shipment_id}/proof", body.finish())
}

pub fn return_keg(crew: Crew, keg: Str, liters: Liters, day: Str) -> Reply {
  body = json.object().put("keg", keg).put("liters", liters).put("day", day)
  crew.dispatcher.post("/keg-returns", body.finish())
}

pub fn file_through(crew: Crew, last_day: Str) -> Reply {
  crew.accountant.post("/duty-returns", json.object().put("last_day", last_day).finish())
}

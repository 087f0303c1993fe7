// Helpers for scenes, which run the real server beside an empty database. The clock starts on
// 2027-03-01.
import json
import keys { FakeKeys }
import tasks
import server/db { Schema }
import server/scenarios { Reply, TestClient, as_user }
import server/test_db
import ../database
import ../main

pub const admin_token: Str = "the admin's token for tests"

pub data Crew { brewer: TestClient, dispatcher: TestClient, accountant: TestClient }

pub fn with_token(name: Str, token: Str) -> TestClient {
  as_user(name).with_header("authorization", "Bearer {token}")
}

pub fn admin() -> TestClient { with_token("admin", admin_token) }

// Returns a client with the account's new token.
pub fn issue_token(by: TestClient, id: Int) -> TestClient {
  with_token("account {id}", created(by.post("/accounts/{id}/token", "")).text_at("token"))
}

pub fn hire(role: Str) -> TestClient {
  body = json.object().text("name", role).text("role", role).finish()
  id = admin().post("/accounts", body).int_at("id")
  with_token(role, admin().post("/accounts/{id}/token", "").text_at("token"))
}

// The test database accepts any client, so its password is empty.
pub fn test_keys() -> FakeKeys {
  FakeKeys.with_keys([("DATABASE_URL", "".bytes), ("ADMIN_TOKEN", admin_token.bytes)])
}

pub fn hire_crew() -> Crew {
  Crew { brewer: hire("brewer"), dispatcher: hire("dispatcher"), accountant: hire("accountant") }
}

pub fn with_server(scene: fn()) { test_db.run(main.main, database.Migrations.steps, scene) }

pub fn with_crew(settings: [Str] = [], scene: fn(Crew)) {
  test_db.run(main.main, database.Migrations.steps, settings: settings, () => scene(hire_crew()))
}

pub fn created(take reply: Reply) -> Reply {
  expect reply.status() == 201
  reply
}

// The code of a reply, which has to be a 409.
pub fn refusal(reply: Reply) -> Text {
  expect reply.status() == 409
  reply.text_at("code")
}

// Returns both replies, with each request a little ahead.
pub fn race(first: concurrent fn() -> Reply, second: concurrent fn() -> Reply) -> List<Reply> {
  (delay, delayed) = (each(0ms, 1ms, 5ms, 20ms), each(0, 1))
  tasks.map_index(2, i => {
    if i == delayed { scenarios.wait(delay) }
    if i == 0 { first() } else { second() }
  })
}

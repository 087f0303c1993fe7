// The books that the tests of undoing start from, with beer packaged and nothing shipped. Days are
// in 2026, and the duty comes to 1.00 a liter.
import json
import server/scenarios { Reply }
import ./january { put_table }
import ./rules/units { Liters }
import ./scenes { CaseRun, Crew, KegFill, created, refusal, return_keg, set_proof_days, with_crew }

// Lots 1 to 3 are kegs K1 to K3, of 50 liters, and lot 4 is ten 6-liter cases. All were filled on
// January 2. An export has 10 days for its proof.
pub fn with_packaged_beer(scene: fn(Crew)) {
  with_crew(crew => {
    expect put_table(crew, "01-01", 20, none).status() == 204
    set_proof_days(crew, 10)
    _ = created(crew.brewer.post("/tanks", `{"name":"FV1"}`))
    brew = `{"batch":"Pale","liters":1000,"abv":5,"day":"2026-01-02"}`
    _ = created(crew.brewer.post("/tanks/1/brews", brew))
    run = json.object()
      .put("liters", 210)
      .put("day", "2026-01-02")
      .put("kegs", List.filled_by(3, at => KegFill { keg: "K{at + 1}", liters: 50 }))
      .put("cases", [CaseRun { liters_each: 6, count: 10 }])
    _ = created(crew.brewer.post("/tanks/1/packagings", run.finish()))
    scene(crew)
  })
}

pub fn come_back(crew: Crew, keg: Str, liters: Liters, day: Str) -> Reply {
  created(return_keg(crew, keg, liters, "2026-{day}"))
}

pub fn fill(crew: Crew, keg: Str, day: Str) -> Reply {
  run = json.object().put("liters", 50).put("kegs", [KegFill { keg, liters: 50 }])
  crew.brewer.post("/tanks/1/packagings", run.put("day", "2026-{day}").finish())
}

fn books(crew: Crew) -> List<Text> {
  paths = [
    "/lots", "/losses", "/shipments", "/removals", "/rate-tables", "/duty-entries",
    "/duty-returns/draft",
  ]
  paths.map(path => crew.accountant.get(path).body)
}

// The code of a write that has to be refused, and to change nothing.
pub fn refusal_to(crew: Crew, write: fn() -> Reply) -> Text {
  before = books(crew)
  code = refusal(write())
  expect books(crew) == before
  code
}

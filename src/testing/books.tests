// Books for tests to start from, with beer packaged and nothing shipped.
import json
import server/scenarios { Reply }
import ./requests {
  CaseRun, Item, KegFill, add_tank, brew_into, fill_tank, one_band, put_table, set_proof_days,
  two_bands,
}
import ./scenes { Crew, created, with_crew }

// Packages 5% beer on January 2: kegs K1 and K2 of 50 liters, and lot 3, of ten 10-liter cases.
// The duty on it comes to 1.00 a liter.
pub fn stock_up(crew: Crew) {
  expect put_table(crew, "2027-01-01", two_bands(20)).status() == 204
  kegs = `"kegs":[{"keg":"K1","liters":50},{"keg":"K2","liters":50}]`
  cases = `"cases":[{"liters_each":10,"count":10}]`
  run = `{"day":"2027-01-02","liters":200,` + "{kegs},{cases}}"
  _ = created(crew.brewer.post("/tanks/{fill_tank(crew, "Pale", 1000, 5)}/packagings", run))
}

// Packages lot 1, of 100 6-liter cases whose duty is 6.00 each.
pub fn package_cases(crew: Crew) {
  expect put_table(crew, "2027-01-01", two_bands(20)).status() == 204
  run = `{"liters":600,"cases":[{"liters_each":6,"count":100}]}`
  _ = created(crew.brewer.post("/tanks/{fill_tank(crew, "Pale", 600, 5)}/packagings", run))
}

// What each delivery note has in the tests that start from `package_cases`.
pub const ten_cases: List<Item> = [:cases(1, 10)]

// Tank 1 has 790 liters of Pale, which is batch 1 and is 5%. The duty comes to 1.00 a liter.
// Lots 1 to 3 are kegs K1 to K3, of 50 liters, and lot 4 is ten 6-liter cases. All were filled on
// January 2, 2026. An export has 10 days for its proof.
pub fn with_packaged_beer(scene: fn(Crew)) {
  with_crew(crew => {
    expect put_table(crew, "2026-01-01", one_band(20)).status() == 204
    set_proof_days(crew, 10)
    _ = created(brew_into(crew, add_tank(crew, "FV1"), "Pale", 1000, 5, "2026-01-02"))
    run = json.object()
      .put("liters", 210)
      .put("day", "2026-01-02")
      .put("kegs", List.filled_by(3, at => KegFill { keg: "K{at + 1}", liters: 50 }))
      .put("cases", [CaseRun { liters_each: 6, count: 10 }])
    _ = created(crew.brewer.post("/tanks/1/packagings", run.finish()))
    scene(crew)
  })
}

// Fills a keg with 50 liters from tank 1.
pub fn fill(crew: Crew, keg: Str, day: Str) -> Reply {
  run = json.object().put("liters", 50).put("kegs", [KegFill { keg, liters: 50 }])
  crew.brewer.post("/tanks/1/packagings", run.put("day", day).finish())
}

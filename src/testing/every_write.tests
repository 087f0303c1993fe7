// For the tests that try all of the server's writes.
import json
import server/access_test
import server/scenarios
import ./requests {
  CaseRun, KegFill, cancel, delete_table, file_through, fill_tank, put_table, reason, return_keg,
  send_proof, set_proof_days, ship, transfer, two_bands, undo_return, undo_write_off,
  withdraw_proof,
}
import ./scenes { Crew, created }

// The method and the pattern of each. This asks the server for its routes, so it covers any that's
// added later.
pub fn every_write() -> List<(Text, Text)> {
  scenarios.served_routes().filter(((method, _)) => method is not "GET" | "HEAD")
}

pub fn path_to(pattern: Str, id: Int) -> Text {
  pattern.replace(":id", "{id}").replace(":day", "2027-03-01")
}

// Sends each write a request that works, for the searches to copy. It can run twice on one server,
// with two names.
pub fn use_every_write(crew: Crew, name: Str) {
  expect put_table(crew, "2027-03-01", two_bands(20)).status() == 204
  expect put_table(crew, "2027-04-01", two_bands(30)).status() == 204
  expect delete_table(crew, "2027-04-01", reason).status() == 204
  allowances = `{"transfer_allowance":2,"packaging_allowance":3}`
  expect crew.accountant.put("/policy/losses", allowances).status() == 204
  set_proof_days(crew, 1)
  _ = created(
    file_through(crew, if name == access_test.names[0] { "2026-11-30" } else { "2026-12-31" })
  )

  table =
    `{"bands":[{"from_abv":0,"price":1,"per":"liter_of_beer"}],"correction":"It was left out."}`
  expect crew.accountant.put("/rate-tables/2026-01-01", table).status() == 204

  (from, to) = (fill_tank(crew, "{name} pale", 100, 4), fill_tank(crew, "{name} stout", 100, 8))
  _ = created(crew.brewer.post("/tanks/{from}/tests", `{"abv":5}`))
  _ = created(crew.brewer.post("/tanks/{from}/write-offs", `{"liters":1}`))
  _ = created(transfer(crew, from, to, 10, lost: 1))

  kegs = List.filled_by(5, n => KegFill { keg: "{name} {n}", liters: 10 })
  run = json.object()
    .put("liters", 55)
    .put("kegs", kegs)
    .put("cases", [CaseRun { liters_each: 1, count: 4 }])
  cases = created(crew.brewer.post("/tanks/{to}/packagings", run.finish())).int_at("lots.5.id")
  slip = created(crew.brewer.post("/lots/{cases}/write-offs", `{"liters":2}`)).int_at("id")
  expect undo_write_off(crew, slip).status() == 204
  loss = created(crew.brewer.post("/lots/{cases}/write-offs", `{"liters":1}`)).int_at("id")
  expect crew.brewer.put("/losses/{loss}/explanation", `{"text":"It broke."}`).status() == 204

  sale = created(ship(crew, :sale, "D1", [:cases(cases, 1)])).int_at("id")
  expect cancel(crew, sale, reason).status() == 204
  _ = created(ship(crew, :sale, "{name} S1", [:keg(kegs[0].keg), :keg(kegs[1].keg)], "2027-03-01"))
  mistyped = created(return_keg(crew, kegs[0].keg, 9, "2027-03-01")).int_at("id")
  expect undo_return(crew, mistyped).status() == 204
  _ = created(return_keg(crew, kegs[0].keg, 5, "2027-03-01"))
  export =
    created(ship(crew, :export, "{name} E1", [:keg(kegs[2].keg), :keg(kegs[3].keg)], "2027-03-01"))
  _ = created(send_proof(crew, export.int_at("id"), "2027-03-01"))
  expect withdraw_proof(crew, export.int_at("id"), reason).status() == 204
  _ = created(send_proof(crew, export.int_at("id"), "2027-03-01"))
  _ = created(ship(crew, :export, "{name} E2", [:keg(kegs[4].keg)], "2027-03-01"))
}

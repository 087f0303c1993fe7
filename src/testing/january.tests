// The books that the tests of corrections start from, in which January 2026 is filed.
import json
import ./reports { as_filed, draft, entries, lines, total_due, totals }
import ./requests {
  CaseRun, KegFill, add_tank, brew_into, file_through, one_band, put_table, reason, return_keg,
  set_proof_days, ship,
}
import ./scenes { Crew, created, with_crew }

// The ids of the shipments, each of which has one removal with the same id.
pub const s1 = 1
pub const s2 = 2
pub const e1 = 3
pub const e2 = 4

pub const case_lot = 5

// Changes January's table to 21, files February, and changes it to 19. `pause` follows each write.
pub fn correct_the_table_twice(crew: Crew, pause: fn()) {
  expect put_table(crew, "2026-01-01", one_band(21), reason).status() == 204
  pause()
  statement = draft(crew)
  expect statement.text_at("corrections.0.kind") == "rate_table"
  expect statement.text_at("corrections.0.starts_on") == "2026-01-01"
  expect not statement.contains("shipment_id")
  expect statement.json_at("corrections.0.amount") == "7.00"
  expect lines(statement) == [
    "sale 20 -110 -5.5 -110.00",
    "sale 21 110 5.5 115.50",
    "unproved_export 20 -50 -2.5 -50.00",
    "unproved_export 21 50 2.5 52.50",
    "credit 20 -20 -1 -20.00",
    "credit 21 20 1 21.00",
  ]
  for limit in [100, 3, 1] {
    expect entries(crew, "correction_id=1&limit={limit}") == [
      "2026-01-05 #1 sale -50 -50.00",
      "2026-01-05 #1 sale 50 52.50",
      "2026-01-06 #2 sale -60 -60.00",
      "2026-01-06 #2 sale 60 63.00",
      "2026-01-19 #3 unproved_export -50 -50.00",
      "2026-01-19 #3 unproved_export 50 52.50",
      "2026-01-20 #1 credit -20 -20.00",
      "2026-01-20 #1 credit 20 21.00",
    ]
  }

  february = created(file_through(crew, "2026-02-28"))
  pause()
  expect totals(february) == "52.50 0.00 7.00 59.50"

  expect put_table(crew, "2026-01-01", one_band(19), reason).status() == 204
  pause()
  march = draft(crew, "2026-03-31")
  expect march.int_at("corrections.size") == 1 and march.int_at("corrections.0.id") == 2
  expect totals(march) == "0.00 0.00 -19.00 -19.00"
  expect crew.accountant.get("/duty-returns/2").body == february.body
  expect total_due(crew) == 180.50
}

fn set_up(crew: Crew) {
  expect put_table(crew, "2026-01-01", one_band(20)).status() == 204
  expect put_table(crew, "2026-02-01", one_band(22)).status() == 204
  set_proof_days(crew, 10)
  _ = created(brew_into(crew, add_tank(crew, "FV1"), "Pale", 800, 5, "2026-01-01"))
  run = json.object()
    .put("liters", 800)
    .put("day", "2026-01-02")
    .put("kegs", List.filled_by(4, at => KegFill { keg: "K{at + 1}", liters: 50 }))
    .put("cases", [CaseRun { liters_each: 6, count: 100 }])
  _ = created(crew.brewer.post("/tanks/1/packagings", run.finish()))

  _ = created(ship(crew, :sale, "S1", [:keg("K1")], "2026-01-05"))
  _ = created(return_keg(crew, "K1", 20, "2026-01-20"))
  _ = created(ship(crew, :sale, "S2", [:cases(case_lot, 10)], "2026-01-06"))
  _ = created(ship(crew, :export, "E1", [:keg("K2")], "2026-01-08"))
  _ = created(ship(crew, :export, "E2", [:keg("K3")], "2026-01-25"))
  expect totals(created(file_through(crew, "2026-01-31"))) == "160.00 20.00 0.00 140.00"
}

// Whatever the scene does, January's return and its four entries have to read as they did.
pub fn with_january(scene: fn(Crew)) {
  with_crew(crew => {
    set_up(crew)
    expect totals(draft(crew)) == "50.00 0.00 0.00 50.00"
    expect draft(crew).json_at("corrections") == "[]"
    expect crew.accountant.get("/duty-entries?last_day=2026-01-31").int_at("items.size") == 4

    before = as_filed(crew)
    scene(crew)
    expect as_filed(crew) == before
  })
}

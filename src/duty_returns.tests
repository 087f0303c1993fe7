import json
import keys
import tasks
import server/db
import server/scenarios
import server/test_db
import ./rules/units { Percent }
import ./testing/books { stock_up, with_packaged_beer }
import ./testing/reports { entries }
import ./testing/requests {
  KegFill, file_through, fill_tank, put_table, return_keg, send_proof, set_proof_days, ship,
  transfer, two_bands,
}
import ./testing/scenes { Crew, created, race, refusal, test_keys, with_crew }

with scenarios
with Keys, keys.KeyChecks = test_keys()

test "a return totals its own period, and a later credit goes on the next" {
  with_crew(crew => {
    stock_up(crew)
    _ = created(ship(crew, :sale, "S1", [:keg("K1")], "2027-01-31"))
    _ = created(ship(crew, :sale, "S2", [:keg("K2")], "2027-01-31"))
    january = created(file_through(crew, "2027-01-31"))
    expect january.json_at("due") == "100.00" and january.int_at("lines.size") == 1
    expect january.json_at("lines.0.liters_of_alcohol") == "5.0000000"

    _ = created(return_keg(crew, "K1", 20, "2027-02-01"))
    draft = crew.accountant.get("/duty-returns/draft")
    expect draft.text_at("first_day") == "2027-02-01" and draft.json_at("due") == "-20.00"
    expect crew.accountant.get("/duty-returns/1").body == january.body
    expect crew.accountant.get("/duty-entries?first_day=2027-02-01").int_at("items.size") == 1
  })
}

test "entries are listed for a single day, and not for days that run backward" {
  with_packaged_beer(crew => {
    _ = created(ship(crew, :sale, "S1", [:keg("K1")], "2026-01-05"))
    expect entries(crew, "first_day=2026-01-05&last_day=2026-01-05")
      == ["2026-01-05 #1 sale 50 50.00"]
    expect entries(crew, "first_day=2026-01-06&last_day=2026-01-04") == []
  })
}

// Sells a keg of 50 liters at 0.5%, whose price is 0, and one at 5%.
fn sell_weak_and_strong(crew: Crew) {
  expect put_table(crew, "2027-01-01", two_bands(20)).status() == 204
  kegs: List<(Text, Percent)> = [("Weak", 0.5), ("Strong", 5)]
  for (keg, abv) in kegs {
    fill = json.object().put("liters", 50).put("kegs", [KegFill { keg, liters: 50 }])
    path = "/tanks/{fill_tank(crew, keg, 50, abv)}/packagings"
    _ = created(crew.brewer.post(path, fill.put("day", "2027-01-02").finish()))
    _ = created(ship(crew, :sale, keg, [:keg(keg)], "2027-01-10"))
  }
}

const weak_and_strong_lines: [Str] = [
  `[{"kind":"sale","rate":{"price":0.000000,"per":"liter_of_beer"},`,
  `"liters":50.000,"liters_of_alcohol":0.2500000,"amount":0.00},`,
  `{"kind":"sale","rate":{"price":20.000000,"per":"liter_of_alcohol"},`,
  `"liters":50.000,"liters_of_alcohol":2.5000000,"amount":50.00}]`,
]

test "a sale at a price of 0 is on the return" {
  with_crew(crew => {
    sell_weak_and_strong(crew)
    draft = crew.accountant.get("/duty-returns/draft")
    filed = created(file_through(crew, "2027-01-31"))
    for reply in [draft, filed, crew.accountant.get("/duty-returns/1")] {
      expect reply.json_at("lines") == weak_and_strong_lines.join("")
      expect reply.json_at("due") == "50.00"
    }
  })
}

// Moves 1,000 liters three times in January, losing 2% each time, and then writes off 10.
fn lose_in_transfers(crew: Crew) {
  first = fill_tank(crew, "Mild", 1000, 3)
  second = crew.brewer.post("/tanks", `{"name":"Spare"}`).int_at("id")
  _ = created(transfer(crew, first, second, 1000, lost: 20, day: "2027-01-02"))
  _ = created(transfer(crew, second, first, 980, lost: 19.6, day: "2027-01-03"))
  _ = created(transfer(crew, first, second, 960.4, lost: 19.208, day: "2027-01-31"))

  write_off = crew.brewer.post("/tanks/{second}/write-offs", `{"liters":10,"day":"2027-01-31"}`)
  path = "/losses/{write_off.int_at("loss.id")}/explanation"
  expect crew.brewer.put(path, `{"text":"A sample."}`).status() == 204
}

const january_as_filed: [Str] = [
  `{"id":1,"last_day":"2027-01-31","filed_by":4,"filed_at":"",`,
  `"charged":126.83,"credited":20.55,"adjusted":0.00,"due":106.28,"lines":[`,
  `{"kind":"sale","rate":{"price":20.000000,"per":"liter_of_alcohol"},`,
  `"liters":50.000,"liters_of_alcohol":2.5000000,"amount":50.00},`,
  `{"kind":"sale","rate":{"price":21.780000,"per":"liter_of_alcohol"},`,
  `"liters":20.555,"liters_of_alcohol":1.0277500,"amount":22.38},`,
  `{"kind":"unproved_export","rate":{"price":21.780000,"per":"liter_of_alcohol"},`,
  `"liters":50.000,"liters_of_alcohol":2.5000000,"amount":54.45},`,
  `{"kind":"credit","rate":{"price":20.000000,"per":"liter_of_alcohol"},`,
  `"liters":20.555,"liters_of_alcohol":1.0277500,"amount":20.55}],`,
  `"corrections":[],"excessive_losses":[{"id":1,"day":"2027-01-05","batch_id":1,"stage":"write_off",`,
  `"handled":1.000,"lost":1.000,"allowance":0.00,"is_excessive":true,"explanation":"A sample."}],`,
  `"lost_within_allowance":0.000}`,
]

test "a filed return reads the same, whatever is recorded later" {
  with_crew(crew => {
    stock_up(crew)
    set_proof_days(crew, 5)
    _ = created(ship(crew, :sale, "S1", [:keg("K1")], "2027-01-10"))
    _ = created(return_keg(crew, "K1", 20.555, "2027-01-11"))
    _ = put_table(crew, "2027-01-12", two_bands(21.78))
    _ = created(ship(crew, :sale, "S2", [:keg("K1")], "2027-01-12"))
    _ = created(ship(crew, :export, "E1", [:keg("K2")], "2027-01-12"))
    _ = created(crew.brewer.post("/tanks/1/write-offs", `{"liters":1,"day":"2027-01-05"}`))
    _ = crew.brewer.put("/losses/1/explanation", `{"text":"A sample."}`)
    filed = created(file_through(crew, "2027-01-31"))
    expect filed.body.replace(filed.text_at("filed_at"), "") == january_as_filed.join("")

    _ = created(crew.brewer.post("/tanks/1/tests", `{"abv":9}`))
    for keg in ["K1", "K2"] { _ = created(return_keg(crew, keg, 10, "2027-02-01")) }
    _ = created(crew.brewer.post("/lots/1/write-offs", `{"liters":10}`))
    expect put_table(crew, "2027-02-01", two_bands(99)).status() == 204
    allowances = `{"transfer_allowance":100,"packaging_allowance":100}`
    expect crew.accountant.put("/policy/losses", allowances).status() == 204
    set_proof_days(crew, 100)
    _ = created(file_through(crew, "2027-02-28"))
    expect crew.accountant.get("/duty-returns/1").body == filed.body
  })
}

// This stands for any change that would work the period out differently, as one to `prepare` would.
test "a filed return reads the same, even if the rows behind it are rewritten" {
  with_crew(crew => {
    sell_weak_and_strong(crew)
    lose_in_transfers(crew)
    filed = created(file_through(crew, "2027-01-31"))

    rewrites: List<Sql> = [
      "alter table duty_entry disable trigger user",
      "alter table loss disable trigger user",
      "update duty_entry set amount = amount + 1",
      "update loss set lost = lost / 2, explanation = 'Rewritten.'",
    ]
    with db.Pool = db.new_pool(), db.Db = test_db.of_scene() {
      for statement in rewrites { db.transaction(tx => tx.execute(db.unchecked(statement))) }
    }

    expect crew.accountant.get("/duty-returns/1").body == filed.body
  })
}

test "a filing that's sent again gets the same return" {
  with_crew(crew => {
    sell_weak_and_strong(crew)
    lose_in_transfers(crew)
    client = crew.accountant.with_header("idempotency-key", "k")
    filed = created(client.post("/duty-returns", `{"last_day":"2027-01-31"}`))
    expect client.post("/duty-returns", `{"last_day":"2027-01-31"}`).body == filed.body
  })
}

test "an unproved export is on exactly one return" {
  with_crew(crew => {
    stock_up(crew)
    set_proof_days(crew, 21)
    id = ship(crew, :export, "E1", [:keg("K1")], "2027-01-10").int_at("id")
    expect file_through(crew, "2027-01-31").json_at("due") == "0.00"
    expect file_through(crew, "2027-02-01").json_at("due") == "50.00"
    expect refusal(send_proof(crew, id, "2027-01-31")) == "period_filed"
    expect file_through(crew, "2027-02-28").json_at("due") == "0.00"
  })
}

test "proof that came in time can be entered until the charge is filed" {
  with_crew(crew => {
    stock_up(crew)
    set_proof_days(crew, 21)
    id = ship(crew, :export, "E1", [:keg("K1")], "2027-01-10").int_at("id")
    _ = created(file_through(crew, "2027-01-31"))
    _ = created(send_proof(crew, id, "2027-01-31"))
    expect file_through(crew, "2027-02-28").json_at("due") == "0.00"
  })
}

test "a period is filed once it's over, and then takes no more records" {
  with_crew(crew => {
    stock_up(crew)
    _ = created(ship(crew, :sale, "S1", [:keg("K1")], "2027-01-10"))
    expect refusal(file_through(crew, "2027-03-01")) == "period_not_over"
    expect refusal(crew.accountant.get("/duty-returns/draft?last_day=9999-12-31"))
      == "day_in_future"
    _ = created(file_through(crew, "2027-01-31"))

    write_off = `{"liters":1,"day":"2027-01-31"}`
    expect refusal(crew.brewer.post("/tanks/1/write-offs", write_off)) == "period_filed"
    expect refusal(file_through(crew, "2027-01-31")) == "period_filed"
    expect refusal(ship(crew, :sale, "S2", [:keg("K2")], "2027-01-31")) == "period_filed"
    expect refusal(return_keg(crew, "K1", 1, "2027-01-31")) == "period_filed"
    expect refusal(put_table(crew, "2027-01-31", two_bands(5))) == "period_filed"
  })
}

test "a return lists its excessive losses, and waits for their explanations" {
  with_crew(crew => {
    stock_up(crew)
    small = `{"day":"2027-02-01","liters":51,"kegs":[{"keg":"K3","liters":50}]}`
    _ = created(crew.brewer.post("/tanks/1/packagings", small))
    large = crew.brewer.post("/tanks/1/packagings", small.replace("51", "60").replace("K3", "K4"))
    expect file_through(crew, "2027-01-31").int_at("excessive_losses.size") == 0
    expect refusal(file_through(crew, "2027-02-01")) == "unexplained_loss"

    explanation = "/losses/{large.int_at("loss.id")}/explanation"
    expect crew.brewer.put(explanation, `{"text":"It foamed."}`).status() == 204
    filed = file_through(crew, "2027-02-01")
    expect filed.int_at("excessive_losses.size") == 1
    expect filed.text_at("excessive_losses.0.explanation") == "It foamed."
    expect refusal(crew.brewer.put(explanation, `{"text":"It leaked."}`)) == "period_filed"
    expect file_through(crew, "2027-02-28").int_at("excessive_losses.size") == 0
  })
}

test "a return gives the total of its period's losses that are within the allowance" {
  with_crew(crew => {
    lose_in_transfers(crew)
    _ = created(transfer(crew, 2, 1, 900, lost: 9, day: "2027-02-01"))

    draft = crew.accountant.get("/duty-returns/draft?last_day=2027-01-31")
    filed = created(file_through(crew, "2027-01-31"))
    for january in [draft, filed, crew.accountant.get("/duty-returns/1")] {
      expect january.json_at("lost_within_allowance") == "58.808"
      expect january.int_at("excessive_losses.size") == 1
      expect january.text_at("excessive_losses.0.stage") == "write_off"
      expect january.json_at("due") == "0.00"
    }

    expect crew.accountant.get("/duty-returns/draft").json_at("lost_within_allowance") == "9.000"
    _ = created(file_through(crew, "2027-02-28"))
    expect crew.accountant.get("/duty-returns/draft").json_at("lost_within_allowance") == "0.000"
  })
}

test "the losses within the allowance can come to more than any tank holds" {
  with_crew(crew => {
    allowances = `{"transfer_allowance":100,"packaging_allowance":3}`
    expect crew.accountant.put("/policy/losses", allowances).status() == 204
    spare = fill_tank(crew, "Spare", 1, 5)
    for name in ["A", "B"] {
      from = fill_tank(crew, name, 1_000_000, 5)
      _ = created(transfer(crew, from, spare, 1_000_000, lost: 999_999, day: "2027-01-31"))
    }

    expect file_through(crew, "2027-01-31").json_at("lost_within_allowance") == "1999998.000"
  })
}

test "a small loss that races a filing is on the return, or is refused" {
  set_time_limit(120s)
  with_crew(crew => {
    stock_up(crew)
    small = `{"day":"2027-01-31","liters":51,"kegs":[{"keg":"K3","liters":50}]}`
    replies = race(
      () => crew.brewer.post("/tanks/1/packagings", small),
      () => file_through(crew, "2027-01-31"),
    )
    (run, filed) = (replies[0], replies[1])
    if run.status() != 201 { expect refusal(run) == "period_filed" }
    expect filed.json_at("lost_within_allowance")
      == if run.status() == 201 { "1.000" } else { "0.000" }
  })
}

test "a sale that races a filing is on the return, or is refused" {
  set_time_limit(120s)
  with_crew(crew => {
    stock_up(crew)
    replies = race(
      () => ship(crew, :sale, "S1", [:keg("K1")], "2027-01-31"),
      () => file_through(crew, "2027-01-31"),
    )
    (sale, filed) = (replies[0], replies[1])
    if sale.status() != 201 { expect refusal(sale) == "period_filed" }
    expect filed.json_at("due") == if sale.status() == 201 { "50.00" } else { "0.00" }
    expect crew.accountant.get("/duty-returns/{filed.int_at("id")}").body == filed.body
  })
}

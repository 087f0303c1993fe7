// A long write conflicts with every sale that's made while it runs. It has to get its turn, and so
// do they.
import json
import keys
import tasks
import server/scenarios { Reply }
import ./testing/requests { CaseLine, KegFill, file_through, fill_tank, send_proof, set_rate }
import ./testing/scenes { Crew, created, test_keys, with_crew }

with scenarios
with Keys, keys.KeyChecks = test_keys()

fn sell_cases(crew: Crew, reference: Str, day: Str, lot_id: Int = 1, lines: Size = 1) -> Reply {
  body = json.object().put("reference", reference).put("customer", "Shop").put("day", day)
  cases = List.filled(lines, CaseLine { lot_id, count: 1 })
  crew.dispatcher.post("/sales", body.put("cases", cases).finish())
}

// Fills lots 1 and 2 with cases whose duty is 1.00 each, and sells one on each day of February.
fn set_up(crew: Crew) {
  _ = set_rate(crew, "2027-01-01", 20)
  path = "/tanks/{fill_tank(crew, "Pale", 2000, 5)}/packagings"
  run = `{"day":"2027-01-02","liters":500,"cases":[{"liters_each":1,"count":500}]}`
  for _ in 0..2 { _ = created(crew.brewer.post(path, run)) }
  for day in 1..=28 {
    _ = created(sell_cases(crew, "F{day}", "2027-02-{day.zero_pad(2)}"))
  }
}

// Sells 20 cases, a second apart, while `write` runs. The database is slow, so that dozens of rows
// take as long as thousands would.
fn while_selling(crew: Crew, write: fn() -> Reply) -> Reply {
  scenarios.set_peer("sql", :slow(50ms))
  (reply, _) = tasks.all(write, () => {
    for sale in 0..20 {
      _ = created(sell_cases(crew, "M{sale}", "2027-03-01"))
      scenarios.wait(1s)
    }
  })

  reply
}

test "a table can be corrected while a dispatcher keeps selling" {
  set_time_limit(120s)
  with_crew(crew => {
    set_up(crew)
    expect while_selling(crew, () => set_rate(crew, "2027-01-01", 40)).status() == 204
    expect crew.accountant.get("/duty-returns/draft").json_at("due") == "96.00"
  })
}

test "a filed table can be corrected while a dispatcher keeps selling" {
  set_time_limit(120s)
  with_crew(crew => {
    set_up(crew)
    _ = created(file_through(crew, "2027-02-28"))
    body = `{"bands":[{"from_abv":0,"price":40,"per":"liter_of_alcohol"}],"correction":"Mistyped"}`
    expect while_selling(crew, () => crew.accountant.put("/rate-tables/2027-01-01", body)).status()
      == 204
    draft = crew.accountant.get("/duty-returns/draft")
    expect draft.json_at("adjusted") == "28.00" and draft.json_at("due") == "68.00"
  })
}

// The writes whose time grows with the rows that they touch.
type LongWrite = new_table | deleted_table | shipment | cancellation | packaging

test "every long write gets its turn while a dispatcher keeps selling" {
  set_time_limit(120s)
  with_crew(crew => {
    set_up(crew)
    _ = set_rate(crew, "2027-02-01", 30)
    mistake = created(sell_cases(crew, "Mistake", "2027-03-01", lot_id: 2, lines: 60)).int_at("id")
    kegs = List.filled_by(30, n => KegFill { keg: "K{n}", liters: 1 })

    write = each(LongWrite.all)
    reply = while_selling(crew, () => match write {
      :new_table => set_rate(crew, "2027-02-02", 40)
      :deleted_table => crew.accountant.delete("/rate-tables/2027-02-01")
      :shipment => sell_cases(crew, "Large", "2027-03-01", lot_id: 2, lines: 30)
      :cancellation => crew.dispatcher.post("/shipments/{mistake}/cancellation", "")
      :packaging => crew.brewer.post(
        "/tanks/1/packagings",
        json.object().put("liters", 30).put("kegs", kegs).finish(),
      )
    })

    expect reply.status() == if write is :shipment | :packaging { 201 } else { 204 }
  })
}

test "a long withdrawal gets its turn while a dispatcher keeps selling" {
  set_time_limit(120s)
  with_crew(crew => {
    set_up(crew)
    body = json.object().put("reference", "E").put("customer", "Bar").put("day", "2027-03-01")
    cases = List.filled(60, CaseLine { lot_id: 2, count: 1 })
    id = created(crew.dispatcher.post("/exports", body.put("cases", cases).finish())).int_at("id")
    _ = created(send_proof(crew, id, "2027-03-01"))
    expect while_selling(crew, () => crew.dispatcher.delete("/shipments/{id}/proof")).status()
      == 204
  })
}

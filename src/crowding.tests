// A long write conflicts with every sale that's made while it runs. It has to get its turn, and so
// do they.
import json
import keys
import tasks
import server/scenarios { Reply }
import ./scenes { CaseLine, Crew, created, fill_tank, set_rate, test_keys, with_crew }

with scenarios
with Keys, keys.KeyChecks = test_keys()

fn sell_cases(crew: Crew, reference: Str, day: Str, lines: Size) -> Reply {
  body = json.object().put("reference", reference).put("customer", "Shop").put("day", day)
  cases = List.filled(lines, CaseLine { lot_id: 1, count: 1 })
  crew.dispatcher.post("/sales", body.put("cases", cases).finish())
}

// Fills lot 1 with cases whose duty is 1.00 each, and sells one on each day of February.
fn set_up(crew: Crew) {
  _ = set_rate(crew, "2027-01-01", 20)
  run = `{"day":"2027-01-02","liters":1000,"cases":[{"liters_each":1,"count":1000}]}`
  _ = created(crew.brewer.post("/tanks/{fill_tank(crew, "Pale", 2000, 5)}/packagings", run))
  for day in 1..=28 {
    _ = created(sell_cases(crew, "F{day}", "2027-02-{day.zero_pad(2)}", 1))
  }
}

// Sells 20 cases, a second apart, while `write` runs. The database is slow, so that dozens of rows
// take as long as thousands would.
fn while_selling(crew: Crew, write: fn() -> Reply) -> Reply {
  scenarios.set_peer("sql", :slow(50ms))
  (reply, _) = tasks.all(write, () => {
    for sale in 0..20 {
      _ = created(sell_cases(crew, "M{sale}", "2027-03-01", 1))
      scenarios.wait(1s)
    }
  })

  reply
}

test "a table can be corrected while a dispatcher keeps selling" {
  set_time_limit(120s)
  with_crew(crew => {
    set_up(crew)
    expect while_selling(crew, () => set_rate(crew, "2027-01-01", 40)).status() == 204
    expect crew.accountant.get("/duty-returns/draft").json_at("due") == "96.00"
  })
}

// A long write conflicts with every sale that's made while it runs. It has to get its turn, and so
// do they.
import keys
import tasks
import server/scenarios { Reply }
import ./testing/requests {
  Item, cancel, delete_table, file_through, fill_tank, long_packaging, one_band, put_table, reason,
  send_proof, ship, two_bands, withdraw_proof,
}
import ./testing/scenes { Crew, created, test_keys, with_crew }

with scenarios
with Keys, keys.KeyChecks = test_keys()

// Fills lots 1 and 2 with cases whose duty is 1.00 each, and sells one on each day of February.
fn set_up(crew: Crew) {
  _ = put_table(crew, "2027-01-01", two_bands(20))
  path = "/tanks/{fill_tank(crew, "Pale", 2000, 5)}/packagings"
  run = `{"day":"2027-01-02","liters":500,"cases":[{"liters_each":1,"count":500}]}`
  for _ in 0..2 { _ = created(crew.brewer.post(path, run)) }
  for day in 1..=28 {
    _ = created(ship(crew, :sale, "F{day}", [:cases(1, 1)], "2027-02-{day.zero_pad(2)}"))
  }
}

// That many lines, each of one case from lot 2.
fn single_cases(count: Size) -> List<Item> { List.filled(count, Item.cases(2, 1)) }

// Sells 20 cases, a second apart, while `write` runs. The database is slow, so that dozens of rows
// take as long as thousands would.
fn while_selling(crew: Crew, write: fn() -> Reply) -> Reply {
  scenarios.set_peer("sql", :slow(50ms))
  (reply, _) = tasks.all(write, () => {
    for sale in 0..20 {
      _ = created(ship(crew, :sale, "M{sale}", [:cases(1, 1)], "2027-03-01"))
      scenarios.wait(1s)
    }
  })

  reply
}

test "a table can be corrected while a dispatcher keeps selling" {
  set_time_limit(120s)
  with_crew(crew => {
    set_up(crew)
    expect while_selling(crew, () => put_table(crew, "2027-01-01", two_bands(40))).status() == 204
    expect crew.accountant.get("/duty-returns/draft").json_at("due") == "96.00"
  })
}

test "a filed table can be corrected while a dispatcher keeps selling" {
  set_time_limit(120s)
  with_crew(crew => {
    set_up(crew)
    _ = created(file_through(crew, "2027-02-28"))
    expect while_selling(crew, () => put_table(crew, "2027-01-01", one_band(40), reason)).status()
      == 204
    draft = crew.accountant.get("/duty-returns/draft")
    expect draft.json_at("adjusted") == "28.00" and draft.json_at("due") == "68.00"
  })
}

// The writes whose time grows with the rows that they touch.
type LongWrite = new_table | deleted_table | shipment | cancellation | packaging

test "every long write gets its turn while a dispatcher keeps selling" {
  set_time_limit(120s)
  with_crew(crew => {
    set_up(crew)
    _ = put_table(crew, "2027-02-01", two_bands(30))
    mistake = created(ship(crew, :sale, "Mistake", single_cases(60), "2027-03-01")).int_at("id")

    write = each(LongWrite.all)
    reply = while_selling(crew, () => match write {
      :new_table => put_table(crew, "2027-02-02", two_bands(40))
      :deleted_table => delete_table(crew, "2027-02-01")
      :shipment => ship(crew, :sale, "Large", single_cases(30), "2027-03-01")
      :cancellation => cancel(crew, mistake)
      :packaging => crew.brewer.post("/tanks/1/packagings", long_packaging())
    })

    expect reply.status() == if write is :shipment | :packaging { 201 } else { 204 }
  })
}

test "a long withdrawal gets its turn while a dispatcher keeps selling" {
  set_time_limit(120s)
  with_crew(crew => {
    set_up(crew)
    id = created(ship(crew, :export, "E", single_cases(60), "2027-03-01")).int_at("id")
    _ = created(send_proof(crew, id, "2027-03-01"))
    expect while_selling(crew, () => withdraw_proof(crew, id)).status() == 204
  })
}

import keys
import server/scenarios { Reply }
import ./testing/books { stock_up }
import ./testing/requests { file_through, fill_tank, return_keg, send_proof, ship }
import ./testing/scenes { Crew, created, refusal, test_keys, with_crew }

with scenarios
with Keys, keys.KeyChecks = test_keys()

// Each of these can be recorded after `set_up`. A null in a body stands for its day.
table Record     | path: Str             | body: Str {
  brew           | "/tanks/3/brews"      | `{"batch":"Mild","liters":1,"day":null}`
  strength_test  | "/tanks/1/tests"      | `{"abv":5,"day":null}`
  transfer       | "/tanks/1/transfers"  | `{"to_tank_id":2,"liters":1,"day":null}`
  packaging      | "/tanks/1/packagings" | `{"liters":1,"kegs":[{"keg":"K9","liters":1}],"day":null}`
  tank_write_off | "/tanks/1/write-offs" | `{"liters":1,"day":null}`
  lot_write_off  | "/lots/3/write-offs"  | `{"liters":10,"day":null}`
  sale           | "/sales"              | `{"reference":"S","customer":"Pub","kegs":["K2"],"day":null}`
  export         | "/exports"            | `{"reference":"E","customer":"Pub","cases":[{"lot_id":3,"count":1}],"day":null}`
  keg_return     | "/keg-returns"        | `{"keg":"K1","liters":0,"day":null}`
}

// Leaves beer in tanks 1 and 2, none in tank 3, and K1 out as shipment 1, an export.
fn set_up(crew: Crew) {
  stock_up(crew)
  _ = fill_tank(crew, "Stout", 100, 8)
  _ = created(crew.brewer.post("/tanks", `{"name":"Spare"}`))
  _ = created(ship(crew, :export, "E1", [:keg("K1")], "2027-01-10"))
}

fn Record.send(self, crew: Crew, day: Str) -> Reply {
  client = if self is :sale | :export | :keg_return { crew.dispatcher } else { crew.brewer }
  client.post(@path, @body.replace("null", "\"{day}\""))
}

test "every record is dated from the first unfiled day through today" {
  with_crew(crew => {
    set_up(crew)
    _ = created(file_through(crew, "2027-01-31"))
    day = each("2027-02-01", "2027-03-01")
    for record in Record.all {
      expect refusal(record.send(crew, "2027-01-31")) == "period_filed"
      expect refusal(record.send(crew, "2027-03-02")) == "day_in_future"
      _ = created(record.send(crew, day))
    }
  })
}

test "proof can't be dated in the future, even before its deadline" {
  with_crew(crew => {
    set_up(crew)
    expect refusal(send_proof(crew, 1, "2027-03-02")) == "day_in_future"
    _ = created(send_proof(crew, 1, "2027-03-01"))
  })
}

test "no work on a tank is dated before its last" {
  with_crew(crew => {
    set_up(crew)
    _ = created(Record.strength_test.send(crew, "2027-02-10"))
    for record in [Record.strength_test, :transfer, :packaging, :tank_write_off] {
      expect refusal(record.send(crew, "2027-02-09")) == "out_of_order"
      _ = created(record.send(crew, "2027-02-10"))
    }
  })
}

test "a transfer isn't dated before the receiving tank's last work" {
  with_crew(crew => {
    set_up(crew)
    dumped = each("1", "100")  // The tank may be left with beer or without.
    write_off = "\{\"liters\":{dumped},\"day\":\"2027-02-10\"}"
    _ = created(crew.brewer.post("/tanks/2/write-offs", write_off))
    expect refusal(Record.transfer.send(crew, "2027-02-09")) == "out_of_order"
    _ = created(Record.transfer.send(crew, "2027-02-10"))
  })
}

test "a brew isn't dated before its tank was emptied" {
  with_crew(crew => {
    set_up(crew)
    _ = created(Record.brew.send(crew, "2027-02-01"))
    _ = created(crew.brewer.post("/tanks/3/write-offs", `{"liters":1,"day":"2027-02-10"}`))
    early = `{"batch":"Bitter","liters":1,"day":"2027-02-09"}`
    expect refusal(crew.brewer.post("/tanks/3/brews", early)) == "out_of_order"
  })
}

test "a keg isn't refilled before it came back, or before its last beer was written off" {
  with_crew(crew => {
    set_up(crew)
    _ = created(return_keg(crew, "K1", 0, "2027-02-10"))
    _ = created(crew.brewer.post("/lots/2/write-offs", `{"liters":50,"day":"2027-02-10"}`))
    for keg in ["K1", "K2"] {
      early = `{"liters":1,"kegs":[{"keg":"K?","liters":1}],"day":"2027-02-09"}`.replace("K?", keg)
      path = "/tanks/{fill_tank(crew, "For {keg}", 1, 5)}/packagings"
      expect refusal(crew.brewer.post(path, early)) == "out_of_order"
      _ = created(crew.brewer.post(path, early.replace("02-09", "02-10")))
    }
  })
}

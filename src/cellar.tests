import keys
import tasks
import server/scenarios
import ./testing/books { with_packaged_beer }
import ./testing/requests { add_tank, brew_into, fill_tank }
import ./testing/scenes { Crew, created, refusal, test_keys, with_crew }

with scenarios
with Keys, keys.KeyChecks = test_keys()

test "a brew fills an empty tank, and a test sets its strength" {
  with_crew(crew => {
    id = crew.brewer.post("/tanks", `{"name":"FV1"}`).int_at("id")
    expect refusal(crew.brewer.post("/tanks", `{"name":"FV1"}`)) == "name_taken"
    expect refusal(crew.brewer.post("/tanks/{id}/tests", `{"abv":5}`)) == "tank_empty"
    expect crew.brewer.post("/tanks/{id}/brews", `{"batch":"A","liters":900.5}`).status() == 201
    expect refusal(crew.brewer.post("/tanks/{id}/brews", `{"batch":"B","liters":1}`))
      == "tank_in_use"
    expect crew.brewer.post("/tanks/{id}/tests", `{"abv":4.25}`).status() == 201

    tank = crew.accountant.get("/tanks").json_at("items.0")
    expect tank == `{"id":1,"name":"FV1","batch_id":1,"liters":900.500,"abv":4.25}`
    log = crew.accountant.get("/tanks/{id}/log")
    expect log.int_at("items.size") == 2 and log.text_at("items.1.work") == "strength_test"
  })
}

test "a batch's name is taken only if it's spelled exactly the same" {
  with_packaged_beer(crew => {
    fv2 = add_tank(crew, "FV2")
    expect refusal(brew_into(crew, fv2, "Pale", 100, 5, "2026-01-03")) == "name_taken"
    expect crew.brewer.get("/tanks/{fv2}").body == `{"id":2,"name":"FV2","liters":0.000}`
    _ = created(brew_into(crew, fv2, "pale", 100, 5, "2026-01-03"))
  })
}

test "a strength has to be a percentage with at most two places" {
  with_crew(crew => {
    id = fill_tank(crew, "FV1", 100, 5)
    for abv in ["-1", "100.01", "4.125", "null"] {
      expect crew.brewer.post("/tanks/{id}/tests", "\{\"abv\":{abv}}").status() == 400
    }
  })
}

test "work can't be dated in the future, or before the tank's last work" {
  with_crew(crew => {
    tests = "/tanks/{fill_tank(crew, "FV1", 100, 5)}/tests"
    expect refusal(crew.brewer.post(tests, `{"abv":5,"day":"2027-03-02"}`)) == "day_in_future"
    expect crew.brewer.post(tests, `{"abv":5,"day":"2027-02-02"}`).status() == 201
    expect refusal(crew.brewer.post(tests, `{"abv":5,"day":"2027-02-01"}`)) == "out_of_order"
  })
}

test "today is the day in the brewery's time zone" {
  with_crew(settings: ["TIME_ZONE=Pacific/Honolulu"], crew => {
    id = fill_tank(crew, "FV1", 100, 5)
    expect crew.brewer.post("/tanks/{id}/tests", `{"abv":5}`).status() == 201
    expect crew.brewer.get("/tanks/{id}/log").text_at("items.1.day") == "2027-02-28"
  })
}

test "mixing two batches makes a blend that traces to every brew in it" {
  with_crew(crew => {
    pale = fill_tank(crew, "Pale", 300, 4)
    stout = fill_tank(crew, "Stout", 500, 8)
    sour = fill_tank(crew, "Sour", 100, 3)

    blend = created(requests.transfer(crew, stout, pale, 102, lost: 2))
    expect blend.json_at("from.liters") == "398.000"
    expect blend.json_at("to") == `{"id":1,"name":"Pale","batch_id":4,"liters":400.000,"abv":5.00}`

    // What was lost on the way is no part of it.
    expect crew.accountant.get("/batches/4").json_at("parts")
      == `[{"batch_id":1,"liters":300.000},{"batch_id":2,"liters":100.000}]`

    batch_id = requests.transfer(crew, pale, sour, 50).int_at("to.batch_id")
    batch = crew.accountant.get("/batches/{batch_id}")
    expect batch.json_at("parts")
      == `[{"batch_id":3,"liters":100.000},{"batch_id":4,"liters":50.000}]`
    expect batch.int_at("brews.size") == 3 and batch.text_at("brews.1.name") == "Stout"
  })
}

test "a batch that's split and joined again is the same batch" {
  with_crew(crew => {
    full = fill_tank(crew, "FV1", 100, 5)
    spare = crew.brewer.post("/tanks", `{"name":"BT1"}`).int_at("id")
    expect requests.transfer(crew, full, spare, 40).int_at("to.batch_id") == 1
    expect requests.transfer(crew, full, spare, 60).int_at("to.batch_id") == 1
    expect refusal(requests.transfer(crew, full, spare, 1)) == "tank_empty"
    expect requests.transfer(crew, spare, spare, 1).status() == 400
    expect requests.transfer(crew, spare, full, 1, lost: 1).status() == 400
    expect requests.transfer(crew, spare, 99, 1).status() == 404
  })
}

// The last work in a tank's log: its kind, liters, strength and batch.
fn last_work(crew: Crew, tank: Int) -> Text {
  log = crew.brewer.get("/tanks/{tank}/log")
  item = "items.{log.int_at("items.size") - 1}"
  figures = ["liters", "abv", "batch_id"].map(name => log.json_at("{item}.{name}"))
  "{log.text_at("{item}.work")} {figures.join(" ")}"
}

test "a transfer can fill a tank to a million liters and no more, and is in both tanks' logs" {
  with_packaged_beer(crew => {
    fv2 = add_tank(crew, "FV2")
    _ = created(brew_into(crew, fv2, "Stout", 999_900, 8, "2026-01-03"))
    before = crew.brewer.get("/tanks").body
    too_much = requests.transfer(crew, 1, fv2, 102.001, lost: 2, day: "2026-01-04")
    expect refusal(too_much) == "tank_full"
    expect crew.brewer.get("/tanks").body == before

    _ = created(requests.transfer(crew, 1, fv2, 102, lost: 2, day: "2026-01-04"))
    after = crew.brewer.get("/tanks")
    expect after.json_at("items.0.liters") == "688.000"
    expect after.json_at("items.1.liters") == "1000000.000"

    blend = after.int_at("items.1.batch_id")
    expect crew.brewer.get("/batches/{blend}").int_at("parts.size") == 2
    expect last_work(crew, 1) == "transfer_out 102.000 5.00 1"
    expect last_work(crew, fv2) == "transfer_in 100.000 5.00 {blend}"
  })
}

test "a transfer's loss is excessive only above the allowance" {
  with_crew(crew => {
    (from, to) = (fill_tank(crew, "FV1", 500, 5), fill_tank(crew, "FV2", 1, 5))
    expect requests.transfer(crew, from, to, 100, lost: 2).json_at("loss.is_excessive") == "false"
    expect requests.transfer(crew, from, to, 100, lost: 2.001).json_at("loss.is_excessive")
      == "true"
    expect crew.brewer.get("/losses?is_excessive=true").int_at("items.size") == 1
  })
}

test "two transfers at once can't take the same beer" {
  with_crew(crew => {
    from = fill_tank(crew, "FV1", 100, 5)
    targets = [fill_tank(crew, "FV2", 1, 5), fill_tank(crew, "FV3", 1, 5)]
    statuses = tasks.map_index(2, i => requests.transfer(crew, from, targets[i], 60).status())
    expect statuses.sorted() == [201, 409]
    expect crew.brewer.get("/tanks/{from}").json_at("liters") == "40.000"
  })
}

import keys
import server/scenarios
import ./scenes { fill_tank, refusal, test_keys, with_crew }

with scenarios
with Keys, keys.KeyChecks = test_keys()

test "a brew fills an empty tank, and a test sets its strength" {
  with_crew(crew => {
    id = crew.brewer.post("/tanks", `{"name":"FV1"}`).int_at("id")
    expect refusal(crew.brewer.post("/tanks", `{"name":"FV1"}`)) == "name_taken"
    expect refusal(crew.brewer.post("/tanks/{id}/tests", `{"abv":5}`)) == "tank_empty"
    expect crew.brewer.post("/tanks/{id}/brews", `{"batch":"A","liters":900.5}`).status() == 201
    expect refusal(crew.brewer.post("/tanks/{id}/brews", `{"batch":"B","liters":1}`))
      == "tank_in_use"
    expect crew.brewer.post("/tanks/{id}/tests", `{"abv":4.25}`).status() == 201

    tank = crew.accountant.get("/tanks").json_at("items.0")
    expect tank == `{"id":1,"name":"FV1","batch_id":1,"liters":900.500,"abv":4.25}`
    log = crew.accountant.get("/tanks/{id}/log")
    expect log.int_at("items.size") == 2 and log.text_at("items.1.work") == "strength_test"
  })
}

test "a strength has to be a percentage with at most two places" {
  with_crew(crew => {
    id = fill_tank(crew, "FV1", 100, 5)
    for abv in ["-1", "100.01", "4.125", "null"] {
      expect crew.brewer.post("/tanks/{id}/tests", "\{\"abv\":{abv}}").status() == 400
    }
  })
}

test "work can't be dated in the future, or before the tank's last work" {
  with_crew(crew => {
    tests = "/tanks/{fill_tank(crew, "FV1", 100, 5)}/tests"
    expect refusal(crew.brewer.post(tests, `{"abv":5,"day":"2027-03-02"}`)) == "day_in_future"
    expect crew.brewer.post(tests, `{"abv":5,"day":"2027-02-02"}`).status() == 201
    expect refusal(crew.brewer.post(tests, `{"abv":5,"day":"2027-02-01"}`)) == "out_of_order"
  })
}

test "today is the day in the brewery's time zone" {
  with_crew(settings: ["TIME_ZONE=Pacific/Honolulu"], crew => {
    id = fill_tank(crew, "FV1", 100, 5)
    expect crew.brewer.post("/tanks/{id}/tests", `{"abv":5}`).status() == 201
    expect crew.brewer.get("/tanks/{id}/log").text_at("items.1.day") == "2027-02-28"
  })
}

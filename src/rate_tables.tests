import keys
import server/scenarios
import ./scenes { set_rate, test_keys, with_crew }

with scenarios
with Keys, keys.KeyChecks = test_keys()

test "a table is in force from its first day until the next one's" {
  with_crew(crew => {
    expect set_rate(crew, "2027-04-01", 30).status() == 204
    expect set_rate(crew, "2027-01-01", 200).status() == 204
    expect set_rate(crew, "2027-01-01", 20).status() == 204

    expect crew.brewer.get("/rate-tables").int_at("items.size") == 2
    expect crew.brewer.get("/rate-tables/2026-12-31").status() == 404
    expect crew.brewer.get("/rate-tables/2027-03-31").json_at("bands.1.price") == "20.000000"
    expect crew.brewer.get("/rate-tables/2027-04-01").json_at("bands.1.price") == "30.000000"
  })
}

test "a table with no bands is refused" {
  with_crew(crew => {
    expect crew.accountant.put("/rate-tables/2027-01-01", `{"bands":[]}`).status() == 400
  })
}

import keys
import server/scenarios
import ./scenes {
  created, file_through, refusal, return_keg, set_rate, ship_keg, stock_up, test_keys, with_crew,
}

with scenarios
with Keys, keys.KeyChecks = test_keys()

test "a table is in force from its first day until the next one's" {
  with_crew(crew => {
    expect set_rate(crew, "2027-04-01", 30).status() == 204
    expect set_rate(crew, "2027-01-01", 200).status() == 204
    expect set_rate(crew, "2027-01-01", 20).status() == 204

    expect crew.brewer.get("/rate-tables").int_at("items.size") == 2
    expect crew.brewer.get("/rate-tables/2026-12-31").status() == 404
    expect crew.brewer.get("/rate-tables/2027-03-31").json_at("bands.1.price") == "20.000000"
    expect crew.brewer.get("/rate-tables/2027-04-01").json_at("bands.1.price") == "30.000000"
  })
}

test "a table with no bands is refused" {
  with_crew(crew => {
    expect crew.accountant.put("/rate-tables/2027-01-01", `{"bands":[]}`).status() == 400
  })
}

test "a corrected table reprices the open period, but not the credit for a filed sale" {
  with_crew(crew => {
    stock_up(crew)
    _ = created(ship_keg(crew, "/sales", "K1", "2027-01-31"))
    _ = created(file_through(crew, "2027-01-31"))
    _ = created(ship_keg(crew, "/sales", "K2", "2027-02-01"))
    for keg in ["K1", "K2"] { _ = created(return_keg(crew, keg, 10, "2027-02-02")) }

    expect set_rate(crew, "2027-02-01", 40).status() == 204
    draft = crew.accountant.get("/duty-returns/draft")
    expect draft.json_at("charged") == "100.00" and draft.json_at("credited") == "30.00"

    expect crew.accountant.delete("/rate-tables/2027-02-01").status() == 204
    expect crew.accountant.get("/duty-returns/draft").json_at("due") == "30.00"
    expect crew.accountant.delete("/rate-tables/2027-02-01").status() == 404
    expect refusal(crew.accountant.delete("/rate-tables/2027-01-01")) == "period_filed"
  })
}

test "a removal can't be left with no table" {
  with_crew(crew => {
    stock_up(crew)
    _ = created(ship_keg(crew, "/sales", "K1", "2027-01-31"))
    expect refusal(crew.accountant.delete("/rate-tables/2027-01-01")) == "no_rate_table"
  })
}

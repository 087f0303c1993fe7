import keys
import tasks
import server/scenarios
import ./rules/units { Percent }
import ./testing/books { stock_up }
import ./testing/requests {
  ShipmentKind, file_through, fill_tank, put_table, return_keg, ship, two_bands,
}
import ./testing/scenes { Crew, created, race, refusal, test_keys, with_crew }

with scenarios
with Keys, keys.KeyChecks = test_keys()

test "a table is in force from its first day until the next one's" {
  with_crew(crew => {
    expect put_table(crew, "2027-04-01", two_bands(30)).status() == 204
    expect put_table(crew, "2027-01-01", two_bands(200)).status() == 204
    expect put_table(crew, "2027-01-01", two_bands(20)).status() == 204

    expect crew.brewer.get("/rate-tables").int_at("items.size") == 2
    expect crew.brewer.get("/rate-tables/2026-12-31").status() == 404
    expect crew.brewer.get("/rate-tables/2027-03-31").json_at("bands.1.price") == "20.000000"
    expect crew.brewer.get("/rate-tables/2027-04-01").json_at("bands.1.price") == "30.000000"
  })
}

test "a table with no bands is refused" {
  with_crew(crew => {
    expect crew.accountant.put("/rate-tables/2027-01-01", `{"bands":[]}`).status() == 400
  })
}

test "a corrected table reprices the open period, but not the credit for a filed sale" {
  with_crew(crew => {
    stock_up(crew)
    _ = created(ship(crew, :sale, "S1", [:keg("K1")], "2027-01-31"))
    _ = created(file_through(crew, "2027-01-31"))
    _ = created(ship(crew, :sale, "S2", [:keg("K2")], "2027-02-01"))
    for keg in ["K1", "K2"] { _ = created(return_keg(crew, keg, 10, "2027-02-02")) }

    expect put_table(crew, "2027-02-01", two_bands(40)).status() == 204
    draft = crew.accountant.get("/duty-returns/draft")
    expect draft.json_at("charged") == "100.00" and draft.json_at("credited") == "30.00"

    expect crew.accountant.delete("/rate-tables/2027-02-01").status() == 204
    expect crew.accountant.get("/duty-returns/draft").json_at("due") == "30.00"
    expect crew.accountant.delete("/rate-tables/2027-02-01").status() == 404
    expect refusal(crew.accountant.delete("/rate-tables/2027-01-01")) == "period_filed"
  })
}

test "a removal can't be left with no table" {
  with_crew(crew => {
    stock_up(crew)
    _ = created(ship(crew, :sale, "S1", [:keg("K1")], "2027-01-31"))
    expect refusal(crew.accountant.delete("/rate-tables/2027-01-01")) == "no_rate_table"
  })
}

// What each removal is charged, in the order that they were entered.
fn charges(crew: Crew) -> List<Text> {
  listed = crew.accountant.get("/removals")
  List.filled_by(listed.int_at("items.size"), at => listed.json_at("items.{at}.charge.amount"))
}

test "a corrected table gives each removal the band for its own strength" {
  with_crew(crew => {
    _ = put_table(crew, "2027-01-01", two_bands(20))
    strengths: List<Percent> = [3.49, 3.5, 8.49, 8.5]
    for abv in strengths {
      keg = "K{abv}"
      run = `{"liters":10,"kegs":[{"keg":"K","liters":10}]}`.replace("K", keg)
      _ = created(crew.brewer.post("/tanks/{fill_tank(crew, keg, 10, abv)}/packagings", run))
      _ = created(ship(crew, :sale, keg, [:keg(keg)], "2027-03-01"))
    }

    bands: List<Band> = [
      Band { from_abv: 0, price: 1, per: :liter_of_beer },
      Band { from_abv: 3.5, price: 2, per: :liter_of_beer },
      Band { from_abv: 8.5, price: 100, per: :liter_of_alcohol },
    ]
    expect put_table(crew, "2027-01-01", bands).status() == 204
    expect charges(crew) == ["10.00", "20.00", "20.00", "85.00"]
  })
}

test "a corrected table covers its own days, and not a later table's" {
  with_crew(crew => {
    stock_up(crew)
    _ = put_table(crew, "2027-02-01", two_bands(30))
    kind = each(ShipmentKind.all)
    _ = created(ship(crew, kind, "S1", [:keg("K1")], "2027-01-31"))
    _ = created(ship(crew, kind, "S2", [:keg("K2")], "2027-02-01"))
    expect charges(crew) == ["50.00", "75.00"]

    expect put_table(crew, "2027-01-01", two_bands(10)).status() == 204
    expect charges(crew) == ["25.00", "75.00"]
    expect put_table(crew, "2027-01-31", two_bands(40)).status() == 204
    expect charges(crew) == ["100.00", "75.00"]
    expect crew.accountant.delete("/rate-tables/2027-01-31").status() == 204
    expect charges(crew) == ["25.00", "75.00"]
  })
}

test "a sale that races a corrected table ends up at the corrected rate" {
  set_time_limit(120s)
  with_crew(crew => {
    stock_up(crew)
    replies = race(
      () => ship(crew, :sale, "S1", [:keg("K1")], "2027-01-31"),
      () => put_table(crew, "2027-01-01", two_bands(40)),
    )
    expect replies.map(reply => reply.status()) == [201, 204]
    expect charges(crew) == ["100.00"]
  })
}

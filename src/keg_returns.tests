import keys
import tasks
import server/scenarios
import ./testing/books { stock_up }
import ./testing/requests { put_table, return_keg, send_proof, ship, two_bands }
import ./testing/scenes { created, refusal, test_keys, with_crew }

with scenarios
with Keys, keys.KeyChecks = test_keys()

test "a credit is at the rate paid, and the beer is charged anew when it leaves again" {
  with_crew(crew => {
    stock_up(crew)
    _ = put_table(crew, "2027-02-01", two_bands(30))
    _ = created(ship(crew, :sale, "S1", [:keg("K1")], "2027-01-10"))
    expect return_keg(crew, "K1", 20, "2027-02-10").json_at("credit.amount") == "20.00"

    expect refusal(ship(crew, :sale, "S2", [:keg("K1")], "2027-02-09")) == "out_of_order"
    again = ship(crew, :sale, "S3", [:keg("K1")], "2027-02-10")
    expect again.json_at("removals.0.liters") == "20.000"
    expect again.json_at("removals.0.charge.amount") == "30.00"

    expect refusal(return_keg(crew, "K1", 21, "2027-02-11")) == "more_than_shipped"
    expect return_keg(crew, "K1", 20, "2027-02-11").json_at("credit.amount") == "30.00"
  })
}

test "an exempt export earns no credit, and is taxed if it's then sold" {
  with_crew(crew => {
    stock_up(crew)
    id = ship(crew, :export, "E1", [:keg("K1")], "2027-01-10").int_at("id")
    _ = created(send_proof(crew, id, "2027-01-11"))
    expect not created(return_keg(crew, "K1", 50, "2027-01-12")).contains("credit")
    expect ship(crew, :sale, "S1", [:keg("K1")], "2027-01-13").json_at("removals.0.charge.amount")
      == "50.00"
  })
}

test "a keg has to be out to come back, and back to be filled" {
  with_crew(crew => {
    stock_up(crew)
    expect refusal(return_keg(crew, "K1", 0, "2027-01-10")) == "keg_not_out"
    _ = created(ship(crew, :sale, "S1", [:keg("K1")], "2027-01-10"))

    refill = `{"liters":30,"kegs":[{"keg":"K1","liters":30}]}`
    expect refusal(crew.brewer.post("/tanks/1/packagings", refill)) == "keg_in_use"
    expect not created(return_keg(crew, "K1", 0, "2027-01-20")).contains("credit")
    expect crew.brewer.post("/tanks/1/packagings", refill).status() == 201
    expect refusal(return_keg(crew, "K1", 30, "2027-03-01")) == "keg_not_out"
  })
}

test "when several dispatchers return one keg at once, it's credited once" {
  with_crew(crew => {
    stock_up(crew)
    _ = created(ship(crew, :sale, "S1", [:keg("K1")], "2027-01-10"))
    statuses = tasks.map_index(3, _ => return_keg(crew, "K1", 10, "2027-01-20").status())
    expect statuses.sorted() == [201, 409, 409]
    expect crew.brewer.get("/lots?keg=K1").json_at("items.0.on_site") == "10.000"
  })
}

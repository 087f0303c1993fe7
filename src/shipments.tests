import keys
import tasks
import server/scenarios
import server/test_db
import ./testing/books { package_cases, stock_up, ten_cases, with_packaged_beer }
import ./testing/reports { draft }
import ./testing/requests {
  Item, ShipmentKind, cancel, file_through, fill_tank, put_table, return_keg, send_proof,
  set_proof_days, ship, two_bands,
}
import ./testing/scenes { Crew, created, refusal, test_keys, with_crew }

with scenarios
with Keys, keys.KeyChecks = test_keys()

const six_cases: Str = `{"reference":"D9","customer":"Shop","cases":[{"lot_id":3,"count":6}]}`

test "a sale is taxed at its day's rate, and traces to its batch" {
  with_crew(crew => {
    stock_up(crew)
    _ = put_table(crew, "2027-02-01", two_bands(30))
    expect ship(crew, :sale, "S1", [:keg("K1")], "2027-01-31").json_at("removals.0.charge.amount")
      == "50.00"

    id = ship(crew, :sale, "S2", [:keg("K2")], "2027-02-01").int_at("removals.0.id")
    removal = crew.accountant.get("/removals/{id}")
    expect removal.text_at("status") == "taxable" and removal.json_at("charge.amount") == "75.00"
    expect removal.text_at("keg") == "K2" and removal.text_at("batch.brews.0.name") == "Pale"
  })
}

test "a blend at a band's edge is taxed by its strength to the nearest hundredth" {
  with_crew(crew => {
    _ = put_table(crew, "2027-01-01", two_bands(20))
    (added, duty) = each(("49.999", "0.00"), ("50", "12.10"))
    (weak, strong) = (fill_tank(crew, "Weak", 50, 1.2), fill_tank(crew, "Strong", 50, 1.21))
    transfer = "\{\"to_tank_id\":{weak},\"liters\":{added}}"
    _ = created(crew.brewer.post("/tanks/{strong}/transfers", transfer))
    one_keg = `{"liters":50,"kegs":[{"keg":"K1","liters":50}]}`
    _ = created(crew.brewer.post("/tanks/{weak}/packagings", one_keg))
    expect ship(crew, :sale, "S1", [:keg("K1")], "2027-03-01").json_at("removals.0.charge.amount")
      == duty
  })
}

test "a blend at a band's edge is still in that band after a transfer" {
  with_crew(crew => {
    _ = put_table(crew, "2027-01-01", two_bands(20))
    (weak, strong) = (fill_tank(crew, "Weak", 500, 1.16), fill_tank(crew, "Strong", 500, 1.25))
    bright = crew.brewer.post("/tanks", `{"name":"Bright"}`).int_at("id")
    blend = "\{\"to_tank_id\":{weak},\"liters\":500}"
    expect crew.brewer.post("/tanks/{strong}/transfers", blend).json_at("to.abv") == "1.21"

    part = "\{\"to_tank_id\":{bright},\"liters\":333.333}"
    _ = created(crew.brewer.post("/tanks/{weak}/transfers", part))
    one_keg = `{"liters":50,"kegs":[{"keg":"K1","liters":50}]}`
    _ = created(crew.brewer.post("/tanks/{each(weak, bright)}/packagings", one_keg))
    expect ship(crew, :sale, "S1", [:keg("K1")], "2027-03-01").json_at("removals.0.charge.amount")
      == "12.10"
  })
}

test "nothing leaves without a rate, or before it's packaged" {
  with_crew(crew => {
    expect refusal(ship(crew, :sale, "S1", [:keg("K1")], "2027-01-05")) == "no_rate_table"
    stock_up(crew)
    expect refusal(ship(crew, :sale, "S2", [:keg("K1")], "2027-01-01")) == "out_of_order"
    expect ship(crew, :sale, "S3", [:keg("K9")], "2027-01-05").status() == 404
  })
}

test "cases are sold by count, and a delivery note only once" {
  with_crew(crew => {
    stock_up(crew)
    expect crew.dispatcher.post("/sales", six_cases).json_at("removals.0.charge.amount") == "60.00"
    expect refusal(crew.dispatcher.post("/sales", six_cases)) == "reference_taken"

    another = six_cases.replace("D9", "D10")
    expect refusal(crew.dispatcher.post("/sales", another)) == "not_in_stock"
    expect refusal(crew.dispatcher.post("/sales", another.replace(":3", ":1"))) == "not_cases"
  })
}

test "a delivery note isn't charged again for its capitals or the spaces around it" {
  with_crew(crew => {
    package_cases(crew)
    _ = created(ship(crew, :sale, "D1", ten_cases))
    for reference in ["d1", "D1 ", "\tD1\n", "D1\u{a0}"] {
      for kind in ShipmentKind.all {
        expect refusal(ship(crew, kind, reference, ten_cases)) == "reference_taken"
      }
    }

    expect crew.dispatcher.get("/lots").json_at("items.0.on_site") == "540.000"
    expect crew.accountant.get("/duty-returns/draft").json_at("charged") == "60.00"
    for reference in ["D 1", "D01"] { _ = created(ship(crew, :sale, reference, ten_cases)) }
  })
}

test "a delivery note is found by any spelling, and is shown as it was typed" {
  with_crew(crew => {
    package_cases(crew)
    for reference in ["D1", "D 1", "D01"] { _ = created(ship(crew, :sale, reference, ten_cases)) }
    found = crew.dispatcher.get("/shipments?reference=%20d1")
    expect found.int_at("items.size") == 1 and found.text_at("items.0.reference") == "D1"

    expect cancel(crew, 1).status() == 204
    expect created(ship(crew, :sale, "d1 ", ten_cases)).text_at("reference") == "d1 "
    both = crew.dispatcher.get("/shipments?reference=D1")
    expect both.int_at("items.size") == 2 and both.int_at("items.0.canceled_by") == 3
    expect both.text_at("items.0.reference") == "D1" and both.text_at("items.1.reference") == "d1 "
  })
}

test "a keg's name is matched exactly" {
  with_crew(crew => {
    stock_up(crew)
    for keg in ["k1", "K1 "] {
      expect ship(crew, :sale, keg, [:keg(keg)], "2027-01-05").status() == 404
    }
  })
}

test "a shipment with one bad line saves nothing" {
  with_crew(crew => {
    stock_up(crew)
    expect refusal(ship(crew, :sale, "D1", [:keg("K1"), :keg("K1")])) == "not_in_stock"
    expect crew.dispatcher.get("/shipments").int_at("items.size") == 0
    expect crew.dispatcher.get("/lots?keg=K1").json_at("items.0.on_site") == "50.000"
  })
}

test "a sale needs something in it, and at most 1,000 kegs that have all been filled" {
  with_packaged_beer(crew => {
    expect ship(crew, :sale, "S1", [], "2026-01-05").status() == 400
    too_many = List.filled_by(1001, at => Item.keg("K{at + 1}"))
    expect ship(crew, :sale, "S1", too_many, "2026-01-05").status() == 400

    sale = ship(crew, :sale, "S1", [:keg("K1"), :keg("K9")], "2026-01-05")
    for reply in [sale, return_keg(crew, "K9", 0, "2026-01-05")] {
      expect reply.status() == 404 and reply.text_at("code") == "unknown_keg"
    }

    expect crew.dispatcher.get("/shipments").json_at("items") == "[]"
    expect crew.dispatcher.get("/lots?keg=K1").json_at("items.0.on_site") == "50.000"
    expect draft(crew).json_at("due") == "0.00"
  })
}

test "when several sales of one keg arrive at once, only one is taxed" {
  with_crew(crew => {
    stock_up(crew)
    statuses =
      tasks.map_index(3, i => ship(crew, :sale, "S{i}", [:keg("K1")], "2027-01-1{i}").status())
    expect statuses.sorted() == [201, 409, 409]
  })
}

test "a retry isn't taxed twice, even if a reply is lost" {
  set_time_limit(120s)
  with_crew(crew => {
    stock_up(crew)
    client = crew.dispatcher.with_header("idempotency-key", "k")
    _ = simulate(only: [:lost_reply], () => client.post("/sales", six_cases))
    expect client.post("/sales", six_cases).status() == 201
    expect test_db.rows("select amount from duty_entry") == [["60.00"]]
  })
}

fn count_with(crew: Crew, status: Str) -> Int {
  crew.accountant.get("/removals?status={status}").int_at("items.size")
}

test "proof is taken through the deadline, and makes an export exempt" {
  with_crew(crew => {
    stock_up(crew)
    set_proof_days(crew, 10)
    id = ship(crew, :export, "E1", [:keg("K1")], "2027-01-10").int_at("id")
    set_proof_days(crew, 100)

    expect refusal(send_proof(crew, id, "2027-01-09")) == "out_of_order"
    expect refusal(send_proof(crew, id, "2027-01-21")) == "proof_too_late"
    expect send_proof(crew, id, "2027-01-20").text_at("removals.0.status") == "exempt"
    expect refusal(send_proof(crew, id, "2027-01-20")) == "already_proved"
    expect count_with(crew, "exempt") == 1 and count_with(crew, "taxable") == 0

    sale = ship(crew, :sale, "S1", [:keg("K2")], "2027-01-10").int_at("id")
    expect refusal(send_proof(crew, sale, "2027-01-11")) == "not_an_export"
    expect send_proof(crew, 99, "2027-01-11").status() == 404
  })
}

test "an export turns taxable when its deadline passes, with nobody's help" {
  with_crew(crew => {
    stock_up(crew)
    set_proof_days(crew, 1)
    export = ship(crew, :export, "E1", [:keg("K1")], "2027-02-28")
    expect export.text_at("removals.0.status") == "awaiting_proof"
    expect count_with(crew, "awaiting_proof") == 1 and count_with(crew, "taxable") == 0

    scenarios.move_clock(24h)
    expect crew.accountant.get("/removals/1").text_at("status") == "taxable"
    expect count_with(crew, "awaiting_proof") == 0 and count_with(crew, "taxable") == 1
  })
}

test "a canceled shipment owes nothing, and can be entered again" {
  with_crew(crew => {
    stock_up(crew)
    id = ship(crew, each(ShipmentKind.all), "D1", [:keg("K1")], "2027-01-20").int_at("id")
    expect cancel(crew, id).status() == 204
    expect refusal(cancel(crew, id)) == "shipment_canceled"
    expect refusal(send_proof(crew, id, "2027-01-20")) == "shipment_canceled"

    _ = created(ship(crew, :sale, "D1", [:keg("K1")], "2027-01-19"))
    expect file_through(crew, "2027-01-31").json_at("due") == "50.00"
  })
}

test "a shipment can't be canceled once it's filed, or a keg of it is back" {
  with_crew(crew => {
    stock_up(crew)
    _ = created(ship(crew, :sale, "S1", [:keg("K1")], "2027-01-31"))
    _ = created(ship(crew, :sale, "S2", [:keg("K2")], "2027-02-01"))
    _ = created(file_through(crew, "2027-01-31"))
    _ = created(return_keg(crew, "K2", 0, "2027-02-02"))
    expect refusal(cancel(crew, 1)) == "period_filed"
    expect refusal(cancel(crew, 2)) == "keg_returned"
  })
}

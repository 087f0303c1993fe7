import keys
import server/scenarios
import ./january {
  correct_the_table_twice, draft, e1, e2, entries, export, lines, put_table, reason, sell,
  show_proof, totals, with_january,
}
import ./rules/rates { Price }
import ./scenes { Crew, created, file_through, refusal, return_keg, test_keys }

with scenarios
with Keys, keys.KeyChecks = test_keys()

test "a sale that's found late gets its own day's rate, and is on the next return alone" {
  with_january(crew => {
    expect refusal(sell(crew, "S3", :keg("K4"), "01-28", none)) == "period_filed"
    expect sell(crew, "S3", :keg("K4"), "01-28", " ").status() == 400
    sale = created(sell(crew, "S3", :keg("K4"), "01-28"))
    expect sale.json_at("removals.0.charge.amount") == "50.00"
    expect sale.json_at("removals.0.charge.rate.price") == "20.000000"
    expect sale.text_at("removals.0.charge.day") == "2026-01-28"

    listed: [Str] = [
      `[{"id":1,"kind":"shipment","shipment_id":5,"reason":"Note found in the van","recorded_by":3,`,
      `"lines":[{"kind":"sale","rate":{"price":20.000000,"per":"liter_of_alcohol"},`,
      `"liters":50.000,"liters_of_alcohol":2.5000000,"amount":50.00}],"amount":50.00}]`,
    ]
    expect draft(crew).json_at("corrections") == listed.join("")
    expect totals(draft(crew)) == "50.00 0.00 50.00 100.00"
    expect totals(draft(crew, "02-01")) == "0.00 0.00 50.00 50.00"

    _ = created(return_keg(crew, "K4", 10, "2026-02-10"))
    february = created(file_through(crew, "2026-02-28"))
    expect totals(february) == "50.00 10.00 50.00 90.00"
    expect february.json_at("corrections") == listed.join("")
    expect crew.accountant.get("/duty-returns/2").body == february.body
    expect draft(crew, "03-31").json_at("corrections") == "[]"
    expect totals(draft(crew, "03-31")) == "0.00 0.00 0.00 0.00"
  })
}

test "a late export's charge is in its correction only if that day is filed too" {
  with_january(crew => {
    early = created(export(crew, "E3", :keg("K4"), "01-10"))
    late = created(export(crew, "E4", :cases(5), "01-30"))
    expect early.text_at("removals.0.charge.day") == "2026-01-21"
    expect late.text_at("removals.0.charge.day") == "2026-02-10"
    expect late.json_at("removals.0.charge.amount") == "30.00"

    statement = draft(crew)
    expect lines(statement, 0) == ["unproved_export 20 50 2.5 50.00"]
    expect lines(statement, 1) == [] and statement.json_at("corrections.1.amount") == "0.00"
    expect totals(statement) == "80.00 0.00 50.00 130.00"
    expect crew.accountant.get("/removals?status=taxable").int_at("items.size") == 6
  })
}

test "a late export's deadline is the present number of days after it left" {
  with_january(crew => {
    scenes.set_proof_days(crew, 3)
    expect export(crew, "E3", :keg("K4"), "01-10").text_at("removals.0.proof_due") == "2026-01-13"
  })
}

test "a reason is checked as an explanation is, whether or not it's needed" {
  with_january(crew => {
    day = each("01-31", "02-01")
    for bad in ["", "\t\n", "é".repeat(2001), "a\u{0}"] {
      expect sell(crew, "S3", :cases(1), day, bad).status() == 400
    }

    _ = created(sell(crew, "S3", :cases(1), day, "é".repeat(2000)))
    expect draft(crew).int_at("corrections.size") == if day == "01-31" { 1 } else { 0 }
  })
}

test "a correction's entries are listed apart from the returns' own" {
  with_january(crew => {
    _ = created(sell(crew, "S3", :keg("K4"), "01-28"))
    _ = created(export(crew, "E3", :cases(1), "01-10"))
    _ = created(export(crew, "E4", :cases(2), "01-30"))
    expect entries(crew, "correction_id=1") == ["01-28 #5 sale 50 50.00"]
    expect entries(crew, "correction_id=2") == ["01-21 #6 unproved_export 6 6.00"]
    expect entries(crew, "correction_id=3") == [] and entries(crew, "correction_id=4") == []
    expect entries(crew, "first_day=2026-01-21")
      == ["02-05 #4 unproved_export 50 50.00", "02-10 #7 unproved_export 12 12.00"]

    expect entries(crew, "correction_id=1&first_day=2026-01-28&last_day=2026-01-28").size == 1
    expect entries(crew, "correction_id=1&first_day=2026-01-29") == []
    expect entries(crew, "correction_id=1&last_day=2026-01-27") == []
  })
}

test "proof that came in time takes a filed charge off, and its credit with it" {
  with_january(crew => {
    _ = created(return_keg(crew, "K2", 10, "2026-02-03"))
    expect totals(draft(crew)) == "50.00 10.00 0.00 40.00"
    expect refusal(show_proof(crew, e1, "01-19")) == "proof_too_late"
    expect refusal(show_proof(crew, e1, "01-18", none)) == "period_filed"
    expect created(show_proof(crew, e1, "01-18")).text_at("removals.0.status") == "exempt"
    expect refusal(show_proof(crew, e1, "01-18")) == "already_proved"
    expect crew.accountant.get("/removals?status=exempt").int_at("items.0.id") == e1
    expect crew.accountant.get("/removals?status=taxable").int_at("items.size") == 3

    statement = draft(crew)
    expect statement.text_at("corrections.0.kind") == "proof"
    expect statement.int_at("corrections.0.shipment_id") == e1
    expect lines(statement) == ["unproved_export 20 -50 -2.5 -50.00"]
    expect totals(statement) == "50.00 0.00 -50.00 0.00"

    // This one's charge is in the open period.
    _ = created(show_proof(crew, e2, "01-30"))
    expect draft(crew).int_at("corrections.size") == 1
    expect totals(draft(crew)) == "0.00 0.00 -50.00 -50.00"
  })
}

test "proof of several kegs is one correction, which takes back a filed credit too" {
  with_january(crew => {
    note = `{"reference":"E3","customer":"Bar","kegs":["K4","K1"],"cases":[{"lot_id":5,"count":1}],`
    id = created(crew.dispatcher.post("/exports", note + `"day":"2026-02-01"}`)).int_at("id")
    _ = created(return_keg(crew, "K4", 50, "2026-02-11"))  // It's in time, so it has no charge.
    _ = created(return_keg(crew, "K1", 5, "2026-02-12"))
    _ = created(file_through(crew, "2026-02-28"))

    _ = created(show_proof(crew, id, "02-11"))
    march = draft(crew, "03-31")
    expect march.int_at("corrections.size") == 1 and totals(march) == "0.00 0.00 -23.10 -23.10"
    expect lines(march) == ["unproved_export 22 -26 -1.3 -28.60", "credit 22 -5 -0.25 -5.50"]
  })
}

test "a filed table can be corrected again and again, and the returns add up to its last price" {
  with_january(crew => {
    expect refusal(put_table(crew, "01-01", 21, none)) == "period_filed"
    correct_the_table_twice(crew, () => {})
  })
}

test "a table that changes no duty is still a correction, and one that undoes another is too" {
  with_january(crew => {
    prices: List<Price> = [20, 30, 20]
    for price in prices { expect put_table(crew, "01-01", price).status() == 204 }
    expect put_table(crew, "02-01", 23).status() == 204

    statement = draft(crew)
    expect statement.int_at("corrections.size") == 3 and lines(statement, 0) == []
    expect statement.json_at("corrections.1.amount") == "70.00"
    expect statement.json_at("corrections.2.amount") == "-70.00"
    expect totals(statement) == "50.00 0.00 0.00 50.00"
  })
}

test "a keg that's back after its table was corrected is credited at the corrected rate" {
  with_january(crew => {
    _ = created(sell(crew, "S3", :cases(1), "02-01", none))
    expect put_table(crew, "01-01", 10).status() == 204
    expect return_keg(crew, "K2", 50, "2026-02-03").json_at("credit.amount") == "25.00"
    expect totals(draft(crew)) == "31.60 25.00 -70.00 -63.40"
  })
}

import keys
import server/scenarios { Reply }
import ./rules/rates { Price }
import ./rules/units { Money }
import ./testing/january { case_lot, correct_the_table_twice, e1, e2, s1, s2, with_january }
import ./testing/reports { draft, entries, lines, total_due, totals }
import ./testing/requests {
  Item, ShipmentKind, cancel, delete_table, file_through, note, one_band, put_table, reason,
  return_keg, send_proof, set_proof_days, ship, table_body,
}
import ./testing/scenes { Crew, created, race, refusal, test_keys }

with scenarios
with Keys, keys.KeyChecks = test_keys()

test "a sale that's found late gets its own day's rate, and is on the next return alone" {
  with_january(crew => {
    expect refusal(ship(crew, :sale, "S3", [:keg("K4")], "2026-01-28")) == "period_filed"
    expect ship(crew, :sale, "S3", [:keg("K4")], "2026-01-28", correction: " ").status() == 400
    sale = created(ship(crew, :sale, "S3", [:keg("K4")], "2026-01-28", reason))
    expect sale.json_at("removals.0.charge.amount") == "50.00"
    expect sale.json_at("removals.0.charge.rate.price") == "20.000000"
    expect sale.text_at("removals.0.charge.day") == "2026-01-28"

    listed: [Str] = [
      `[{"id":1,"kind":"shipment","shipment_id":5,"reason":"Note found in the van","recorded_by":3,`,
      `"lines":[{"kind":"sale","rate":{"price":20.000000,"per":"liter_of_alcohol"},`,
      `"liters":50.000,"liters_of_alcohol":2.5000000,"amount":50.00}],"amount":50.00}]`,
    ]
    expect draft(crew).json_at("corrections") == listed.join("")
    expect totals(draft(crew)) == "50.00 0.00 50.00 100.00"
    expect totals(draft(crew, "2026-02-01")) == "0.00 0.00 50.00 50.00"

    _ = created(return_keg(crew, "K4", 10, "2026-02-10"))
    february = created(file_through(crew, "2026-02-28"))
    expect totals(february) == "50.00 10.00 50.00 90.00"
    expect february.json_at("corrections") == listed.join("")
    expect crew.accountant.get("/duty-returns/2").body == february.body
    expect draft(crew, "2026-03-31").json_at("corrections") == "[]"
    expect totals(draft(crew, "2026-03-31")) == "0.00 0.00 0.00 0.00"
  })
}

test "a late export's charge is in its correction only if that day is filed too" {
  with_january(crew => {
    early = created(ship(crew, :export, "E3", [:keg("K4")], "2026-01-10", reason))
    late = created(ship(crew, :export, "E4", [:cases(case_lot, 5)], "2026-01-30", reason))
    expect early.text_at("removals.0.charge.day") == "2026-01-21"
    expect late.text_at("removals.0.charge.day") == "2026-02-10"
    expect late.json_at("removals.0.charge.amount") == "30.00"

    statement = draft(crew)
    expect lines(statement, 0) == ["unproved_export 20 50 2.5 50.00"]
    expect lines(statement, 1) == [] and statement.json_at("corrections.1.amount") == "0.00"
    expect totals(statement) == "80.00 0.00 50.00 130.00"
    expect crew.accountant.get("/removals?status=taxable").int_at("items.size") == 6
  })
}

test "a late export's deadline is the present number of days after it left" {
  with_january(crew => {
    set_proof_days(crew, 3)
    expect ship(crew, :export, "E3", [:keg("K4")], "2026-01-10", reason)
        .text_at("removals.0.proof_due")
      == "2026-01-13"
  })
}

test "a reason is checked as an explanation is, whether or not it's needed" {
  with_january(crew => {
    day = each("2026-01-31", "2026-02-01")
    for bad in ["", "\t\n", "é".repeat(2001), "a\u{0}"] {
      expect ship(crew, :sale, "S3", [:cases(case_lot, 1)], day, correction: bad).status() == 400
    }

    _ = created(ship(crew, :sale, "S3", [:cases(case_lot, 1)], day, correction: "é".repeat(2000)))
    expect draft(crew).int_at("corrections.size") == if day == "2026-01-31" { 1 } else { 0 }
  })
}

test "a correction's entries are listed apart from the returns' own" {
  with_january(crew => {
    _ = created(ship(crew, :sale, "S3", [:keg("K4")], "2026-01-28", reason))
    _ = created(ship(crew, :export, "E3", [:cases(case_lot, 1)], "2026-01-10", reason))
    _ = created(ship(crew, :export, "E4", [:cases(case_lot, 2)], "2026-01-30", reason))
    expect entries(crew, "correction_id=1") == ["2026-01-28 #5 sale 50 50.00"]
    expect entries(crew, "correction_id=2") == ["2026-01-21 #6 unproved_export 6 6.00"]
    expect entries(crew, "correction_id=3") == [] and entries(crew, "correction_id=4") == []
    expect entries(crew, "first_day=2026-01-21")
      == ["2026-02-05 #4 unproved_export 50 50.00", "2026-02-10 #7 unproved_export 12 12.00"]

    expect entries(crew, "correction_id=1&first_day=2026-01-28&last_day=2026-01-28").size == 1
    expect entries(crew, "correction_id=1&first_day=2026-01-29") == []
    expect entries(crew, "correction_id=1&last_day=2026-01-27") == []
  })
}

test "proof that came in time takes a filed charge off, and its credit with it" {
  with_january(crew => {
    _ = created(return_keg(crew, "K2", 10, "2026-02-03"))
    expect totals(draft(crew)) == "50.00 10.00 0.00 40.00"
    expect refusal(send_proof(crew, e1, "2026-01-19", reason)) == "proof_too_late"
    expect refusal(send_proof(crew, e1, "2026-01-18")) == "period_filed"
    expect created(send_proof(crew, e1, "2026-01-18", reason)).text_at("removals.0.status")
      == "exempt"
    expect refusal(send_proof(crew, e1, "2026-01-18", reason)) == "already_proved"
    expect crew.accountant.get("/removals?status=exempt").int_at("items.0.id") == e1
    expect crew.accountant.get("/removals?status=taxable").int_at("items.size") == 3

    statement = draft(crew)
    expect statement.text_at("corrections.0.kind") == "proof"
    expect statement.int_at("corrections.0.shipment_id") == e1
    expect lines(statement) == ["unproved_export 20 -50 -2.5 -50.00"]
    expect totals(statement) == "50.00 0.00 -50.00 0.00"

    // This one's charge is in the open period.
    _ = created(send_proof(crew, e2, "2026-01-30", reason))
    expect draft(crew).int_at("corrections.size") == 1
    expect totals(draft(crew)) == "0.00 0.00 -50.00 -50.00"
  })
}

test "proof of several kegs is one correction, which takes back a filed credit too" {
  with_january(crew => {
    items: List<Item> = [:keg("K4"), :keg("K1"), :cases(case_lot, 1)]
    id = created(ship(crew, :export, "E3", items, "2026-02-01")).int_at("id")
    _ = created(return_keg(crew, "K4", 50, "2026-02-11"))  // It's in time, so it has no charge.
    _ = created(return_keg(crew, "K1", 5, "2026-02-12"))
    _ = created(file_through(crew, "2026-02-28"))

    _ = created(send_proof(crew, id, "2026-02-11", reason))
    march = draft(crew, "2026-03-31")
    expect march.int_at("corrections.size") == 1 and totals(march) == "0.00 0.00 -23.10 -23.10"
    expect lines(march) == ["unproved_export 22 -26 -1.3 -28.60", "credit 22 -5 -0.25 -5.50"]
  })
}

test "a filed table can be corrected again and again, and the returns add up to its last price" {
  with_january(crew => {
    expect refusal(put_table(crew, "2026-01-01", one_band(21))) == "period_filed"
    correct_the_table_twice(crew, () => {})
  })
}

test "a table that changes no duty is still a correction, and one that undoes another is too" {
  with_january(crew => {
    prices: List<Price> = [20, 30, 20]
    for price in prices {
      expect put_table(crew, "2026-01-01", one_band(price), reason).status() == 204
    }

    expect put_table(crew, "2026-02-01", one_band(23), reason).status() == 204

    statement = draft(crew)
    expect statement.int_at("corrections.size") == 3 and lines(statement, 0) == []
    expect statement.json_at("corrections.1.amount") == "70.00"
    expect statement.json_at("corrections.2.amount") == "-70.00"
    expect totals(statement) == "50.00 0.00 0.00 50.00"
  })
}

test "a keg that's back after its table was corrected is credited at the corrected rate" {
  with_january(crew => {
    _ = created(ship(crew, :sale, "S3", [:cases(case_lot, 1)], "2026-02-01"))
    expect put_table(crew, "2026-01-01", one_band(10), reason).status() == 204
    expect return_keg(crew, "K2", 50, "2026-02-03").json_at("credit.amount") == "25.00"
    expect totals(draft(crew)) == "31.60 25.00 -70.00 -63.40"
  })
}

fn listed_ids(crew: Crew, query: Str) -> List<Int> {
  page = crew.accountant.get("/removals?{query}")
  List.filled_by(page.int_at("items.size"), at => page.int_at("items.{at}.id"))
}

test "a sale that never happened is taken off, can still be traced, and can be entered again" {
  with_january(crew => {
    expect refusal(cancel(crew, s2)) == "period_filed"
    expect cancel(crew, s2, correction: " ").status() == 400
    expect cancel(crew, s2, reason).status() == 204
    expect refusal(cancel(crew, s2, reason)) == "shipment_canceled"
    expect crew.brewer.get("/lots").json_at("items.{case_lot - 1}.on_site") == "600.000"

    expect draft(crew).text_at("corrections.0.kind") == "cancellation"
    expect draft(crew).int_at("corrections.0.shipment_id") == s2
    expect lines(draft(crew)) == ["sale 20 -60 -3 -60.00"]
    expect totals(draft(crew)) == "50.00 0.00 -60.00 -10.00"
    expect entries(crew, "correction_id=1") == ["2026-01-06 #2 sale -60 -60.00"]

    expect listed_ids(crew, "") == [s1, e1, e2]
      and listed_ids(crew, "status=taxable") == [s1, e1, e2]
    expect listed_ids(crew, "status=exempt") == [] and listed_ids(crew, "lot_id={case_lot}") == []
    expect crew.accountant.get("/removals?status=canceled").status() == 400
    expect crew.accountant.get("/shipments/{s2}").json_at("removals") == "[]"
    traced = crew.accountant.get("/removals/{s2}")
    expect traced.text_at("status") == "canceled" and traced.text_at("batch.name") == "Pale"
    expect not traced.contains("charge") and not traced.contains("is_canceled")

    _ = created(ship(crew, :sale, "S2", [:cases(case_lot, 8)], "2026-01-06", reason))
    expect draft(crew).json_at("corrections.0.amount") == "-60.00"
    expect draft(crew).json_at("corrections.1.amount") == "48.00"
    expect totals(draft(crew)) == "50.00 0.00 -12.00 38.00"
  })
}

test "a table that's added on a filed day reprices from there, and a cancellation gives that back" {
  with_january(crew => {
    first_sale = crew.accountant.get("/removals/{s1}").body
    expect put_table(crew, "2026-01-06", one_band(20.333), reason).status() == 204
    expect crew.accountant.get("/removals/{s1}").body == first_sale
    expect [s2, e1, e2].map(id => crew.accountant.get("/removals/{id}").json_at("charge.amount"))
      == ["60.99", "50.83", "50.83"]
    expect totals(draft(crew)) == "50.83 0.00 1.82 52.65"
    expect refusal(delete_table(crew, "2026-01-06")) == "period_filed"

    expect cancel(crew, s2, reason).status() == 204
    expect lines(draft(crew), 1) == ["sale 20.333 -60 -3 -60.99"]
    expect totals(draft(crew)) == "50.83 0.00 -59.17 -8.34"

    // Nothing more is given back for the canceled sale.
    expect put_table(crew, "2026-01-06", one_band(10), reason).status() == 204
    expect lines(draft(crew), 2)
      == ["unproved_export 10 50 2.5 25.00", "unproved_export 20.333 -50 -2.5 -50.83"]
  })
}

test "a canceled export loses its open charge in place, and its keg can't come back from it" {
  with_january(crew => {
    expect cancel(crew, e2, reason).status() == 204
    expect lines(draft(crew)) == [] and totals(draft(crew)) == "0.00 0.00 0.00 0.00"
    expect crew.accountant.get("/removals/{e2}").text_at("status") == "canceled"
    expect refusal(return_keg(crew, "K3", 0, "2026-02-01")) == "keg_not_out"
    expect refusal(send_proof(crew, e2, "2026-01-30", reason)) == "shipment_canceled"

    _ = created(ship(crew, :sale, "E2", [:keg("K3")], "2026-01-24", reason))
    expect return_keg(crew, "K3", 5, "2026-02-01").json_at("credit.amount") == "5.00"
  })
}

test "a cancellation in the open period is an ordinary one, whatever its body" {
  with_january(crew => {
    for body in [
      "",
      "null",
      "x=1",
      `{}`,
      `{"correction":null}`,
      `{"correction":"Why"}`,
      `{"by":"Dan"}`,
    ] {
      sale = created(ship(crew, :sale, "S3", [:keg("K4")], "2026-02-01"))
      expect crew.dispatcher.post("/shipments/{sale.int_at("id")}/cancellation", body).status()
        == 204
      expect crew.accountant.get("/removals/{sale.int_at("removals.0.id")}").status() == 404
    }

    expect draft(crew).json_at("corrections") == "[]"
  })
}

test "a reason lifts no other refusal, and a refused write records nothing" {
  with_january(crew => {
    expect crew.accountant.post("/sales", note("S3", [:cases(case_lot, 1)], "2026-01-28", reason))
        .status()
      == 403
    expect crew.dispatcher.put("/rate-tables/2026-01-01", table_body(one_band(21), reason)).status()
      == 403
    expect refusal(ship(crew, :sale, "s1", [:cases(case_lot, 1)], "2026-01-28", reason))
      == "reference_taken"
    expect refusal(ship(crew, :sale, "S3", [:cases(case_lot, 91)], "2026-01-28", reason))
      == "not_in_stock"
    expect refusal(ship(crew, :sale, "S3", [:cases(case_lot, 1)], "2026-01-01", reason))
      == "out_of_order"
    expect refusal(cancel(crew, s1, reason)) == "keg_returned"
    expect refusal(send_proof(crew, s2, "2026-01-10", reason)) == "not_an_export"
    for (year, code) in [("2025", "no_rate_table"), ("2028", "day_in_future")] {
      kind = each(ShipmentKind.all)
      expect refusal(ship(crew, kind, "S3", [:cases(case_lot, 1)], "{year}-01-28", reason)) == code
    }

    _ = created(ship(crew, :sale, "S3", [:cases(case_lot, 1)], "2026-02-02", reason))
    expect draft(crew).json_at("corrections") == "[]"
    expect totals(draft(crew)) == "56.60 0.00 0.00 56.60"
  })
}

test "keg returns and cellar work take no correction" {
  with_january(crew => {
    rest = `"liters":1,"day":"2026-01-31","correction":"Why"}`
    expect crew.dispatcher.post("/keg-returns", `{"keg":"K2",` + rest).status() == 400
    expect crew.brewer.post("/lots/{case_lot}/write-offs", "\{" + rest).status() == 400
  })
}

// `change` is what each does to the 190.00 that January's removals owe.
table Write    | change: Money {
  late_sale    | 50
  cancellation | -60
  proof        | -50
  table_at_40  | 190
}

fn Write.send(self, crew: Crew) -> Reply {
  match self {
    :late_sale => ship(crew, :sale, "S3", [:keg("K4")], "2026-01-28", reason)
    :cancellation => cancel(crew, s2, reason)
    :proof => send_proof(crew, e1, "2026-01-18", reason)
    :table_at_40 => put_table(crew, "2026-01-01", one_band(40), reason)
  }
}

test "a correction that races a filing is on just one return" {
  set_time_limit(5m)
  with_january(crew => {
    write = each(Write.all)
    replies = race(() => write.send(crew), () => file_through(crew, "2026-02-28"))
    expect replies[0].status() is 201 | 204

    february = created(replies[1])
    expect february.int_at("corrections.size")
        + draft(crew, "2026-03-31").int_at("corrections.size")
      == 1
    expect crew.accountant.get("/duty-returns/{february.int_at("id")}").body == february.body
    expect total_due(crew) == 190 + write.change
  })
}

test "a sale with a reason that races its own day's filing is on that return, or is a correction" {
  set_time_limit(5m)
  with_january(crew => {
    replies = race(
      () => ship(crew, :sale, "S3", [:keg("K4")], "2026-02-28", reason),
      () => file_through(crew, "2026-02-28"),
    )
    expect replies.all(reply => reply.status() == 201)
    expect (replies[1].json_at("charged"), draft(crew, "2026-03-31").json_at("adjusted")) is (
      "105.00",
      "0.00",
    ) | ("50.00", "55.00")
  })
}

test "corrections that race each other all count, at the corrected rate" {
  set_time_limit(5m)
  with_january(crew => {
    write = each(Write.late_sale, :cancellation, :proof)
    replies = race(() => write.send(crew), () => Write.table_at_40.send(crew))
    expect replies.all(reply => reply.status() is 201 | 204)
    expect draft(crew).int_at("corrections.size") == 2
    expect total_due(crew) == (190 + write.change) * 2
  })
}

test "a correction that two dispatchers make at once is made once" {
  set_time_limit(5m)
  with_january(crew => {
    write = each(Write.late_sale, :cancellation, :proof)
    replies = race(() => write.send(crew), () => write.send(crew))
    expect replies.count(reply => reply.status() == 409) == 1
    expect draft(crew).int_at("corrections.size") == 1
    expect total_due(crew) == 190 + write.change
  })
}

test "a keg that comes back as its export is canceled is credited or canceled, and not both" {
  set_time_limit(5m)
  with_january(crew => {
    replies = race(() => cancel(crew, e1, reason), () => return_keg(crew, "K2", 10, "2026-02-03"))
    if replies[0].status() == 204 {
      expect refusal(replies[1]) == "keg_not_out" and total_due(crew) == 140
    } else {
      expect refusal(replies[0]) == "keg_returned" and total_due(crew) == 180
    }
  })
}

test "a correction that's sent again with its key is recorded once" {
  with_january(crew => {
    keyed = Crew {
      ..copy crew,
      dispatcher: crew.dispatcher.with_header("idempotency-key", "k"),
      accountant: crew.accountant.with_header("idempotency-key", "k"),
    }

    write = each(Write.all)
    (first, again) = (write.send(keyed), write.send(keyed))
    expect again.status() == first.status() and again.body == first.body
    expect draft(crew).int_at("corrections.size") == 1
  })
}

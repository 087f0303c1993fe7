// Undoing a keg return. The duty comes to 1.00 a liter.
import keys
import server/scenarios { Reply }
import server/test_db
import ./rules/units { Liters }
import ./testing/books { fill, with_packaged_beer }
import ./testing/kegs_out {
  january_due, january_totals, k1, k2, k3, one_case, put_k1_right, s1, with_kegs_out,
}
import ./testing/reports { as_filed, draft, entries, refusal_to, total_due, totals }
import ./testing/requests {
  cancel, file_through, one_band, put_table, reason, return_keg, send_proof, ship, undo_return,
}
import ./testing/scenes { Crew, admin, created, race, refusal, test_keys }

with scenarios
with Keys, keys.KeyChecks = test_keys()

fn refusal_to_undo(crew: Crew, removal_id: Int) -> Text {
  refusal_to(crew, () => undo_return(crew, removal_id))
}

test "a mistyped keg return is undone, and entered again on an earlier day" {
  with_kegs_out(crew => {
    _ = created(return_keg(crew, "K1", 40, "2026-01-20"))
    put_k1_right(crew, since: "2026-01-02")
  })
}

test "an undone return leaves the removal's row as it was" {
  with_kegs_out(crew => {
    before = test_db.rows("select removal::text from removal order by id")
    _ = created(return_keg(crew, "K1", 40, "2026-01-20"))
    expect undo_return(crew, k1).status() == 204
    expect test_db.rows("select removal::text from removal order by id") == before
  })
}

test "the wrong empty is out again, so it can't be filled or sold" {
  with_kegs_out(crew => {
    _ = created(return_keg(crew, "K1", 0, "2026-01-20"))
    expect january_due(crew) == "156.00"
    expect undo_return(crew, k1).status() == 204
    expect january_due(crew) == "156.00"
    expect refusal(fill(crew, "K1", "2026-01-21")) == "keg_in_use"
    expect refusal(ship(crew, :sale, "S2", [:keg("K1")], "2026-01-21")) == "not_in_stock"

    _ = created(return_keg(crew, "K2", 0, "2026-01-20"))
    _ = created(fill(crew, "K2", "2026-01-21"))
    expect january_due(crew) == "156.00"
  })
}

test "an export whose return is undone is charged as if its keg had stayed out" {
  with_kegs_out(crew => {
    expect created(return_keg(crew, "K3", 50, "2026-01-15")).text_at("status") == "exempt"
    expect january_due(crew) == "106.00"
    expect undo_return(crew, k3).status() == 204

    removal = crew.accountant.get("/removals/{k3}")
    expect removal.text_at("status") == "taxable" and removal.json_at("charge.amount") == "50.00"
    expect removal.text_at("charge.day") == "2026-01-19"
    expect january_due(crew) == "156.00"

    again = created(return_keg(crew, "K3", 20, "2026-01-15"))
    expect again.json_at("charge.amount") == "30.00" and not again.contains("credit")
    expect january_due(crew) == "136.00"
  })
}

test "a shipment can be canceled once its keg's return is undone" {
  with_kegs_out(crew => {
    _ = created(return_keg(crew, "K1", 20, "2026-01-20"))
    expect refusal(cancel(crew, s1)) == "keg_returned"
    expect undo_return(crew, k1).status() == 204
    expect cancel(crew, s1).status() == 204
    expect crew.accountant.get("/lots?keg=K1").json_at("items.0.on_site") == "50.000"
    expect january_due(crew) == "50.00"
  })
}

test "a sale that's canceled after an undo can be moved to an earlier day, and gets its rate" {
  with_packaged_beer(crew => {
    expect put_table(crew, "2026-01-10", one_band(25)).status() == 204
    sale = created(ship(crew, :sale, "S1", [:keg("K1")], "2026-01-15")).int_at("id")
    expect undo_return(crew, created(return_keg(crew, "K1", 0, "2026-01-20")).int_at("id")).status()
      == 204
    expect crew.accountant.get("/lots?keg=K1").text_at("items.0.since") == "2026-01-02"

    expect cancel(crew, sale).status() == 204
    moved = created(ship(crew, :sale, "S1", [:keg("K1")], "2026-01-05"))
    expect moved.json_at("removals.0.charge.amount") == "50.00"
  })
}

test "a sale still can't be moved to before its keg was back from the trip before" {
  with_packaged_beer(crew => {
    expect put_table(crew, "2026-01-10", one_band(25)).status() == 204
    _ = created(ship(crew, :sale, "S1", [:keg("K2")], "2026-01-05"))
    _ = created(return_keg(crew, "K2", 20, "2026-01-08"))
    sale = created(ship(crew, :sale, "S2", [:keg("K2")], "2026-01-15")).int_at("id")
    expect undo_return(crew, created(return_keg(crew, "K2", 0, "2026-01-20")).int_at("id")).status()
      == 204
    expect cancel(crew, sale).status() == 204

    expect refusal(ship(crew, :sale, "S2", [:keg("K2")], "2026-01-07")) == "out_of_order"
    moved = created(ship(crew, :sale, "S2", [:keg("K2")], "2026-01-08"))
    expect moved.json_at("removals.0.charge.amount") == "20.00"
  })
}

test "a filed return of a keg stays, and undoing an open one is no correction" {
  with_kegs_out(crew => {
    _ = created(return_keg(crew, "K1", 20, "2026-01-20"))
    expect created(file_through(crew, "2026-01-31")).json_at("due") == "136.00"
    filed = as_filed(crew)
    expect refusal_to_undo(crew, k1) == "period_filed"

    _ = created(return_keg(crew, "K2", 10, "2026-02-03"))
    expect put_table(crew, "2026-01-01", one_band(21), reason).status() == 204
    before = draft(crew)
    expect totals(before) == "0.00 10.50 6.80 -3.70" and before.int_at("corrections.size") == 1
    expect undo_return(crew, k2).status() == 204
    expect totals(draft(crew)) == "0.00 0.00 6.80 6.80"
    expect draft(crew).json_at("corrections") == before.json_at("corrections")
    expect as_filed(crew) == filed
  })
}

test "only a dispatcher undoes a return, and only one that's there" {
  with_kegs_out(crew => {
    _ = created(return_keg(crew, "K1", 20, "2026-01-20"))
    for other in [crew.brewer, crew.accountant, admin()] {
      expect other.delete("/removals/{k1}/keg-return").status() == 403
    }

    for id in [k2, one_case] { expect refusal_to_undo(crew, id) == "not_returned" }
    expect undo_return(crew, 999).status() == 404
    expect january_due(crew) == "136.00"
    expect undo_return(crew, k1).status() == 204
    expect refusal_to_undo(crew, k1) == "not_returned"
  })
}

test "a return stays while its beer has left again, even if all of it is back" {
  with_kegs_out(crew => {
    _ = created(return_keg(crew, "K1", 20, "2026-01-20"))
    s2 = created(ship(crew, :sale, "S2", [:keg("K1")], "2026-01-20")).int_at("id")
    expect refusal_to_undo(crew, k1) == "keg_used_since"
    second_trip = created(return_keg(crew, "K1", 20, "2026-01-20")).int_at("id")
    expect refusal_to_undo(crew, k1) == "keg_used_since"

    // The mistakes can be taken back from the last to the first.
    expect undo_return(crew, second_trip).status() == 204
    expect cancel(crew, s2).status() == 204
    expect undo_return(crew, k1).status() == 204
    expect january_totals(crew) == "156.00 0.00 0.00 156.00"
  })
}

test "a return stays once any of its beer is written off" {
  with_kegs_out(crew => {
    _ = created(return_keg(crew, "K1", 20, "2026-01-20"))
    write_off = `{"liters":?,"day":"2026-01-20"}`.replace("?", each("0.001", "20"))
    _ = created(crew.brewer.post("/lots/1/write-offs", write_off))
    expect refusal_to_undo(crew, k1) == "keg_used_since"
  })
}

test "a return stays once its keg is refilled, even if that's back and empty too" {
  with_kegs_out(crew => {
    _ = created(return_keg(crew, "K1", 0, "2026-01-20"))
    _ = created(fill(crew, "K1", "2026-01-20"))
    expect refusal_to_undo(crew, k1) == "keg_used_since"
    _ = created(ship(crew, :sale, "S2", [:keg("K1")], "2026-01-20"))
    expect refusal_to_undo(crew, k1) == "keg_used_since"
    second_trip = created(return_keg(crew, "K1", 0, "2026-01-20")).int_at("id")
    expect refusal_to_undo(crew, k1) == "keg_used_since"
    expect undo_return(crew, second_trip).status() == 204
  })
}

test "a return of a keg is filed with its own day, even if it earned nothing" {
  with_kegs_out(crew => {
    _ = created(return_keg(crew, "K1", 0, "2026-01-20"))
    _ = created(return_keg(crew, "K2", 0, "2026-01-21"))
    _ = created(file_through(crew, "2026-01-20"))
    expect refusal_to_undo(crew, k1) == "period_filed"
    with_reason =
      crew.dispatcher.call("DELETE", "/removals/{k1}/keg-return", `{"correction":"Why"}`)
    expect refusal(with_reason) == "period_filed"
    expect undo_return(crew, k2).status() == 204

    // That's the reason given even if the keg has been used since.
    _ = created(fill(crew, "K1", "2026-01-21"))
    expect refusal_to_undo(crew, k1) == "period_filed"
  })
}

test "an export's filed charge stays when its keg's late return is undone" {
  with_kegs_out(crew => {
    _ = created(file_through(crew, "2026-01-19"))
    _ = created(return_keg(crew, "K3", 50, "2026-01-20"))
    expect january_totals(crew) == "0.00 50.00 0.00 -50.00"
    expect undo_return(crew, k3).status() == 204
    expect january_totals(crew) == "0.00 0.00 0.00 0.00"
    expect entries(crew, "first_day=2026-01-08") == ["2026-01-19 #4 unproved_export 50 50.00"]
  })
}

test "an export that was proved while its keg was back stays exempt" {
  with_kegs_out(crew => {
    id = created(return_keg(crew, "K3", each(20, 50), "2026-01-15")).int_at("shipment_id")
    _ = created(send_proof(crew, id, "2026-01-16"))
    expect undo_return(crew, k3).status() == 204
    expect crew.accountant.get("/removals/{k3}").text_at("status") == "exempt"
    expect january_due(crew) == "106.00"
  })
}

test "a write-off from before the keg left is no obstacle" {
  with_kegs_out(crew => {
    _ = created(return_keg(crew, "K1", 20, "2026-01-20"))
    _ = created(crew.brewer.post("/lots/1/write-offs", `{"liters":5,"day":"2026-01-20"}`))
    _ = created(ship(crew, :sale, "S2", [:keg("K1")], "2026-01-20"))
    expect undo_return(crew, created(return_keg(crew, "K1", 10, "2026-01-20")).int_at("id"))
        .status()
      == 204
    expect january_totals(crew) == "171.00 20.00 0.00 151.00"
  })
}

test "a late shipment's keg return is undone like any other, and its correction stays" {
  with_kegs_out(crew => {
    _ = created(fill(crew, "K4", "2026-01-10"))
    _ = created(file_through(crew, "2026-01-31"))
    sale = created(ship(crew, :sale, "S2", [:keg("K4")], "2026-01-28", reason))
    id = created(return_keg(crew, "K4", 10, "2026-02-03")).int_at("id")
    expect undo_return(crew, id).status() == 204
    expect totals(draft(crew)) == "0.00 0.00 50.00 50.00"

    expect cancel(crew, sale.int_at("id"), reason).status() == 204
    expect refusal_to_undo(crew, id) == "not_returned"
  })
}

test "an undoing that races a filing takes the credit off that return, or is refused" {
  set_time_limit(5m)
  with_kegs_out(crew => {
    _ = created(return_keg(crew, "K1", 20, "2026-01-20"))
    replies = race(() => undo_return(crew, k1), () => file_through(crew, "2026-01-31"))
    filed = created(replies[1])
    if replies[0].status() == 204 {
      expect filed.json_at("due") == "156.00" and total_due(crew) == 156
    } else {
      expect refusal(replies[0]) == "period_filed"
      expect filed.json_at("due") == "136.00" and total_due(crew) == 136
    }
  })
}

// `liters` came back in the keg. `refused` is the answer once it's out again, and `due` is the
// draft's if it isn't.
table Use   | liters: Liters | refused: Str   | due: Str {
  sale      | 20             | "not_in_stock" | "156.00"
  write_off | 20             | "not_in_stock" | "136.00"
  refill    | 0              | "keg_in_use"   | "156.00"
}

fn Use.send(self, crew: Crew) -> Reply {
  match self {
    :sale => ship(crew, :sale, "S2", [:keg("K1")], "2026-01-21")
    :write_off => crew.brewer.post("/lots/1/write-offs", `{"liters":1,"day":"2026-01-21"}`)
    :refill => fill(crew, "K1", "2026-01-21")
  }
}

test "a keg that's used as its return is undone is used or out, and not both" {
  set_time_limit(5m)
  with_kegs_out(crew => {
    use = each(Use.all)
    _ = created(return_keg(crew, "K1", use.liters, "2026-01-20"))
    replies = race(() => undo_return(crew, k1), () => use.send(crew))
    if replies[0].status() == 204 {
      expect refusal(replies[1]) == use.refused and january_due(crew) == "156.00"
    } else {
      expect refusal(replies[0]) == "keg_used_since"
      expect replies[1].status() == 201 and january_due(crew) == use.due
    }
  })
}

test "a return that's undone as its table changes leaves no credit at either rate" {
  set_time_limit(5m)
  with_kegs_out(crew => {
    _ = created(return_keg(crew, "K1", 20, "2026-01-20"))
    replies = race(() => undo_return(crew, k1), () => put_table(crew, "2026-01-01", one_band(40)))
    expect replies.all(reply => reply.status() == 204)
    expect january_totals(crew) == "312.00 0.00 0.00 312.00"
  })
}

test "a return that two dispatchers undo at once is undone once" {
  set_time_limit(5m)
  with_kegs_out(crew => {
    _ = created(return_keg(crew, "K1", 20, "2026-01-20"))
    replies = race(() => undo_return(crew, k1), () => undo_return(crew, k1))
    expect replies.filter(reply => reply.status() != 204).map(refusal) == ["not_returned"]
    expect january_due(crew) == "156.00"
  })
}

test "an undoing that's sent again with its key leaves the right return alone" {
  with_kegs_out(crew => {
    keyed = Crew { ..copy crew, dispatcher: crew.dispatcher.with_header("idempotency-key", "k") }
    _ = created(return_keg(crew, "K1", 40, "2026-01-20"))
    expect undo_return(keyed, k1).status() == 204
    _ = created(return_keg(crew, "K1", 4, "2026-01-20"))
    expect undo_return(keyed, k1).status() == 204
    expect january_due(crew) == "152.00"
  })
}

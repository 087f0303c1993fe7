// Withdrawing an export's proof. The duty comes to 1.00 a liter.
import keys
import server/scenarios
import server/test_db
import ./rules/rates { Price }
import ./rules/units { Money, Volume }
import ./testing/books { fill, with_packaged_beer }
import ./testing/reports { as_filed, draft, entries, lines, refusal_to, total_due, totals }
import ./testing/requests {
  cancel, file_through, one_band, put_table, reason, return_keg, send_proof, set_proof_days, ship,
  withdraw_proof,
}
import ./testing/scenes { Crew, admin, created, race, refusal, test_keys }

with scenarios
with Keys, keys.KeyChecks = test_keys()

fn refusal_to_withdraw(crew: Crew, id: Int, correction: Str? = none) -> Text {
  refusal_to(crew, () => withdraw_proof(crew, id, correction))
}

test "the wrong proof is withdrawn, even once a keg is refilled, and the right one is then taken" {
  with_packaged_beer(crew => {
    e1 = created(ship(crew, :export, "E1", [:keg("K1"), :keg("K2")], "2026-01-05")).int_at("id")
    _ = created(send_proof(crew, e1, "2026-01-08"))
    _ = created(return_keg(crew, "K1", 20, "2026-01-12"))
    _ = created(return_keg(crew, "K2", 0, "2026-01-20"))
    _ = created(fill(crew, "K2", "2026-01-21"))
    for other in [crew.brewer, crew.accountant, admin()] {
      expect other.delete("/shipments/{e1}/proof").status() == 403
    }

    expect withdraw_proof(crew, e1).status() == 204
    shipment = crew.dispatcher.get("/shipments/{e1}")
    expect not shipment.contains(`"proof"`) and not shipment.contains("proved_on")
    for at, amount in ["30.00", "50.00"] {
      expect shipment.text_at("removals.{at}.status") == "taxable"
      expect shipment.json_at("removals.{at}.charge.amount") == amount
      expect shipment.text_at("removals.{at}.charge.day") == "2026-01-16"
    }

    expect draft(crew).json_at("due") == "80.00"
    expect refusal_to_withdraw(crew, e1) == "not_proved"

    _ = created(send_proof(crew, e1, "2026-01-14"))
    expect totals(draft(crew)) == "0.00 0.00 0.00 0.00"
    sale = created(ship(crew, :sale, "S1", [:keg("K3")], "2026-01-05")).int_at("id")
    expect refusal_to_withdraw(crew, sale) == "not_proved"
  })
}

test "a charge that comes back on a filed day is a correction, and one on an open day isn't" {
  with_packaged_beer(crew => {
    e1 = created(ship(crew, :export, "E1", [:keg("K1")], "2026-01-05")).int_at("id")
    _ = created(send_proof(crew, e1, "2026-01-08"))
    e2 = created(ship(crew, :export, "E2", [:keg("K2")], "2026-01-25")).int_at("id")
    _ = created(send_proof(crew, e2, "2026-01-28"))
    expect created(file_through(crew, "2026-01-31")).json_at("due") == "0.00"
    filed = as_filed(crew)
    _ = created(return_keg(crew, "K1", 20, "2026-02-03"))

    expect refusal_to_withdraw(crew, e1) == "period_filed"
    expect withdraw_proof(crew, e1, reason).status() == 204
    expect withdraw_proof(crew, e2).status() == 204

    statement = draft(crew)
    expect totals(statement) == "50.00 20.00 50.00 80.00"
    expect statement.int_at("corrections.size") == 1
    expect statement.text_at("corrections.0.kind") == "withdrawal"
    expect statement.int_at("corrections.0.shipment_id") == e1
    expect lines(statement) == ["unproved_export 20 50 2.5 50.00"]
    expect entries(crew, "correction_id=1") == ["2026-01-16 #1 unproved_export 50 50.00"]
    expect as_filed(crew) == filed
  })
}

// Exports K1 as shipment 1, whose charge would be on January 16, and gives it proof.
fn prove_k1(crew: Crew) {
  _ = created(ship(crew, :export, "E1", [:keg("K1")], "2026-01-05"))
  _ = created(send_proof(crew, 1, "2026-01-08"))
}

fn stored_rows() -> List<List<Text?>> {
  test_db.rows(
    "select shipment::text, removal::text, duty_entry::text from shipment, removal, duty_entry"
  )
}

test "a withdrawal leaves the export's rows as they were, whatever the days for proof are now" {
  with_packaged_beer(crew => {
    _ = created(ship(crew, :export, "E1", [:keg("K1")], "2026-01-05"))
    before = stored_rows()
    _ = created(send_proof(crew, 1, "2026-01-08"))
    set_proof_days(crew, 90)
    expect withdraw_proof(crew, 1).status() == 204
    expect stored_rows() == before
    expect refusal(send_proof(crew, 1, "2026-01-16")) == "proof_too_late"
  })
}

test "an unknown or a canceled shipment has no proof to withdraw, even on a filed day" {
  with_packaged_beer(crew => {
    prove_k1(crew)
    unproved = created(ship(crew, :export, "E2", [:keg("K2")], "2026-01-05")).int_at("id")
    _ = created(file_through(crew, "2026-01-31"))
    expect cancel(crew, 1, reason).status() == 204
    given: Str? = each(none, reason)
    expect withdraw_proof(crew, 999, given).status() == 404
    expect refusal_to_withdraw(crew, 1, given) == "shipment_canceled"
    expect refusal_to_withdraw(crew, unproved, given) == "not_proved"
  })
}

test "only the day of a charge that comes back makes a withdrawal a correction" {
  with_packaged_beer(crew => {
    prove_k1(crew)
    (last_day, back, is_correction) = each(("15", 20, false), ("16", 20, true), ("31", 50, false))
    _ = created(return_keg(crew, "K1", Volume(back), "2026-01-15"))
    _ = created(file_through(crew, "2026-01-{last_day}"))
    expect withdraw_proof(crew, 1, reason).status() == 204
    expect draft(crew).int_at("corrections.size") == if is_correction { 1 } else { 0 }
    expect total_due(crew) == Money(50 - back)
  })
}

test "a withdrawal's body is read as a cancellation's is" {
  with_packaged_beer(crew => {
    prove_k1(crew)
    _ = created(file_through(crew, "2026-01-31"))
    for body in ["", "null", "x=1", `{}`, `{"correction":null}`, `{"by":"Dan"}`] {
      expect refusal(crew.dispatcher.call("DELETE", "/shipments/1/proof", body)) == "period_filed"
    }

    expect withdraw_proof(crew, 1, correction: " ").status() == 400
    body = ` {"correction":"Why","by":"Dan"}`
    expect crew.dispatcher.call("DELETE", "/shipments/1/proof", body).status() == 204
  })
}

test "proof that's given and withdrawn again and again leaves one charge, at the corrected rate" {
  with_packaged_beer(crew => {
    id = created(ship(crew, :export, "E1", [:keg("K1"), :keg("K2")], "2026-01-05")).int_at("id")
    _ = created(return_keg(crew, "K1", 50, "2026-01-15"))  // It's in time, so it has no charge.
    _ = created(return_keg(crew, "K2", 20, "2026-01-20"))
    expect created(file_through(crew, "2026-01-31")).json_at("due") == "30.00"
    prices: List<Price> = [20, 40]
    for price in prices {
      _ = created(send_proof(crew, id, "2026-01-08", reason))
      expect total_due(crew) == 0
        and put_table(crew, "2026-01-01", one_band(price), reason).status() == 204
      expect withdraw_proof(crew, id, reason).status() == 204
    }

    expect lines(draft(crew), 5) == ["unproved_export 40 50 2.5 100.00", "credit 40 20 1 40.00"]
    expect total_due(crew) == 60
  })
}

test "a withdrawal that races the filing of its charge's day is charged once" {
  set_time_limit(5m)
  with_packaged_beer(crew => {
    prove_k1(crew)
    replies = race(() => withdraw_proof(crew, 1, reason), () => file_through(crew, "2026-01-31"))
    expect replies[0].status() == 204
    outcome = (created(replies[1]).json_at("charged"), draft(crew).json_at("adjusted"))
    expect outcome is ("50.00", "0.00") | ("0.00", "50.00")
  })
}

test "proof that two dispatchers withdraw at once is withdrawn once" {
  set_time_limit(5m)
  with_packaged_beer(crew => {
    prove_k1(crew)
    _ = created(file_through(crew, "2026-01-31"))
    replies = race(() => withdraw_proof(crew, 1, reason), () => withdraw_proof(crew, 1, reason))
    expect replies.filter(reply => reply.status() != 204).map(refusal) == ["not_proved"]
    expect draft(crew).int_at("corrections.size") == 1 and total_due(crew) == 50
  })
}

// Withdrawing an export's proof. Days are in 2026, and the duty comes to 1.00 a liter.
import keys
import server/scenarios
import ./january { draft, entries, export, lines, sell, show_proof, totals, withdraw_proof }
import ./packaged { come_back, fill, refusal_to, with_packaged_beer }
import ./scenes { Crew, admin, created, file_through, ship_kegs, test_keys }

with scenarios
with Keys, keys.KeyChecks = test_keys()

fn refusal_to_withdraw(crew: Crew, id: Int, correction: Str? = none) -> Text {
  refusal_to(crew, () => withdraw_proof(crew, id, correction))
}

test "the wrong proof is withdrawn, even once a keg is refilled, and the right one is then taken" {
  with_packaged_beer(crew => {
    e1 = created(ship_kegs(crew, "/exports", ["K1", "K2"], "2026-01-05")).int_at("id")
    _ = created(show_proof(crew, e1, "01-08", none))
    _ = come_back(crew, "K1", 20, "01-12")
    _ = come_back(crew, "K2", 0, "01-20")
    _ = created(fill(crew, "K2", "01-21"))
    for other in [crew.brewer, crew.accountant, admin()] {
      expect other.delete("/shipments/{e1}/proof").status() == 403
    }

    expect withdraw_proof(crew, e1, none).status() == 204
    shipment = crew.dispatcher.get("/shipments/{e1}")
    expect not shipment.contains(`"proof"`) and not shipment.contains("proved_on")
    for at, amount in ["30.00", "50.00"] {
      expect shipment.text_at("removals.{at}.status") == "taxable"
      expect shipment.json_at("removals.{at}.charge.amount") == amount
      expect shipment.text_at("removals.{at}.charge.day") == "2026-01-16"
    }

    expect draft(crew).json_at("due") == "80.00"
    expect refusal_to_withdraw(crew, e1) == "not_proved"

    _ = created(show_proof(crew, e1, "01-14", none))
    expect totals(draft(crew)) == "0.00 0.00 0.00 0.00"
    sale = created(sell(crew, "S1", :keg("K3"), "01-05", none)).int_at("id")
    expect refusal_to_withdraw(crew, sale) == "not_proved"
  })
}

test "a charge that comes back on a filed day is a correction, and one on an open day isn't" {
  with_packaged_beer(crew => {
    e1 = created(export(crew, "E1", :keg("K1"), "01-05", none)).int_at("id")
    _ = created(show_proof(crew, e1, "01-08", none))
    e2 = created(export(crew, "E2", :keg("K2"), "01-25", none)).int_at("id")
    _ = created(show_proof(crew, e2, "01-28", none))
    expect created(file_through(crew, "2026-01-31")).json_at("due") == "0.00"
    filed = january.as_filed(crew)
    _ = come_back(crew, "K1", 20, "02-03")

    expect refusal_to_withdraw(crew, e1) == "period_filed"
    expect withdraw_proof(crew, e1).status() == 204
    expect withdraw_proof(crew, e2, none).status() == 204

    statement = draft(crew)
    expect totals(statement) == "50.00 20.00 50.00 80.00"
    expect statement.int_at("corrections.size") == 1
    expect statement.text_at("corrections.0.kind") == "withdrawal"
    expect statement.int_at("corrections.0.shipment_id") == e1
    expect lines(statement) == ["unproved_export 20 50 2.5 50.00"]
    expect entries(crew, "correction_id=1") == ["01-16 #1 unproved_export 50 50.00"]
    expect january.as_filed(crew) == filed
  })
}

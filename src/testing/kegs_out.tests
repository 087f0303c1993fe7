// The books that the tests of undoing a keg return start from, in which three kegs are out.
import ./books { with_packaged_beer }
import ./reports { draft, totals }
import ./requests { return_keg, ship, undo_return }
import ./scenes { Crew, created }

// The shipment that sells K1, K2 and a case. K3 is exported, with no proof by January 18.
pub const s1 = 1

// The ids of the removals.
pub const k1 = 1
pub const k2 = 2
pub const one_case = 3
pub const k3 = 4

pub fn with_kegs_out(scene: fn(Crew)) {
  with_packaged_beer(crew => {
    _ = created(ship(crew, :sale, "S1", [:keg("K1"), :keg("K2"), :cases(4, 1)], "2026-01-05"))
    _ = created(ship(crew, :export, "E1", [:keg("K3")], "2026-01-08"))
    expect january_totals(crew) == "156.00 0.00 0.00 156.00"
    scene(crew)
  })
}

pub fn january_totals(crew: Crew) -> Text { totals(draft(crew, "2026-01-31")) }

pub fn january_due(crew: Crew) -> Text { draft(crew, "2026-01-31").json_at("due") }

// K1 has to be back with 40 liters on January 20. `since` is what its lot shows once that's undone.
pub fn put_k1_right(crew: Crew, since: Str) {
  expect january_due(crew) == "116.00"
  expect undo_return(crew, k1).status() == 204

  removal = crew.accountant.get("/removals/{k1}")
  expect removal.json_at("returned") == "0.000"
  expect not removal.contains("returned_on") and not removal.contains("credit")
  lot = crew.accountant.get("/lots?keg=K1")
  expect lot.json_at("items.0.on_site") == "0.000" and lot.json_at("items.0.is_out") == "true"
  expect lot.text_at("items.0.since") == since
  expect january_due(crew) == "156.00"
  expect not crew.accountant.get("/duty-entries").contains("credit")

  _ = created(return_keg(crew, "K1", 4, "2026-01-18"))
  expect january_totals(crew) == "156.00 4.00 0.00 152.00"
}

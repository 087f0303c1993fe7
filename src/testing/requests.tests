// The writes that tests send, with one helper for each. A day is written whole, as "2026-01-28",
// and a write is only sent a `correction` if it's given one.
import json { Json }
import server/scenarios { Reply, TestClient }
import ../rules/rates { Band, Price }
import ../rules/units { Liters, Percent }
import ./scenes { Crew, created }

// The lines of a packaging and of a shipment, as a client sends them.
pub data KegFill is Json { keg: Text, liters: Liters }
pub data CaseRun is Json { liters_each: Liters, count: Int }
pub data CaseLine is Json { lot_id: Int, count: Int }

pub const reason: Str = "Note found in the van"

// With no day, the record is today's.
fn dated(day: Str?) -> json.Writer {
  if day is some(given) { json.object().put("day", given) } else { json.object() }
}

pub fn with_reason(take body: json.Writer, correction: Str?) -> Text {
  if correction is some(text) { body.put("correction", text).finish() } else { body.finish() }
}

// For a write that needs no body unless it's a correction.
fn call_with_reason(client: TestClient, method: Str, path: Str, correction: Str?) -> Reply {
  body = if correction is none { "" } else { with_reason(json.object(), correction) }
  client.call(method, path, body)
}

// ## Brewers

// Returns the tank's id.
pub fn add_tank(crew: Crew, name: Str) -> Int {
  created(crew.brewer.post("/tanks", json.object().put("name", name).finish())).int_at("id")
}

pub fn brew_into(
  crew: Crew,
  tank: Int,
  batch: Str,
  liters: Liters,
  abv: Percent,
  day: Str,
) -> Reply {
  body = dated(day).put("batch", batch).put("liters", liters).put("abv", abv)
  crew.brewer.post("/tanks/{tank}/brews", body.finish())
}

// Adds a tank with a batch of the same name, brewed on 2027-01-01, and returns the tank's id.
pub fn fill_tank(crew: Crew, name: Str, liters: Liters, abv: Percent) -> Int {
  id = add_tank(crew, name)
  _ = created(brew_into(crew, id, name, liters, abv, "2027-01-01"))
  id
}

pub fn transfer(
  crew: Crew,
  from: Int,
  to: Int,
  liters: Liters,
  lost: Liters = 0,
  day: Str? = none,
) -> Reply {
  body = dated(day).put("to_tank_id", to).put("liters", liters).put("lost", lost)
  crew.brewer.post("/tanks/{from}/transfers", body.finish())
}

// A packaging of 30 liters, in so many kegs that it's a long write on a slow database.
pub fn long_packaging() -> Text {
  kegs = List.filled_by(30, n => KegFill { keg: "K{n}", liters: 1 })
  json.object().put("liters", 30).put("kegs", kegs).finish()
}

pub fn undo_write_off(crew: Crew, loss_id: Int) -> Reply { crew.brewer.delete("/losses/{loss_id}") }

// ## Dispatchers

pub table ShipmentKind | path: Str {
  sale                 | "/sales"
  export               | "/exports"
}

pub type Item = keg(Text) | cases(lot_id: Int, count: Int)

// A shipment's body. It leaves out the kegs or the cases if there are none.
pub fn note(reference: Str, items: [Item], day: Str? = none, correction: Str? = none) -> Text {
  var kegs = List<Text>(), cases = List<CaseLine>()
  for item in items {
    match item {
      :keg(name) => kegs.push(name)
      :cases(lot_id, count) => cases.push(CaseLine { lot_id, count })
    }
  }

  var body = dated(day).put("reference", reference).put("customer", "Pub")
  if not kegs.is_empty() { body = body.put("kegs", kegs) }
  if not cases.is_empty() { body = body.put("cases", cases) }
  with_reason(body, correction)
}

pub fn ship(
  crew: Crew,
  kind: ShipmentKind,
  reference: Str,
  items: [Item],
  day: Str? = none,
  correction: Str? = none,
) -> Reply {
  crew.dispatcher.post(kind.path, note(reference, items, day, correction))
}

pub fn send_proof(crew: Crew, id: Int, day: Str, correction: Str? = none) -> Reply {
  body = dated(day).put("document", "MRN 26GB1")
  crew.dispatcher.post("/shipments/{id}/proof", with_reason(body, correction))
}

pub fn withdraw_proof(crew: Crew, id: Int, correction: Str? = none) -> Reply {
  call_with_reason(crew.dispatcher, "DELETE", "/shipments/{id}/proof", correction)
}

pub fn cancel(crew: Crew, id: Int, correction: Str? = none) -> Reply {
  call_with_reason(crew.dispatcher, "POST", "/shipments/{id}/cancellation", correction)
}

pub fn return_keg(crew: Crew, keg: Str, liters: Liters, day: Str) -> Reply {
  body = dated(day).put("keg", keg).put("liters", liters)
  crew.dispatcher.post("/keg-returns", body.finish())
}

pub fn undo_return(crew: Crew, removal_id: Int) -> Reply {
  crew.dispatcher.delete("/removals/{removal_id}/keg-return")
}

// ## The accountant

// All beer costs `price` a liter of alcohol.
pub fn one_band(price: Price) -> List<Band> {
  [Band { from_abv: 0, price, per: :liter_of_alcohol }]
}

// Beer up to 1.2% is free, and the rest costs `price` a liter of alcohol.
pub fn two_bands(price: Price) -> List<Band> {
  [
    Band { from_abv: 0, price: 0, per: :liter_of_beer },
    Band { from_abv: 1.21, price, per: :liter_of_alcohol },
  ]
}

pub fn table_body(bands: List<Band>, correction: Str? = none) -> Text {
  with_reason(json.object().put("bands", bands), correction)
}

pub fn put_table(crew: Crew, day: Str, bands: List<Band>, correction: Str? = none) -> Reply {
  crew.accountant.put("/rate-tables/{day}", table_body(bands, correction))
}

pub fn delete_table(crew: Crew, day: Str, correction: Str? = none) -> Reply {
  call_with_reason(crew.accountant, "DELETE", "/rate-tables/{day}", correction)
}

pub fn set_proof_days(crew: Crew, days: Int) {
  body = json.object().put("proof_days", days).finish()
  expect crew.accountant.put("/policy/exports", body).status() == 204
}

pub fn file_through(crew: Crew, last_day: Str) -> Reply {
  crew.accountant.post("/duty-returns", json.object().put("last_day", last_day).finish())
}

// Requests whose body is over the limit.
import json
import keys
import server/scenarios { Reply, TestClient, anonymous }
import ./january { draft, export, note, show_proof, table_body }
import ./packaged { with_packaged_beer }
import ./scenes { Crew, admin, created, hire, test_keys }

with scenarios
with Keys, keys.KeyChecks = test_keys()

const limit = 262_144

// Adds spaces before the body's last brace.
fn padded(body: Str, size: Int) -> Text { "{body[..body.size - 1]}{" ".repeat(size - body.size)}}" }

fn oversized(body: Str) -> Text { padded(body, limit + 1) }

// A `TestClient` always gives its body's length, so this writes the request out.
fn call_in_chunks(client: TestClient, method: Str, path: Str, body: Str) -> Reply {
  var request = "{method} {path} HTTP/1.1\r\nhost: 127.0.0.1\r\n"
  for (name, value) in client.headers { request.add("{name}: {value}\r\n") }
  request.add("content-type: application/json\r\ntransfer-encoding: chunked\r\n\r\n")
  for at in 0..body.size by 50_000 {
    chunk = body[at..].first_bytes(50_000)
    request.add("{chunk.size.to_radix(16, 1)}\r\n{chunk}\r\n")
  }

  request.add("0\r\n\r\n")
  var received = List<u8>()
  (timeout, over) = (client.timeout.ms(), client.send_duration.ms())
  scenarios.exchange(scenarios.port, request, timeout, over, edit received)
}

fn expect_too_large(reply: Reply) {
  expect (reply.status(), reply.body) == (413, `{"error":"the request is too large"}`)
}

fn due(crew: Crew) -> Text { draft(crew).json_at("due") }

fn sale() -> Text { note("S1", :keg("K2"), "01-05", none) }

test "a proof with a scan pasted into it gets 413, and can be sent again without it" {
  with_packaged_beer(crew => {
    _ = created(export(crew, "E1", :keg("K1"), "01-05", none))
    unproved = crew.dispatcher.get("/shipments/1").body
    scan = json.object().put("document", "a".repeat(300_000)).put("day", "2026-01-08")
    expect_too_large(crew.dispatcher.post("/shipments/1/proof", scan.finish()))
    expect crew.dispatcher.get("/shipments/1").body == unproved
    expect due(crew) == "50.00"

    _ = created(show_proof(crew, 1, "01-08", none))
    expect due(crew) == "0.00"
  })
}

test "a sale that's a byte over the limit gets 413, and one at the limit is taken" {
  with_packaged_beer(crew => {
    expect_too_large(crew.dispatcher.post("/sales", oversized(sale())))
    expect_too_large(call_in_chunks(crew.dispatcher, "POST", "/sales", oversized(sale())))
    expect crew.dispatcher.get("/lots?keg=K2").json_at("items.0.on_site") == "50.000"

    full = padded(sale(), limit)
    _ = created(
      if each(false, true) {
        call_in_chunks(crew.dispatcher, "POST", "/sales", full)
      } else {
        crew.dispatcher.post("/sales", full)
      }
    )
    expect due(crew) == "50.00"
  })
}

test "an oversized sale doesn't use up its idempotency key" {
  with_packaged_beer(crew => {
    client = crew.dispatcher.with_header("idempotency-key", "k")
    expect_too_large(client.post("/sales", oversized(sale())))
    _ = created(client.post("/sales", sale()))
    expect due(crew) == "50.00"
  })
}

test "an oversized tank, rate table or account isn't added" {
  with_packaged_beer(crew => {
    eve = hire("admin")
    lists = ["/tanks", "/rate-tables", "/accounts"]
    before = lists.map(path => eve.get(path).body)
    account = oversized(`{"name":"Mal","role":"admin"}`)
    expect_too_large(crew.brewer.post("/tanks", oversized(`{"name":"FV2"}`)))
    expect_too_large(
      crew.accountant.put("/rate-tables/2026-02-01", oversized(table_body(30, none)))
    )
    expect_too_large(eve.post("/accounts", account))
    expect_too_large(admin().post("/accounts", account))
    expect lists.map(path => eve.get(path).body) == before
  })
}

test "an oversized withdrawal or cancellation leaves an export exempt" {
  with_packaged_beer(crew => {
    _ = created(export(crew, "E1", :keg("K1"), "01-05", none))
    _ = created(show_proof(crew, 1, "01-08", none))
    proved = crew.dispatcher.get("/shipments/1").body
    expect_too_large(crew.dispatcher.call("DELETE", "/shipments/1/proof", oversized(`{}`)))
    expect_too_large(crew.dispatcher.post("/shipments/1/cancellation", oversized(`{}`)))
    expect crew.dispatcher.get("/shipments/1").body == proved
    expect crew.dispatcher.get("/removals/1").text_at("status") == "exempt"
  })
}

// The account that's hired after the crew.
const eve_id = 5

fn replace_eves_token() { _ = created(admin().post("/accounts/{eve_id}/token", "")) }

test "an oversized sale gets 403 from another role, and 401 with no working token" {
  with_packaged_beer(crew => {
    replaced = hire("dispatcher")
    replace_eves_token()
    clients = [crew.brewer, crew.accountant, hire("admin"), anonymous(), replaced]
    statuses = clients.map(client => client.post("/sales", oversized(sale())).status())
    expect statuses == [403, 403, 403, 401, 401]
  })
}

test "an admin's oversized request for a new token leaves her own working" {
  with_packaged_beer(_ => {
    eve = hire("admin")
    expect_too_large(eve.post("/accounts/{eve_id}/token", oversized(`{}`)))
    expect eve.get("/accounts").status() == 200
  })
}

// Requests whose body is over the limit.
import json
import keys
import tasks
import server/scenarios { Reply, TestClient, anonymous, wait }
import server/test_db
import ./roles { Role }
import ./testing/books { with_packaged_beer }
import ./testing/eve { eve_id, replace_eves_token, while_a_replacement_waits }
import ./testing/every_write { every_write, path_to, use_every_write }
import ./testing/reports { draft }
import ./testing/requests { long_packaging, note, one_band, send_proof, ship, table_body }
import ./testing/scenes { Crew, admin, created, hire, test_keys, with_crew }

with scenarios
with Keys, keys.KeyChecks = test_keys()

const limit = 262_144

// Adds spaces before the body's last brace.
fn padded(body: Str, size: Int) -> Text { "{body[..body.size - 1]}{" ".repeat(size - body.size)}}" }

fn oversized(body: Str) -> Text { padded(body, limit + 1) }

// A `TestClient` always gives its body's length, so this writes the request out.
fn call_in_chunks(client: TestClient, method: Str, path: Str, body: Str) -> Reply {
  var request = "{method} {path} HTTP/1.1\r\nhost: 127.0.0.1\r\n"
  for (name, value) in client.headers { request.add("{name}: {value}\r\n") }
  request.add("content-type: application/json\r\ntransfer-encoding: chunked\r\n\r\n")
  for at in 0..body.size by 50_000 {
    chunk = body[at..].first_bytes(50_000)
    request.add("{chunk.size.to_radix(16, 1)}\r\n{chunk}\r\n")
  }

  request.add("0\r\n\r\n")
  var received = List<u8>()
  (timeout, over) = (client.timeout.ms(), client.send_duration.ms())
  scenarios.exchange(scenarios.port, request, timeout, over, edit received)
}

fn expect_too_large(reply: Reply) {
  expect (reply.status(), reply.body) == (413, `{"error":"the request is too large"}`)
}

fn due(crew: Crew) -> Text { draft(crew).json_at("due") }

fn sale() -> Text { note("S1", [:keg("K2")], "2026-01-05") }

test "a proof with a scan pasted into it gets 413, and can be sent again without it" {
  with_packaged_beer(crew => {
    _ = created(ship(crew, :export, "E1", [:keg("K1")], "2026-01-05"))
    unproved = crew.dispatcher.get("/shipments/1").body
    scan = json.object().put("document", "a".repeat(300_000)).put("day", "2026-01-08")
    expect_too_large(crew.dispatcher.post("/shipments/1/proof", scan.finish()))
    expect crew.dispatcher.get("/shipments/1").body == unproved
    expect due(crew) == "50.00"

    _ = created(send_proof(crew, 1, "2026-01-08"))
    expect due(crew) == "0.00"
  })
}

test "a sale that's a byte over the limit gets 413, and one at the limit is taken" {
  with_packaged_beer(crew => {
    expect_too_large(crew.dispatcher.post("/sales", oversized(sale())))
    expect_too_large(call_in_chunks(crew.dispatcher, "POST", "/sales", oversized(sale())))
    expect crew.dispatcher.get("/lots?keg=K2").json_at("items.0.on_site") == "50.000"

    full = padded(sale(), limit)
    _ = created(
      if each(false, true) {
        call_in_chunks(crew.dispatcher, "POST", "/sales", full)
      } else {
        crew.dispatcher.post("/sales", full)
      }
    )
    expect due(crew) == "50.00"
  })
}

test "an oversized sale doesn't use up its idempotency key" {
  with_packaged_beer(crew => {
    client = crew.dispatcher.with_header("idempotency-key", "k")
    expect_too_large(client.post("/sales", oversized(sale())))
    _ = created(client.post("/sales", sale()))
    expect due(crew) == "50.00"
  })
}

test "an oversized tank, rate table or account isn't added" {
  with_packaged_beer(crew => {
    client = hire("admin")
    lists = ["/tanks", "/rate-tables", "/accounts"]
    before = lists.map(path => client.get(path).body)
    account = oversized(`{"name":"Mal","role":"admin"}`)
    expect_too_large(crew.brewer.post("/tanks", oversized(`{"name":"FV2"}`)))
    expect_too_large(
      crew.accountant.put("/rate-tables/2026-02-01", oversized(table_body(one_band(30))))
    )
    expect_too_large(client.post("/accounts", account))
    expect_too_large(admin().post("/accounts", account))
    expect lists.map(path => client.get(path).body) == before
  })
}

test "an oversized withdrawal or cancellation leaves an export exempt" {
  with_packaged_beer(crew => {
    _ = created(ship(crew, :export, "E1", [:keg("K1")], "2026-01-05"))
    _ = created(send_proof(crew, 1, "2026-01-08"))
    proved = crew.dispatcher.get("/shipments/1").body
    expect_too_large(crew.dispatcher.call("DELETE", "/shipments/1/proof", oversized(`{}`)))
    expect_too_large(crew.dispatcher.post("/shipments/1/cancellation", oversized(`{}`)))
    expect crew.dispatcher.get("/shipments/1").body == proved
    expect crew.dispatcher.get("/removals/1").text_at("status") == "exempt"
  })
}

test "an oversized sale gets 403 from another role, and 401 with no working token" {
  with_packaged_beer(crew => {
    replaced = hire("dispatcher")
    _ = replace_eves_token()
    clients = [crew.brewer, crew.accountant, hire("admin"), anonymous(), replaced]
    statuses = clients.map(client => client.post("/sales", oversized(sale())).status())
    expect statuses == [403, 403, 403, 401, 401]
  })
}

test "an admin's oversized request for a new token leaves her own working" {
  with_packaged_beer(_ => {
    client = hire("admin")
    expect_too_large(client.post("/accounts/{eve_id}/token", oversized(`{}`)))
    expect client.get("/accounts").status() == 200
  })
}

table Sending      | is_chunked: Bool | has_key: Bool {
  whole            | false            | false
  whole_with_key   | false            | true
  chunked          | true             | false
  chunked_with_key | true             | true
}

fn Sending.call(self, client: TestClient, method: Str, path: Str, body: Str) -> Reply {
  sender = if @has_key {
    client.with_header("idempotency-key", "{method}{path}")
  } else {
    copy client
  }

  if @is_chunked {
    call_in_chunks(sender, method, path, body)
  } else {
    sender.call(method, path, body)
  }
}

// Every row of every table, including the library's.
fn all_rows() -> List<List<Text?>> {
  test_db.rows("""
    select query_to_xml(format('select * from %I row order by row::text', tablename), false, true, '')
    from pg_tables where schemaname = current_schema() order by tablename
    """)
}

test "every oversized write gets 401, 403 or 413, and changes nothing" {
  set_time_limit(5m)
  with_crew(crew => {
    replaced = hire("dispatcher")
    _ = replace_eves_token()
    callers = [crew.brewer, crew.dispatcher, crew.accountant, hire("admin"), admin()]

    // Only the size should make a difference, so a small request shows who may make each write.
    var answers = List<(TestClient, Text, Text, Int)>()
    for (method, pattern) in every_write() {
      for client in [anonymous(), copy replaced] { answers.push((client, method, pattern, 401)) }
      for client in callers {
        is_refused = client.call(method, path_to(pattern, 999), `{}`).status() == 403
        answers.push((client, method, pattern, if is_refused { 403 } else { 413 }))
      }
    }

    use_every_write(crew, "Ann")
    before = all_rows()
    (sending, body) = (each(Sending.all), oversized(`{}`))
    for (client, method, pattern, status) in answers {
      reply = sending.call(client, method, path_to(pattern, 1), body)
      expect (client.name, method, pattern, reply.status())
        == (client.name, method, pattern, status)
      if status == 413 { expect_too_large(reply) }
    }

    expect all_rows() == before
  })
}

test "every write at the limit gets the answer that a small one does" {
  set_time_limit(5m)
  with_crew(_ => {
    (client, sending) = (hire(each(Role.all).name), each(Sending.whole, Sending.chunked))
    for (method, pattern) in every_write() {
      path = path_to(pattern, 999)
      small = client.call(method, path, `{}`)
      full = sending.call(client, method, path, padded(`{}`, limit))
      expect (method, pattern, full.status(), full.body)
        == (method, pattern, small.status(), small.body)
    }
  })
}

// A body in chunks isn't known to be too large until most of it has come.
test "an oversized write gets 401 if its token is replaced while it's being sent" {
  with_packaged_beer(crew => {
    client = hire(each("dispatcher", "brewer")).with_slow_body(each(1s, 10s))
    (_, reply) = tasks.all(
      () => {
        wait(100ms)
        _ = replace_eves_token()
      },
      () => call_in_chunks(client, "POST", "/sales", oversized(sale())),
    )

    expect reply.status() == 401 and due(crew) == "0.00"
  })
}

test "an oversized write isn't held up by a replacement that's waiting for a long write" {
  with_crew(crew => {
    while_a_replacement_waits(crew, brewer => {
      expect_too_large(brewer.post("/tanks/1/packagings", oversized(long_packaging())))
      expect brewer.get("/tanks").status() == 200  // The token hasn't been replaced yet.
    })
  })
}

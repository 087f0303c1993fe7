// Writes that are under way when their token is replaced.
import keys
import tasks
import server/scenarios { Reply, TestClient, wait }
import server/test_db
import ./roles { Role }
import ./testing/books { stock_up }
import ./testing/eve { eve_id, replace_eves_token, while_a_replacement_waits }
import ./testing/every_write { every_write, path_to }
import ./testing/scenes { admin, created, hire, test_keys, with_crew, with_token }

with scenarios
with Keys, keys.KeyChecks = test_keys()

// Sends the request's headers, calls `meanwhile`, and ends the body a second after that.
fn hold(client: TestClient, method: Str, path: Str, body: Str, meanwhile: fn()) -> Reply {
  (_, reply) = tasks.all(
    () => {
      wait(100ms)
      meanwhile()
    },
    () => client.with_slow_body(1100ms).call(method, path, body),
  )

  reply
}

test "a replaced token can't get itself a new one" {
  with_crew(_ => {
    var rightful = admin()
    reply = hold(hire("admin"), "POST", "/accounts/{eve_id}/token", `{}`, () => {
      rightful = replace_eves_token()
    })

    expect reply.status() == 401
    expect rightful.get("/accounts").status() == 200
  })
}

// `shown_at` lists what the write changes.
table Write | role: Role  | route: Str                    | shown_at: Str  | body: Str {
  account   | :admin      | "POST /accounts"              | "/accounts"    | `{"name":"Mal","role":"admin"}`
  rates     | :accountant | "PUT /rate-tables/2027-02-01" | "/rate-tables" | `{"bands":[{"from_abv":0,"price":0,"per":"liter_of_beer"}]}`
  tank      | :brewer     | "POST /tanks"                 | "/tanks"       | `{"name":"FV9"}`
  sale      | :dispatcher | "POST /sales"                 | "/shipments"   | `{"reference":"S","customer":"Pub","kegs":["K1"]}`
}

fn Write.send(self, client: TestClient) -> Reply {
  [method, path] = @route.words().list() else panic("a route is a method and a path")
  client.call(method, path, @body)
}

fn Write.hold(self, client: TestClient, meanwhile: fn()) -> Reply {
  [method, path] = @route.words().list() else panic("a route is a method and a path")
  hold(client, method, path, @body, meanwhile)
}

test "a held write gets 401 if its token is replaced, and is taken if it isn't" {
  with_crew(crew => {
    stock_up(crew)
    write = each(Write.all)
    var client = hire(write.role.name)
    before = admin().get(write.shown_at).body
    expect write.hold(copy client, () => client = replace_eves_token()).status() == 401
    expect admin().get(write.shown_at).body == before

    expect write.hold(client, () => {}).status() is 201 | 204
    expect admin().get(write.shown_at).body != before
  })
}

test "an admin can replace her own token" {
  with_crew(_ => {
    first = hire("admin")
    token =
      created(hold(first, "POST", "/accounts/{eve_id}/token", `{}`, () => {})).text_at("token")
    expect first.get("/accounts").status() == 401
    expect with_token("Eve", token).get("/accounts").status() == 200
  })
}

test "ADMIN_TOKEN isn't ended by replacing its account's own token" {
  with_crew(_ => {
    reply =
      Write.account.hold(admin(), () => { _ = created(admin().post("/accounts/1/token", "")) })
    expect reply.status() == 201
  })
}

test "every write gets 401 if its token is replaced before its body ends" {
  set_time_limit(120s)
  with_crew(_ => {
    role = each(Role.all)
    var client = hire(role.name), tried = 0
    for (method, pattern) in every_write() {
      path = path_to(pattern, 999)
      if client.call(method, path, `{}`).status() == 403 { continue }

      reply = hold(copy client, method, path, `{}`, () => client = replace_eves_token())
      expect (method, pattern, reply.status()) == (method, pattern, 401)
      tried += 1
    }

    expect tried > 0
  })
}

// Counts the rows that any `Write` adds.
fn saved_rows() -> List<List<Text?>> {
  test_db.rows("""
    select (select count(*) from account), (select count(*) from rate_band),
      (select count(*) from tank), (select count(*) from shipment)
    """)
}

// The database is slow, so the replacement meets each of the write's statements in turn.
test "nothing is saved with a token once its replacement is answered" {
  set_time_limit(5m)
  with_crew(crew => {
    stock_up(crew)
    write = each(Write.all)
    client = hire(write.role.name)
    before = saved_rows()
    scenarios.set_peer("sql", :slow(50ms))

    head_start = each(-200ms, -100ms, -50ms, 0ms, 50ms, 100ms, 200ms)
    (when_answered, reply) = tasks.all(
      () => {
        wait(200ms + head_start)
        _ = replace_eves_token()
        saved_rows()
      },
      () => {
        wait(200ms)
        write.send(client)
      },
    )

    expect saved_rows() == when_answered
    expect if when_answered == before { reply.status() == 401 } else { reply.status() is 201 | 204 }
  })
}

test "a token that's always in use can still be replaced" {
  set_time_limit(120s)
  with_crew(_ => {
    intruder = hire("brewer")
    scenarios.set_peer("sql", :slow(50ms))
    (_, last_statuses) = tasks.all(
      () => {
        wait(1s)
        _ = replace_eves_token()
      },
      () => tasks.map_index(4, at => {
        wait(70ms * at)
        var status = 0
        for count in 0..20 {
          status = intruder.post("/tanks", "\{\"name\":\"{at} {count}\"}").status()
        }

        status
      }),
    )

    expect last_statuses == [401, 401, 401, 401]
  })
}

test "a replacement waits for a long write, and a write that waits for it in turn gets 401" {
  with_crew(crew => {
    while_a_replacement_waits(crew, brewer => { expect Write.tank.send(brewer).status() == 401 })
  })
}

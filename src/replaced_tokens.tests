// Writes that are under way when their token is replaced.
import keys
import tasks
import server/scenarios { Reply, TestClient, wait }
import ./access { Role }
import ./scenes { admin, created, hire, stock_up, test_keys, with_crew, with_token }

with scenarios
with Keys, keys.KeyChecks = test_keys()

// The account that's hired after the crew.
const eve = 5

fn replace_eves_token() -> TestClient {
  with_token("Eve", created(admin().post("/accounts/{eve}/token", "")).text_at("token"))
}

// Sends the request's headers, calls `meanwhile`, and ends the body a second after that.
fn hold(client: TestClient, method: Str, path: Str, body: Str, meanwhile: fn()) -> Reply {
  (_, reply) = tasks.all(
    () => {
      wait(100ms)
      meanwhile()
    },
    () => client.with_slow_body(1100ms).call(method, path, body),
  )

  reply
}

test "a replaced token can't get itself a new one" {
  with_crew(_ => {
    var rightful = admin()
    reply = hold(hire("admin"), "POST", "/accounts/{eve}/token", `{}`, () => {
      rightful = replace_eves_token()
    })

    expect reply.status() == 401
    expect rightful.get("/accounts").status() == 200
  })
}

// `shown_at` lists what the write changes.
table Write | role: Role  | route: Str                    | shown_at: Str  | body: Str {
  account   | :admin      | "POST /accounts"              | "/accounts"    | `{"name":"Mal","role":"admin"}`
  rates     | :accountant | "PUT /rate-tables/2027-02-01" | "/rate-tables" | `{"bands":[{"from_abv":0,"price":0,"per":"liter_of_beer"}]}`
  tank      | :brewer     | "POST /tanks"                 | "/tanks"       | `{"name":"FV9"}`
  sale      | :dispatcher | "POST /sales"                 | "/shipments"   | `{"reference":"S","customer":"Pub","kegs":["K1"]}`
}

fn Write.hold(self, client: TestClient, meanwhile: fn()) -> Reply {
  [method, path] = @route.words().list() else panic("a route is a method and a path")
  hold(client, method, path, @body, meanwhile)
}

test "a held write gets 401 if its token is replaced, and is taken if it isn't" {
  with_crew(crew => {
    stock_up(crew)
    write = each(Write.all)
    var client = hire(write.role.name)
    before = admin().get(write.shown_at).body
    expect write.hold(copy client, () => client = replace_eves_token()).status() == 401
    expect admin().get(write.shown_at).body == before

    expect write.hold(client, () => {}).status() is 201 | 204
    expect admin().get(write.shown_at).body != before
  })
}

test "an admin can replace her own token" {
  with_crew(_ => {
    first = hire("admin")
    token = created(hold(first, "POST", "/accounts/{eve}/token", `{}`, () => {})).text_at("token")
    expect first.get("/accounts").status() == 401
    expect with_token("Eve", token).get("/accounts").status() == 200
  })
}

test "ADMIN_TOKEN isn't ended by replacing its account's own token" {
  with_crew(_ => {
    reply =
      Write.account.hold(admin(), () => { _ = created(admin().post("/accounts/1/token", "")) })
    expect reply.status() == 201
  })
}

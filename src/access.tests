import keys
import server/access_test { Customer }
import server/request_search
import server/scenarios { anonymous }
import ./roles { Role }
import ./testing/books { with_packaged_beer }
import ./testing/every_write { use_every_write }
import ./testing/scenes { admin, hire_crew, test_keys, with_crew, with_server }

with scenarios
with Keys, keys.KeyChecks = test_keys()

fn writes_of(role: Role) -> List<Str> {
  match role {
    :brewer => [
      "POST /tanks",
      "POST /tanks/1/brews",
      "POST /tanks/1/tests",
      "POST /tanks/1/transfers",
      "POST /tanks/1/packagings",
      "POST /tanks/1/write-offs",
      "POST /lots/1/write-offs",
      "PUT /losses/1/explanation",
      "DELETE /losses/1",
    ]
    :dispatcher => [
      "POST /sales",
      "POST /exports",
      "POST /shipments/1/proof",
      "DELETE /shipments/1/proof",
      "POST /shipments/1/cancellation",
      "POST /keg-returns",
      "DELETE /removals/1/keg-return",
    ]
    :accountant => [
      "PUT /rate-tables/2027-01-01",
      "DELETE /rate-tables/2027-01-01",
      "PUT /policy/losses",
      "PUT /policy/exports",
      "POST /duty-returns",
    ]
    :admin => ["POST /accounts", "POST /accounts/9/token"]
  }
}

fn status_of(client: scenarios.TestClient, route: Str) -> Int {
  reply = match route.words().list() {
    ["POST", path] => client.post(path, "")
    ["PUT", path] => client.put(path, "")
    ["DELETE", path] => client.delete(path)
    else => panic("that isn't a write")
  }

  reply.status()
}

test "each write is open to one role" {
  with_crew(crew => {
    clients = [crew.brewer, crew.dispatcher, crew.accountant, admin()]
    for owner in Role.all {
      for route in writes_of(owner) {
        expect status_of(anonymous(), route) == 401
        for role in Role.all {
          expect (status_of(clients[Int(role)], route) == 403) == (role != owner)
        }
      }
    }
  })
}

// Every write but these, so a new one is refused to everyone until it's given to a role here.
fn writes_except(paths: Str) -> Text { "POST PUT PATCH DELETE /* except {paths}" }

fn set_up_roles(name: Str) -> Customer {
  crew = hire_crew()
  use_every_write(crew, name)
  Customer {
    people: [crew.brewer, crew.dispatcher, crew.accountant, admin()],
    refused: [
      (crew.brewer, writes_except("/tanks/* /lots/:id/write-offs /losses/*")),
      (
        crew.dispatcher,
        writes_except("/sales /exports /shipments/* /keg-returns /removals/:id/keg-return"),
      ),
      (crew.accountant, writes_except("/rate-tables/:day /policy/* /duty-returns")),
      (admin(), writes_except("/accounts/*")),
    ],
  }
}

test "no route lets one role do another's work" {
  set_time_limit(5m)
  access_test.run(with_server, set_up_roles, [:shared("/*")])
}

test "no request breaks a rule of the database's, or gets a 500" (seed: request_search.Seed) {
  set_time_limit(5m)
  request_search.run(with_server, seed, set_up_roles, requests: 200)
}

test "the books are closed to strangers" {
  with_crew(crew => {
    lists = [
      "/tanks", "/lots", "/losses", "/shipments", "/removals", "/rate-tables", "/policy/losses",
      "/policy/exports", "/duty-returns", "/duty-returns/draft", "/duty-entries",
    ]
    for path in lists {
      expect anonymous().get(path).status() == 401 and crew.brewer.get(path).status() == 200
    }
  })
}

test "the health check needs no token" {
  with_packaged_beer(_ => { expect anonymous().get("/healthz").status() == 200 })
}

import server/scenarios { anonymous }
import ./scenes { admin, test_keys, with_crew }

with scenarios
with Keys, KeyChecks = test_keys()

fn writes_of(role: Role) -> List<Str> {
  match role {
    :brewer => [
      "POST /tanks",
      "POST /tanks/1/brews",
      "POST /tanks/1/tests",
      "POST /tanks/1/transfers",
      "POST /tanks/1/packagings",
      "POST /tanks/1/write-offs",
      "POST /lots/1/write-offs",
      "PUT /losses/1/explanation",
    ]
    :dispatcher => [
      "POST /sales",
      "POST /exports",
      "POST /shipments/1/proof",
      "POST /shipments/1/cancellation",
      "POST /keg-returns",
    ]
    :accountant => [
      "PUT /rate-tables/2027-01-01",
      "DELETE /rate-tables/2027-01-01",
      "PUT /policy/losses",
      "PUT /policy/exports",
      "POST /duty-returns",
    ]
    :admin => ["POST /accounts", "POST /accounts/9/token"]
  }
}

fn status_of(client: scenarios.TestClient, route: Str) -> Int {
  reply = match route.words().list() {
    ["POST", path] => client.post(path, "")
    ["PUT", path] => client.put(path, "")
    ["DELETE", path] => client.delete(path)
    else => panic("that isn't a write")
  }

  reply.status()
}

test "each write is open to one role" {
  with_crew(crew => {
    clients = [crew.brewer, crew.dispatcher, crew.accountant, admin()]
    for owner in Role.all {
      for route in writes_of(owner) {
        expect status_of(anonymous(), route) == 401
        for role in Role.all {
          expect (status_of(clients[Int(role)], route) == 403) == (role != owner)
        }
      }
    }
  })
}

test "the books are closed to strangers" {
  with_crew(crew => {
    lists = [
      "/tanks", "/lots", "/losses", "/shipments", "/removals", "/rate-tables", "/policy/losses",
      "/policy/exports", "/duty-returns", "/duty-returns/draft", "/duty-entries",
    ]
    for path in lists {
      expect anonymous().get(path).status() == 401 and crew.brewer.get(path).status() == 200
    }
  })
}

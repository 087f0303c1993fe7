import json { Json }
import keys
import server/scenarios { TestClient, anonymous }
import ./roles { Role }
import ./testing/reports { list }
import ./testing/scenes { admin, created, issue_token, test_keys, with_crew, with_server }

with scenarios
with Keys, keys.KeyChecks = test_keys()

test "only the admin hands out tokens, and a new token ends the last one" {
  with_crew(crew => {
    expect anonymous().post("/accounts/2/token", "").status() == 401
    expect crew.brewer.post("/accounts/2/token", "").status() == 403
    expect crew.accountant.post("/accounts/2/token", "").status() == 403
    expect admin().post("/accounts/2/token", "").status() == 201
    expect crew.brewer.post("/accounts/2/token", "").status() == 401
  })
}

test "the admin lists every account, and sees which have a token" {
  with_server(() => {
    _ = created(admin().post("/accounts", `{"name":"Bea","role":"brewer"}`))
    _ = created(admin().post("/accounts/2/token", ""))
    _ = created(admin().post("/accounts", `{"name":"Eve","role":"admin"}`))
    accounts = [
      `{"id":1,"name":"admin","role":"admin","has_token":false}`,
      `{"id":2,"name":"Bea","role":"brewer","has_token":true}`,
      `{"id":3,"name":"Eve","role":"admin","has_token":false}`,
    ]
    expect admin().get("/accounts").json_at("items") == "[{accounts.join(",")}]"

    first = admin().get("/accounts?limit=2")
    expect first.json_at("items") == "[{accounts[..2].join(",")}]"
    expect admin().get("/accounts?limit=2&after={first.text_at("next")}").json_at("items")
      == "[{accounts[2]}]"
  })
}

test "only an admin lists the accounts" {
  with_crew(crew => {
    expect anonymous().get("/accounts").status() == 401
    for client in [crew.brewer, crew.dispatcher, crew.accountant] {
      expect client.get("/accounts").status() == 403
    }
  })
}

data Listed is Json { id: Int, role: Role, has_token: Bool }

// Each is a role, and whether the intruder issues the account's token.
type Planted = List<(Role, Bool)> where it.size <= 6

test "replacing the listed tokens locks out an intruder, whatever they added" (planted: Planted) {
  set_time_limit(120s)
  with_server(() => {
    var intruder = issue_token(admin(), 1)
    var stolen: List<TestClient> = [intruder]
    for (role, has_token) in planted {
      body = json.object().put("name", "admin").put("role", role).finish()
      id = created(intruder.post("/accounts", body)).int_at("id")
      if not has_token { continue }
      stolen.push(issue_token(intruder, id))
      if role == :admin { intruder = stolen[stolen.size - 1] }
    }

    accounts = list<Listed>(admin(), "/accounts?limit=2")
    expect accounts.map(account => (account.role, account.has_token))
      == [(Role.admin, true)] + planted
    for client in stolen { expect client.get("/tanks").status() == 200 }
    for account in accounts.filter(listed => listed.has_token) {
      _ = issue_token(admin(), account.id)
    }

    for client in stolen { expect client.get("/tanks").status() == 401 }
  })
}

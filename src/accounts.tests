import keys
import server/scenarios { anonymous }
import ./scenes { admin, created, test_keys, with_crew, with_server }

with scenarios
with Keys, keys.KeyChecks = test_keys()

test "only the admin hands out tokens, and a new token ends the last one" {
  with_crew(crew => {
    expect anonymous().post("/accounts/2/token", "").status() == 401
    expect crew.brewer.post("/accounts/2/token", "").status() == 403
    expect crew.accountant.post("/accounts/2/token", "").status() == 403
    expect admin().post("/accounts/2/token", "").status() == 201
    expect crew.brewer.post("/accounts/2/token", "").status() == 401
  })
}

test "the admin lists every account, and sees which have a token" {
  with_server(() => {
    _ = created(admin().post("/accounts", `{"name":"Bea","role":"brewer"}`))
    _ = created(admin().post("/accounts/2/token", ""))
    _ = created(admin().post("/accounts", `{"name":"Eve","role":"admin"}`))
    accounts = [
      `{"id":1,"name":"admin","role":"admin","has_token":false}`,
      `{"id":2,"name":"Bea","role":"brewer","has_token":true}`,
      `{"id":3,"name":"Eve","role":"admin","has_token":false}`,
    ]
    expect admin().get("/accounts").json_at("items") == "[{accounts.join(",")}]"

    first = admin().get("/accounts?limit=2")
    expect first.json_at("items") == "[{accounts[..2].join(",")}]"
    expect admin().get("/accounts?limit=2&after={first.text_at("next")}").json_at("items")
      == "[{accounts[2]}]"
  })
}

test "only an admin lists the accounts" {
  with_crew(crew => {
    expect anonymous().get("/accounts").status() == 401
    for client in [crew.brewer, crew.dispatcher, crew.accountant] {
      expect client.get("/accounts").status() == 403
    }
  })
}

import keys
import server/scenarios { anonymous }
import ./scenes { admin, test_keys, with_crew }

with scenarios
with Keys, keys.KeyChecks = test_keys()

test "only the admin hands out tokens, and a new token ends the last one" {
  with_crew(crew => {
    expect anonymous().post("/accounts/2/token", "").status() == 401
    expect crew.brewer.post("/accounts/2/token", "").status() == 403
    expect crew.accountant.post("/accounts/2/token", "").status() == 403
    expect admin().post("/accounts/2/token", "").status() == 201
    expect crew.brewer.post("/accounts/2/token", "").status() == 401
  })
}

import keys
import server/scenarios
import ./testing/requests { set_proof_days }
import ./testing/scenes { test_keys, with_crew }

with scenarios
with Keys, keys.KeyChecks = test_keys()

test "the days for proof are 90 at first, and can be from 0 to 36,500" {
  with_crew(crew => {
    expect crew.brewer.get("/policy/exports").int_at("proof_days") == 90
    for days in [0, 36_500] {
      set_proof_days(crew, days)
      expect crew.brewer.get("/policy/exports").int_at("proof_days") == days
    }

    for body in [`{"proof_days":-1}`, `{"proof_days":36501}`] {
      expect crew.accountant.put("/policy/exports", body).status() == 400
      expect crew.brewer.get("/policy/exports").int_at("proof_days") == 36_500
    }
  })
}

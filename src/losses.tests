import keys
import server/scenarios
import ./scenes { created, fill_tank, refusal, test_keys, with_crew }

with scenarios
with Keys, keys.KeyChecks = test_keys()

test "a write-off is listed until a brewer explains it" {
  with_crew(crew => {
    path = "/tanks/{fill_tank(crew, "FV1", 100, 5)}/write-offs"
    expect refusal(crew.brewer.post(path, `{"liters":100.001}`)) == "not_enough_beer"
    written_off = created(crew.brewer.post(path, `{"liters":1}`))
    expect written_off.json_at("tank.liters") == "99.000"

    unexplained = "/losses?is_excessive=true&is_explained=false"
    expect crew.accountant.get(unexplained).json_at("items.0.lost") == "1.000"

    explanation = "/losses/{written_off.int_at("loss.id")}/explanation"
    expect crew.brewer.put(explanation, `{"text":" \u00a0"}`).status() == 400
    expect crew.brewer.put(explanation, `{"text":"A valve leaked."}`).status() == 204
    expect crew.accountant.get(unexplained).int_at("items.size") == 0
    expect crew.accountant.get("/losses").text_at("items.0.explanation") == "A valve leaked."
  })
}

test "the accountant sets the allowances" {
  with_crew(crew => {
    allowances = `{"transfer_allowance":1.50,"packaging_allowance":4.00}`
    expect crew.brewer.put("/policy/losses", allowances).status() == 403
    expect crew.accountant.put("/policy/losses", allowances).status() == 204
    expect crew.brewer.get("/policy/losses").body == allowances
  })
}

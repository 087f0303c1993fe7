import keys
import server/scenarios
import ./testing/books { stock_up }
import ./testing/requests { file_through, fill_tank }
import ./testing/scenes { created, refusal, test_keys, with_crew }

with scenarios
with Keys, keys.KeyChecks = test_keys()

test "a write-off is listed until a brewer explains it" {
  with_crew(crew => {
    path = "/tanks/{fill_tank(crew, "FV1", 100, 5)}/write-offs"
    expect refusal(crew.brewer.post(path, `{"liters":100.001}`)) == "not_enough_beer"
    written_off = created(crew.brewer.post(path, `{"liters":1}`))
    expect written_off.json_at("tank.liters") == "99.000"

    unexplained = "/losses?is_excessive=true&is_explained=false"
    expect crew.accountant.get(unexplained).json_at("items.0.lost") == "1.000"

    explanation = "/losses/{written_off.int_at("loss.id")}/explanation"
    expect crew.brewer.put(explanation, `{"text":" \u00a0"}`).status() == 400
    expect crew.brewer.put(explanation, `{"text":"A valve leaked."}`).status() == 204
    expect crew.accountant.get(unexplained).int_at("items.size") == 0
    expect crew.accountant.get("/losses").text_at("items.0.explanation") == "A valve leaked."
  })
}

test "the smallest write-off is on the return, and needs an explanation" {
  with_crew(crew => {
    stock_up(crew)
    path = each("/tanks/1/write-offs", "/lots/1/write-offs", "/lots/3/write-offs")
    _ = created(crew.brewer.post(path, `{"liters":0.001,"day":"2027-01-31"}`))

    listed = `{"id":1,"day":"2027-01-31","batch_id":1,"stage":"write_off",`
      + `"handled":0.001,"lost":0.001,"allowance":0.00,"is_excessive":true}`
    expect crew.accountant.get("/duty-returns/draft").json_at("excessive_losses") == "[{listed}]"
    expect refusal(file_through(crew, "2027-01-31")) == "unexplained_loss"
  })
}

test "an explanation of only zero-width spaces doesn't let a return be filed" {
  with_crew(crew => {
    stock_up(crew)
    _ = created(crew.brewer.post("/tanks/1/write-offs", `{"liters":800,"day":"2027-01-31"}`))
    for body in [`{"text":"\u200b"}`, `{"text":"\ufeff"}`, `{"text":" \u2060\u0085\n"}`] {
      expect crew.brewer.put("/losses/1/explanation", body).status() == 400
    }

    expect refusal(file_through(crew, "2027-01-31")) == "unexplained_loss"
  })
}

test "the accountant sets the allowances" {
  with_crew(crew => {
    allowances = `{"transfer_allowance":1.50,"packaging_allowance":4.00}`
    expect crew.brewer.put("/policy/losses", allowances).status() == 403
    expect crew.accountant.put("/policy/losses", allowances).status() == 204
    expect crew.brewer.get("/policy/losses").body == allowances
  })
}

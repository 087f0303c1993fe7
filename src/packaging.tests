import keys
import server/scenarios
import ./testing/books { with_packaged_beer }
import ./testing/reports { list }
import ./testing/requests { add_tank, brew_into, fill_tank }
import ./testing/scenes { Crew, created, refusal, test_keys, with_crew }

with scenarios
with Keys, keys.KeyChecks = test_keys()

const one_keg: Str = `{"liters":50,"kegs":[{"keg":"K1","liters":50}]}`

test "packaging makes lots of the tank's strength, and the rest is a loss" {
  with_crew(crew => {
    tank = fill_tank(crew, "FV1", 500, 4.5)
    run =
      `{"liters":200,"kegs":[{"keg":"K1","liters":50}],"cases":[{"liters_each":7.92,"count":18}]}`
    packaged = created(crew.brewer.post("/tanks/{tank}/packagings", run))
    expect packaged.json_at("tank.liters") == "300.000"
    expect packaged.json_at("lots.1.on_site") == "142.560"
    expect packaged.json_at("loss.lost") == "7.440"
    expect packaged.json_at("loss.is_excessive") == "true"

    _ = created(crew.brewer.post("/tanks/{tank}/tests", `{"abv":6}`))
    expect crew.brewer.get("/lots?keg=K1").json_at("items.0.abv") == "4.50"
  })
}

test "beer has to be there, and tested, to be packaged" {
  with_crew(crew => {
    tank = "/tanks/{crew.brewer.post("/tanks", `{"name":"FV1"}`).int_at("id")}"
    _ = created(crew.brewer.post("{tank}/brews", `{"batch":"A","liters":49}`))
    expect refusal(crew.brewer.post("{tank}/packagings", one_keg)) == "untested"
    _ = created(crew.brewer.post("{tank}/tests", `{"abv":5}`))
    expect refusal(crew.brewer.post("{tank}/packagings", one_keg)) == "not_enough_beer"

    too_much = `{"liters":49,"cases":[{"liters_each":1000000,"count":1000000}]}`
    expect crew.brewer.post("{tank}/packagings", too_much).status() == 400
  })
}

test "a keg is filled again only once it's empty" {
  with_crew(crew => {
    path = "/tanks/{fill_tank(crew, "FV1", 500, 5)}/packagings"
    twice = `{"liters":2,"kegs":[{"keg":"K1","liters":1},{"keg":"K1","liters":1}]}`
    expect refusal(crew.brewer.post(path, twice)) == "keg_in_use"

    write_offs = "/lots/{crew.brewer.post(path, one_keg).int_at("lots.0.id")}/write-offs"
    expect refusal(crew.brewer.post(path, one_keg)) == "keg_in_use"
    expect refusal(crew.brewer.post(write_offs, `{"liters":51}`)) == "not_in_stock"
    expect crew.brewer.post(write_offs, `{"liters":50}`).json_at("is_excessive") == "true"
    expect crew.brewer.post(path, one_keg).json_at("tank.liters") == "400.000"
    expect crew.brewer.get("/lots?in_stock=true").int_at("items.size") == 1
  })
}

data Listed is Json { keg: Text? }

fn kegs_of(crew: Crew, batch_id: Int) -> List<Text> {
  list<Listed>(crew.brewer, "/lots?batch_id={batch_id}").map(lot => lot.keg else "cases")
}

test "lots are listed by their batch" {
  with_packaged_beer(crew => {
    fv2 = add_tank(crew, "FV2")
    stout = created(brew_into(crew, fv2, "Stout", 100, 8, "2026-01-03")).int_at("batch_id")
    run = `{"liters":50,"kegs":[{"keg":"K4","liters":50}],"day":"2026-01-03"}`
    _ = created(crew.brewer.post("/tanks/{fv2}/packagings", run))

    expect kegs_of(crew, 1) == ["K1", "K2", "K3", "cases"]
    expect kegs_of(crew, stout) == ["K4"]
    expect kegs_of(crew, 999) == []
  })
}

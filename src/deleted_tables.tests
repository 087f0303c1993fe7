// Deleting a rate table on a filed day. A keg's duty is 2.5 times the price.
import keys
import server/scenarios
import ./testing/books { with_packaged_beer }
import ./testing/reports { as_filed, draft, lines, refusal_to, total_due, totals }
import ./testing/requests {
  cancel, delete_table, file_through, one_band, put_table, reason, return_keg, ship, table_body,
}
import ./testing/scenes { Crew, created, race, refusal, test_keys }

with scenarios
with Keys, keys.KeyChecks = test_keys()

test "a table on the wrong day is deleted as a correction, and the one before it covers its days" {
  with_packaged_beer(crew => {
    expect put_table(crew, "2026-01-15", one_band(30)).status() == 204
    _ = created(ship(crew, :sale, "S1", [:keg("K1")], "2026-01-20"))
    expect created(file_through(crew, "2026-01-31")).json_at("due") == "75.00"
    filed = as_filed(crew)

    expect refusal_to(crew, () => delete_table(crew, "2026-01-15")) == "period_filed"
    expect delete_table(crew, "2026-01-15", reason).status() == 204
    statement = draft(crew)
    expect statement.int_at("corrections.size") == 1
    expect statement.text_at("corrections.0.kind") == "rate_table"
    expect statement.text_at("corrections.0.starts_on") == "2026-01-15"
    expect statement.json_at("corrections.0.amount") == "-25.00"
    expect lines(statement) == ["sale 20 50 2.5 50.00", "sale 30 -50 -2.5 -75.00"]

    expect put_table(crew, "2026-01-01", one_band(21), reason).status() == 204
    expect crew.accountant.get("/removals/1").json_at("charge.amount") == "52.50"
    expect draft(crew).json_at("due") == "-22.50"

    expect refusal_to(crew, () => delete_table(crew, "2026-01-01", reason)) == "no_rate_table"
    expect draft(crew).int_at("corrections.size") == 2
    expect as_filed(crew) == filed
  })
}

test "a canceled sale keeps no table from being deleted, whether or not its day is filed" {
  with_packaged_beer(crew => {
    sale = created(ship(crew, :sale, "S1", [:keg("K1")], "2026-01-05")).int_at("id")
    if each(false, true) { _ = created(file_through(crew, "2026-01-31")) }
    expect cancel(crew, sale, reason).status() == 204
    expect delete_table(crew, "2026-01-01", reason).status() == 204
    expect crew.accountant.get("/rate-tables").json_at("items") == "[]"

    expect put_table(crew, "2026-01-02", one_band(30), reason).status() == 204
    expect total_due(crew) == 0
  })
}

// The first removal's status, and the price that it shows.
fn status_and_price(crew: Crew) -> Text {
  removal = crew.accountant.get("/removals/1")
  "{removal.text_at("status")} {removal.json_at("rate.price")}"
}

test "a canceled removal follows its table, and keeps its last rate once that's deleted" {
  with_packaged_beer(crew => {
    sale = created(ship(crew, :sale, "S1", [:keg("K1")], "2026-01-05")).int_at("id")
    _ = created(file_through(crew, "2026-01-31"))
    expect cancel(crew, sale, reason).status() == 204
    expect status_and_price(crew) == "canceled 20.000000"
    expect put_table(crew, "2026-01-01", one_band(21), reason).status() == 204
    expect status_and_price(crew) == "canceled 21.000000"
    expect delete_table(crew, "2026-01-01", reason).status() == 204
    expect status_and_price(crew) == "canceled 21.000000"

    statement = draft(crew)
    expect statement.int_at("corrections.size") == 3 and statement.json_at("due") == "-50.00"
    expect lines(statement, 1) == [] and lines(statement, 2) == []
  })
}

test "what a deleted table covered in the open period is repriced in place" {
  with_packaged_beer(crew => {
    for day in ["2026-01-15", "2026-02-10"] {
      expect put_table(crew, day, one_band(30)).status() == 204
    }

    for (keg, day) in [("K1", "2026-01-20"), ("K2", "2026-02-09"), ("K3", "2026-02-10")] {
      _ = created(ship(crew, :sale, keg, [:keg(keg)], day))
    }

    _ = created(return_keg(crew, "K1", 20, "2026-02-03"))
    _ = created(file_through(crew, "2026-01-31"))
    expect delete_table(crew, "2026-01-15", reason).status() == 204
    expect totals(draft(crew)) == "125.00 20.00 -25.00 80.00"

    // This one's day is open, so its reason isn't kept.
    expect delete_table(crew, "2026-02-10", reason).status() == 204
    expect totals(draft(crew)) == "100.00 20.00 -25.00 55.00"
    expect draft(crew).int_at("corrections.size") == 1
  })
}

test "a deletion's body is read as a cancellation's is, and a day with no table records nothing" {
  with_packaged_beer(crew => {
    _ = created(file_through(crew, "2026-01-31"))
    path = "/rate-tables/2026-01-01"
    for body in ["", "null", "x=1", `{}`, `{"correction":null}`, `{"by":"Ada"}`] {
      expect refusal(crew.accountant.call("DELETE", path, body)) == "period_filed"
    }

    expect delete_table(crew, "2026-01-01", correction: " ").status() == 400
    expect delete_table(crew, "2026-01-02", reason).status() == 404
    expect draft(crew).json_at("corrections") == "[]"

    // A new table still can't have an unknown field.
    unknown = table_body(one_band(21), reason).replace("\"correction\"", `"by":"Ada","correction"`)
    expect crew.accountant.put(path, unknown).status() == 400
    expect crew.accountant.call("DELETE", path, ` {"correction":"Why","by":"Ada"}`).status() == 204
  })
}

test "a deletion that races a filing or a late sale leaves every sale at the rate that's left" {
  set_time_limit(5m)
  with_packaged_beer(crew => {
    expect put_table(crew, "2026-01-15", one_band(30)).status() == 204
    _ = created(ship(crew, :sale, "S1", [:keg("K1")], "2026-01-20"))
    _ = created(file_through(crew, "2026-01-31"))
    is_sale = each(false, true)
    replies = race(
      () => delete_table(crew, "2026-01-15", reason),
      () => {
        if is_sale {
          ship(crew, :sale, "S2", [:keg("K2")], "2026-01-20", reason)
        } else {
          file_through(crew, "2026-02-28")
        }
      },
    )

    expect replies.map(reply => reply.status()) == [204, 201]
    expect total_due(crew) == if is_sale { 100 } else { 50 }
  })
}

// Deleting a rate table on a filed day. Days are in 2026, and a keg's duty is 2.5 times the price.
import keys
import server/scenarios
import ./january { cancel, delete_table, draft, lines, put_table, sell, total_due }
import ./packaged { refusal_to, with_packaged_beer }
import ./scenes { created, file_through, test_keys }

with scenarios
with Keys, keys.KeyChecks = test_keys()

test "a table on the wrong day is deleted as a correction, and the one before it covers its days" {
  with_packaged_beer(crew => {
    expect put_table(crew, "01-15", 30, none).status() == 204
    _ = created(sell(crew, "S1", :keg("K1"), "01-20", none))
    expect created(file_through(crew, "2026-01-31")).json_at("due") == "75.00"
    filed = january.as_filed(crew)

    expect refusal_to(crew, () => delete_table(crew, "01-15", none)) == "period_filed"
    expect delete_table(crew, "01-15").status() == 204
    statement = draft(crew)
    expect statement.int_at("corrections.size") == 1
    expect statement.text_at("corrections.0.kind") == "rate_table"
    expect statement.text_at("corrections.0.starts_on") == "2026-01-15"
    expect statement.json_at("corrections.0.amount") == "-25.00"
    expect lines(statement) == ["sale 20 50 2.5 50.00", "sale 30 -50 -2.5 -75.00"]

    expect put_table(crew, "01-01", 21).status() == 204
    expect crew.accountant.get("/removals/1").json_at("charge.amount") == "52.50"
    expect draft(crew).json_at("due") == "-22.50"

    expect refusal_to(crew, () => delete_table(crew, "01-01")) == "no_rate_table"
    expect draft(crew).int_at("corrections.size") == 2
    expect january.as_filed(crew) == filed
  })
}

test "a canceled sale keeps no table from being deleted, whether or not its day is filed" {
  with_packaged_beer(crew => {
    sale = created(sell(crew, "S1", :keg("K1"), "01-05", none)).int_at("id")
    if each(false, true) { _ = created(file_through(crew, "2026-01-31")) }
    expect cancel(crew, sale).status() == 204
    expect delete_table(crew, "01-01").status() == 204
    expect crew.accountant.get("/rate-tables").json_at("items") == "[]"

    expect put_table(crew, "01-02", 30).status() == 204
    expect total_due(crew) == 0
  })
}

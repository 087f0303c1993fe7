import keys
import sql
import server/scenarios
import server/test_db
import ./testing/books { stock_up }
import ./testing/requests { file_through, fill_tank, return_keg, ship, transfer }
import ./testing/scenes { created, test_keys, with_crew }

with scenarios
with Keys, keys.KeyChecks = test_keys()

// No route makes these writes. Each comes after some words from the database's refusal.
fn writes_against_constraints() -> List<(Str, Sql)> {
  [
    ("already exists", "insert into duty_entry values (1, 'unproved_export', now(), 1, 1, '', 1)"),
    ("already exists", "update shipment set reference = ' e' where id = 1"),
    (
      "a link",
      "insert into duty_return values (2, '2027-01-31', '2027-02-28', default, 1, now(), '0')",
    ),
    (
      "a link",
      "insert into duty_return values (2, '2027-02-02', '2027-02-28', default, 1, now(), '0')",
    ),
    (
      "already exists",
      "insert into duty_return values (2, null, '2027-02-28', default, 1, now(), '0')",
    ),
    ("a value is invalid", "update loss set lot_id = 1 where stage = 'transfer'"),
    ("a value is invalid", "update loss set allowance = 100, is_excessive = false"),
  ]
}

// Nor these. Each comes after the name of the rule that it breaks.
fn writes_against_rules() -> List<(Str, Sql)> {
  [
    (
      "only_beer_that_stays_out_owes_duty",
      "update duty_entry set liters = 21 where kind = 'credit'",
    ),
    (
      "credit_is_within_its_corrected_charge",
      "update duty_entry set amount = 50.01 where kind = 'credit'",
    ),
    (
      "credit_is_within_its_corrected_charge",
      "update duty_entry set price = 21 where kind = 'credit'",
    ),
    ("lot_adds_up_as_corrected", "update lot set on_site = 21 where keg = 'K1'"),
    ("filed_entry_not_changed", "update duty_entry set amount = 49 where kind = 'sale'"),
    ("filed_entry_not_changed", "update duty_entry set day = '2027-01-31' where kind = 'credit'"),
    ("filed_loss_not_deleted", "delete from loss where stage = 'write_off'"),
    (
      "removal_has_its_days_rate_or_is_canceled",
      "update rate_band set price = 21 where from_abv > 0",
    ),
    (
      "removal_has_its_days_rate_or_is_canceled",
      "insert into rate_band values ('2027-01-01', 5, 21, 'liter_of_alcohol')",
    ),
    (
      "removal_has_its_days_rate_or_is_canceled",
      "insert into rate_band values ('2027-01-10', 0, 20, 'liter_of_beer')",
    ),
    ("removal_has_its_days_rate_or_is_canceled", "delete from rate_band"),
    ("batch_adds_up", "update tank set liters = liters - 0.001"),
    ("batch_adds_up", "update tank set liters = liters + 0.001"),
    ("batch_adds_up", "update lot set on_site = 49, written_off = 1 where keg = 'K2'"),
    ("batch_adds_up", "delete from lot where keg = 'K2'"),
    ("batch_adds_up", "delete from tank_log where work = 'brew'"),
    ("batch_adds_up", "update loss set lost = 2 where stage = 'transfer'"),
    ("batch_adds_up", "delete from loss where stage = 'transfer'"),
    ("batch_adds_up", "update blend_part set liters = 100 where batch_id = 1"),
    ("what_left_is_not_changed", "update removal set abv = 6 where id = 1"),
    ("what_left_is_not_changed", "update removal set proof_due = proof_due + 1"),
    ("filing_is_final", "update duty_return set last_day = '2027-01-01'"),
    ("filing_is_final", "update duty_return set statement = '0'"),
    ("filing_not_deleted", "delete from duty_return"),
  ]
}

test "the database refuses each write that would break a rule" {
  with_crew(crew => {
    stock_up(crew)
    stout = fill_tank(crew, "Stout", 100, 8)
    _ = created(crew.brewer.post("/tanks/1/write-offs", `{"liters":1,"day":"2027-01-05"}`))
    _ = crew.brewer.put("/losses/1/explanation", `{"text":"A sample."}`)
    _ = created(ship(crew, :sale, "S1", [:keg("K1")], "2027-01-10"))
    _ = created(ship(crew, :export, "E", [:cases(3, 1)]))
    _ = created(file_through(crew, "2027-01-31"))
    _ = created(return_keg(crew, "K1", 20, "2027-02-01"))
    _ = created(transfer(crew, 1, stout, 100, lost: 1))

    for (words, statement) in writes_against_constraints() {
      expect refusal_of(statement).contains(words)
    }

    expect_each_to_break(writes_against_rules())
  })
}

// Why the database refused the statement, or "" if it didn't.
fn refusal_of(statement: Sql) -> Text {
  with db.Pool = db.new_pool(), db.Db = test_db.of_scene() {
    db.transaction(tx => tx.execute(db.unchecked(statement))) catch e { return "{e}" }
  }

  ""
}

// The whole name has to match, since a dropped rule's may be the start of it.
fn expect_each_to_break(writes: [(Str, Sql)]) {
  for (rule, statement) in writes { expect refusal_of(statement) == "it broke the rule {rule}" }
}

// Takes the sale of K2 off the books, as correction 1.
const cancel_k2: Sql = """
  with corrections as (
    insert into correction values (1, '2027-01-31', 'It never left.', 'cancellation', 2, null, 1)
  ), removals as (
    update removal set is_canceled = true where id = 2
  ), lots as (
    update lot set on_site = 50, is_out = false where keg = 'K2'
  )
  insert into correction_entry values (1, 2, 'sale', '2027-01-10', -50, 20, 'liter_of_alcohol', -50)
  """

fn bad_corrections() -> List<(Str, Sql)> {
  [
    ("correction_not_changed", "update correction set reason = 'Another.'"),
    ("correction_entry_not_changed", "update correction_entry set day = day - 1"),
    ("correction_entry_not_deleted", "delete from correction_entry"),
    (
      "correction_is_for_the_next_return",
      "insert into correction values (2, '2026-12-31', 'Why', 'proof', 1, null, 1)",
    ),
    (
      "correction_entry_is_for_the_next_return",
      """
        insert into correction_entry
        select 1, 1, 'sale', '2027-02-01', n, 20, 'liter_of_alcohol', n from unnest(array[-1, 1]) n
        """,
    ),
    (
      "filing_lists_its_corrections",
      "insert into duty_return values (3, '2027-02-01', '2027-02-28', default, 1, now(), '0')",
    ),
    ("lot_adds_up_as_corrected", "update lot set on_site = 0 where keg = 'K2'"),

    // K1 is charged again, and then it's given back more than it was charged.
    (
      "only_beer_that_stays_out_owes_duty",
      "insert into correction_entry values (1, 1, 'sale', '2027-01-10', 1, 20, 'liter_of_alcohol', 1)",
    ),
    (
      "credit_is_within_its_corrected_charge",
      """
        insert into correction_entry values (1, 1, 'sale', '2027-01-10', -50, 20, 'liter_of_alcohol', -51),
          (1, 1, 'sale', '2027-01-10', 50, 20, 'liter_of_alcohol', 0)
        """,
    ),

    // K1 is charged at a rate that it doesn't have, and K2 for no beer.
    (
      "credit_is_within_its_corrected_charge",
      """
        insert into correction_entry values (1, 1, 'sale', '2027-01-10', -50, 20, 'liter_of_alcohol', -50),
          (1, 1, 'sale', '2027-01-10', 50, 21, 'liter_of_alcohol', 52.5)
        """,
    ),
    (
      "credit_is_within_its_corrected_charge",
      """
        insert into correction_entry values (1, 2, 'sale', '2027-01-10', -1, 20, 'liter_of_alcohol', 0),
          (1, 2, 'sale', '2027-01-10', 1, 20, 'liter_of_alcohol', 1)
        """,
    ),
  ]
}

test "the database refuses each correction that would break a rule" {
  with_crew(crew => {
    stock_up(crew)
    for keg in ["K1", "K2"] {
      _ = created(ship(crew, :sale, keg, [:keg(keg)], "2027-01-10"))
    }

    for last_day in ["2026-12-31", "2027-01-31"] { _ = created(file_through(crew, last_day)) }
    expect refusal_of(cancel_k2) == ""
    expect_each_to_break(bad_corrections())
  })
}

test "a write that breaks a check is the server's fault, and text with a NUL is the caller's" {
  with_crew(crew => {
    with db.Pool = db.new_pool(), db.Db = test_db.of_scene() {
      db.transaction(tx => tx.execute(db.unchecked("alter table tank add check (name <> 'FV1')")))
    }

    expect crew.brewer.post("/tanks", `{"name":"FV1"}`).status() == 500
    expect crew.brewer.post("/tanks", `{"name":"FV\u0000"}`).status() == 400
  })
}

// Opens books that earlier builds wrote. Each return here is just what its build replied with.
import keys
import sql
import server/db
import server/scenarios { kill, start }
import server/test_db
import ./database
import ./main
import ./testing/books { ten_cases }
import ./testing/january { correct_the_table_twice }
import ./testing/kegs_out { put_k1_right }
import ./testing/reports { as_filed, draft, entries, totals }
import ./testing/requests {
  cancel, file_through, reason, return_keg, ship, transfer, undo_return, undo_write_off,
  withdraw_proof,
}
import ./testing/scenes { Crew, admin, created, hire_crew, refusal, test_keys }

with scenarios
with Keys, keys.KeyChecks = test_keys()

// An earlier build, named for the first group of migrations that it lacked.
type Build = before_finer_alcohol | before_statements | before_corrections | before_undoing

fn Build.steps(self) -> List<db.Step> {
  match self {
    :before_finer_alcohol => database.first_tables
    :before_statements => Build.before_finer_alcohol.steps() + database.finer_alcohol
    :before_corrections => Build.before_statements.steps() + database.statements_and_references
    :before_undoing => Build.before_corrections.steps() + database.corrections
  }
}

// Starts today's server on that build's tables, with `rows` in them.
fn with_old_books(build: Build, rows: [Sql], scene: fn(Crew)) {
  test_db.run(main.main, build.steps(), inserts: rows, () => scene(hire_crew()))
}

test "a tank keeps its strength when its alcohol gains a decimal place" {
  old_rows: List<Sql> = [
    """
      with pale as (insert into batch values (1, 'Pale', '2027-01-01')),
        fv1 as (insert into tank values (1, 'FV1', 1, 1000, 349500000, '2027-01-01'))
      insert into tank_log values (1, 1, 1, 'brew', 1000, 3.5, '2027-01-01', 1)
      """,
  ]
  with_old_books(:before_finer_alcohol, old_rows, _ => {
    expect admin().get("/tanks/1").json_at("abv") == "3.50"
    expect test_db.rows("select alcohol from tank") == [["349500000.0"]]
  })
}

const rate_table: Sql = """
  insert into rate_band values
    ('2026-01-01', 0, 0, 'liter_of_beer'), ('2026-01-01', 1.21, 20, 'liter_of_alcohol')
  """

// Kegs of 0.5% and 5% were sold. A third batch lost 2% in each of three transfers, and then 10
// liters were written off. The rules are checked after each statement, so this is one.
const january_rows: Sql = """
  with batches as (
    insert into batch (name, day)
    values ('Weak', '2026-01-01'), ('Strong', '2026-01-01'), ('Mild', '2026-01-01')
  ), tanks as (
    insert into tank (name, batch_id, liters, alcohol, changed_on)
    values ('FV1', 3, 0, 0, '2026-01-05'), ('FV2', 3, 931.192, 279357600, '2026-01-31')
  ), brews as (
    insert into tank_log (tank_id, batch_id, work, liters, abv, day, recorded_by)
    values (1, 1, 'brew', 50, 0.5, '2026-01-01', 1), (1, 2, 'brew', 50, 5, '2026-01-01', 1),
      (1, 3, 'brew', 1000, 3, '2026-01-01', 1)
  ), losses as (
    insert into loss
      (day, batch_id, stage, handled, lost, allowance, is_excessive, explanation, recorded_by)
    values ('2026-01-03', 3, 'transfer', 1000, 20, 2, false, null, 1),
      ('2026-01-04', 3, 'transfer', 980, 19.6, 2, false, null, 1),
      ('2026-01-05', 3, 'transfer', 960.4, 19.208, 2, false, null, 1),
      ('2026-01-31', 3, 'write_off', 10, 10, 0, true, 'A "sample",\n1 \\ 2 à', 1)
  ), lots as (
    insert into lot (batch_id, abv, keg, filled, on_site, is_out, since)
    values (1, 0.5, 'K1', 50, 0, true, '2026-01-01'), (2, 5, 'K2', 50, 0, true, '2026-01-01')
  ), shipments as (
    insert into shipment (reference, customer, day, recorded_by)
    values ('D1', 'Pub', '2026-01-10', 1), ('D2', 'Pub', '2026-01-10', 1)
  ), removals as (
    insert into removal (shipment_id, lot_id, liters, abv, price, per, shipped_on)
    values (1, 1, 50, 0.5, 0, 'liter_of_beer', '2026-01-10'),
      (2, 2, 50, 5, 20, 'liter_of_alcohol', '2026-01-10')
  )
  insert into duty_entry values (1, 'sale', '2026-01-10', 50, 0, 'liter_of_beer', 0),
    (2, 'sale', '2026-01-10', 50, 20, 'liter_of_alcohol', 50)
  """

// Both kegs came back, and the strong one was exported with no proof.
const february_and_march: Sql = """
  with kegs_back as (
    update removal set returned = 20.555, returned_on = date '2026-03-01' - (id = 2)::int
  ), in_stock as (
    update lot set on_site = 20.555, is_out = false where id = 1
  ), shipments as (
    insert into shipment (reference, customer, day, recorded_by) values ('E1', 'Bar', '2026-02-28', 1)
  ), removals as (
    insert into removal (shipment_id, lot_id, liters, abv, price, per, shipped_on, proof_due)
    values (3, 2, 20.555, 5, 20, 'liter_of_alcohol', '2026-02-28', '2026-03-30')
  )
  insert into duty_entry values (2, 'credit', '2026-02-28', 20.555, 20, 'liter_of_alcohol', 20.55),
    (1, 'credit', '2026-03-01', 20.555, 0, 'liter_of_beer', 0),
    (3, 'unproved_export', '2026-03-31', 20.555, 20, 'liter_of_alcohol', 20.55)
  """

const file_january: Sql = """
  insert into duty_return (last_day, filed_by, filed_at) values ('2026-01-31', 1, '2026-02-01 Z')
  """

const file_through_april: Sql = """
  insert into duty_return (first_day, last_day, filed_by, filed_at)
  values ('2026-02-01', '2026-02-28', 1, '2026-05-01 Z'), ('2026-03-01', '2026-03-31', 1, '2026-05-01 Z'),
    ('2026-04-01', '2026-04-30', 1, '2026-05-01 Z')
  """

const january_as_read: [Str] = [
  `{"id":1,"last_day":"2026-01-31","filed_by":1,"filed_at":"2026-02-01T00:00:00.000Z",`,
  `"charged":50.00,"credited":0.00,"due":50.00,"lines":[`,
  `{"kind":"sale","rate":{"price":0.000000,"per":"liter_of_beer"},`,
  `"liters":50.000,"liters_of_alcohol":0.2500000,"amount":0.00},`,
  `{"kind":"sale","rate":{"price":20.000000,"per":"liter_of_alcohol"},`,
  `"liters":50.000,"liters_of_alcohol":2.5000000,"amount":50.00}],`,
  `"excessive_losses":[{"id":4,"day":"2026-01-31","batch_id":3,"stage":"write_off",`,
  `"handled":10.000,"lost":10.000,"allowance":0.00,"is_excessive":true,`,
  `"explanation":"A \"sample\",\n1 \\ 2 à"}]}`,
]

const february_to_april_as_read: [Str] = [
  `{"id":2,"first_day":"2026-02-01","last_day":"2026-02-28","filed_by":1,`,
  `"filed_at":"2026-05-01T00:00:00.000Z","charged":0.00,"credited":20.55,"due":-20.55,"lines":[`,
  `{"kind":"credit","rate":{"price":20.000000,"per":"liter_of_alcohol"},`,
  `"liters":20.555,"liters_of_alcohol":1.0277500,"amount":20.55}],"excessive_losses":[]}`,

  `{"id":3,"first_day":"2026-03-01","last_day":"2026-03-31","filed_by":1,`,
  `"filed_at":"2026-05-01T00:00:00.000Z","charged":20.55,"credited":0.00,"due":20.55,"lines":[`,
  `{"kind":"unproved_export","rate":{"price":20.000000,"per":"liter_of_alcohol"},`,
  `"liters":20.555,"liters_of_alcohol":1.0277500,"amount":20.55},`,
  `{"kind":"credit","rate":{"price":0.000000,"per":"liter_of_beer"},`,
  `"liters":20.555,"liters_of_alcohol":0.1027750,"amount":0.00}],"excessive_losses":[]}`,

  `{"id":4,"first_day":"2026-04-01","last_day":"2026-04-30","filed_by":1,`,
  `"filed_at":"2026-05-01T00:00:00.000Z","charged":0.00,"credited":0.00,"due":0.00,"lines":[],`,
  `"excessive_losses":[]}`,
]

test "an old return reads as it did, beside a new one and after a restart" {
  with_old_books(:before_statements, [rate_table, january_rows, file_january], crew => {
    expect crew.accountant.get("/duty-returns/1").body == january_as_read.join("")

    _ = created(transfer(crew, 2, 1, 900, lost: 9, day: "2026-02-01"))
    february = created(file_through(crew, "2026-02-28"))
    expect february.json_at("lost_within_allowance") == "9.000"

    kill()
    start([])
    expect crew.accountant.get("/duty-returns/1").body == january_as_read.join("")
    expect crew.accountant.get("/duty-returns/2").body == february.body
  })
}

test "each old return keeps its own period, even one with only a credit or with nothing" {
  rows: List<Sql> = [rate_table, january_rows, february_and_march, file_january, file_through_april]
  with_old_books(:before_statements, rows, crew => {
    returns = List.filled_by(4, at => crew.accountant.get("/duty-returns/{at + 1}").body)
    expect returns.join("") == january_as_read.join("") + february_to_april_as_read.join("")
  })
}

// Ten cases were sold as D1, and again as d1.
const note_charged_twice: Sql = """
  with batches as (
    insert into batch (name, day) values ('Pale', '2026-01-01')
  ), tanks as (
    insert into tank (name, batch_id, alcohol, changed_on) values ('FV1', 1, 0, '2026-01-02')
  ), brews as (
    insert into tank_log (tank_id, batch_id, work, liters, abv, day, recorded_by)
    values (1, 1, 'brew', 600, 5, '2026-01-01', 1)
  ), lots as (
    insert into lot (batch_id, abv, case_liters, filled, on_site, since)
    values (1, 5, 6, 600, 480, '2026-01-02')
  ), shipments as (
    insert into shipment (reference, customer, day, recorded_by)
    values ('D1', 'Shop', '2026-01-10', 1), ('d1', 'Shop', '2026-01-10', 1)
  ), removals as (
    insert into removal (shipment_id, lot_id, liters, abv, price, per, shipped_on)
    select id, 1, 60, 5, 20, 'liter_of_alcohol', '2026-01-10' from generate_series(1, 2) id
  )
  insert into duty_entry
  select id, 'sale', '2026-01-10', 60, 20, 'liter_of_alcohol', 60 from generate_series(1, 2) id
  """

test "a note that was charged twice stays taken until both shipments are canceled" {
  with_old_books(:before_statements, [rate_table, note_charged_twice], crew => {
    expect crew.accountant.get("/duty-returns/draft").json_at("charged") == "120.00"
    expect crew.dispatcher.get("/shipments?reference=D1").int_at("items.size") == 2
    for id in each([1, 2], [2, 1]) {
      for reference in ["D1 ", "D1", "d1"] {
        expect refusal(ship(crew, :sale, reference, ten_cases)) == "reference_taken"
      }

      expect cancel(crew, id).status() == 204
    }

    _ = created(ship(crew, :sale, "D1 ", ten_cases))
    expect refusal(ship(crew, :sale, "d1", ten_cases)) == "reference_taken"
  })
}

test "a note that was charged twice and filed can be given back once" {
  with_old_books(:before_statements, [rate_table, note_charged_twice, file_january], crew => {
    expect cancel(crew, 2, reason).status() == 204
    expect totals(draft(crew)) == "0.00 0.00 -60.00 -60.00"
    expect refusal(ship(crew, :sale, "d1", ten_cases)) == "reference_taken"
  })
}

// The books in testing/january.tests, as the build before corrections wrote them.
const january_before_corrections: Sql = """
  with tables as (
    insert into rate_band
    values ('2026-01-01', 0, 20, 'liter_of_alcohol'), ('2026-02-01', 0, 22, 'liter_of_alcohol')
  ), deadline as (
    update policy set proof_days = 10
  ), batches as (
    insert into batch (name, day) values ('Pale', '2026-01-01')
  ), tanks as (
    insert into tank (name, batch_id, alcohol, changed_on) values ('FV1', 1, 0, '2026-01-02')
  ), brews as (
    insert into tank_log (tank_id, batch_id, work, liters, abv, day, recorded_by)
    values (1, 1, 'brew', 800, 5, '2026-01-01', 1)
  ), lots as (
    insert into lot (batch_id, abv, keg, case_liters, filled, on_site, is_out, since)
    values (1, 5, 'K1', null, 50, 20, false, '2026-01-20'), (1, 5, 'K2', null, 50, 0, true, '2026-01-02'),
      (1, 5, 'K3', null, 50, 0, true, '2026-01-02'), (1, 5, 'K4', null, 50, 50, false, '2026-01-02'),
      (1, 5, null, 6, 600, 540, false, '2026-01-02')
  ), shipments as (
    insert into shipment (reference, customer, day, recorded_by)
    values ('S1', 'Pub', '2026-01-05', 1), ('S2', 'Pub', '2026-01-06', 1),
      ('E1', 'Pub', '2026-01-08', 1), ('E2', 'Pub', '2026-01-25', 1)
  ), removals as (
    insert into removal
      (shipment_id, lot_id, liters, abv, price, per, shipped_on, proof_due, returned_on, returned)
    values (1, 1, 50, 5, 20, 'liter_of_alcohol', '2026-01-05', null, '2026-01-20', 20),
      (2, 5, 60, 5, 20, 'liter_of_alcohol', '2026-01-06', null, null, 0),
      (3, 2, 50, 5, 20, 'liter_of_alcohol', '2026-01-08', '2026-01-18', null, 0),
      (4, 3, 50, 5, 20, 'liter_of_alcohol', '2026-01-25', '2026-02-04', null, 0)
  )
  insert into duty_entry values (1, 'sale', '2026-01-05', 50, 20, 'liter_of_alcohol', 50),
    (1, 'credit', '2026-01-20', 20, 20, 'liter_of_alcohol', 20),
    (2, 'sale', '2026-01-06', 60, 20, 'liter_of_alcohol', 60),
    (3, 'unproved_export', '2026-01-19', 50, 20, 'liter_of_alcohol', 50),
    (4, 'unproved_export', '2026-02-05', 50, 20, 'liter_of_alcohol', 50)
  """

const file_january_before_corrections: Sql = """
  insert into duty_return (last_day, filed_by, filed_at, statement)
  values ('2026-01-31', 1, '2026-02-01 Z', concat(
    '\{"charged":160.00,"credited":20.00,"due":140.00,"lines":[',
    '\{"kind":"sale","rate":\{"price":20.000000,"per":"liter_of_alcohol"},',
    '"liters":110.000,"liters_of_alcohol":5.5000000,"amount":110.00},',
    '\{"kind":"unproved_export","rate":\{"price":20.000000,"per":"liter_of_alcohol"},',
    '"liters":50.000,"liters_of_alcohol":2.5000000,"amount":50.00},',
    '\{"kind":"credit","rate":\{"price":20.000000,"per":"liter_of_alcohol"},',
    '"liters":20.000,"liters_of_alcohol":1.0000000,"amount":20.00}],',
    '"excessive_losses":[],"lost_within_allowance":0.000}')::json)
  """

test "books from before corrections can be corrected, with or without restarts" {
  rows: List<Sql> = [january_before_corrections, file_january_before_corrections]
  with_old_books(:before_corrections, rows, crew => {
    filed = crew.accountant.get("/duty-returns/1")
    expect filed.json_at("due") == "140.00"
    expect not filed.contains("corrections") and not filed.contains("adjusted")
    expect entries(crew, "last_day=2026-01-31").size == 4
    before = as_filed(crew)

    restarts = each(false, true)
    correct_the_table_twice(crew, () => if restarts {
      kill()
      start([])
    })

    expect as_filed(crew) == before
  })
}

// The books in testing/kegs_out.tests, with K1 back with 40 liters.
const mistyped_keg_return: Sql = """
  with tables as (
    insert into rate_band values ('2026-01-01', 0, 20, 'liter_of_alcohol')
  ), batches as (
    insert into batch (name, day) values ('Pale', '2026-01-02')
  ), tanks as (
    insert into tank (name, batch_id, liters, alcohol, changed_on)
    values ('FV1', 1, 790, 395000000, '2026-01-02')
  ), brews as (
    insert into tank_log (tank_id, batch_id, work, liters, abv, day, recorded_by)
    values (1, 1, 'brew', 1000, 5, '2026-01-02', 1)
  ), lots as (
    insert into lot (batch_id, abv, keg, case_liters, filled, on_site, is_out, since)
    values (1, 5, 'K1', null, 50, 40, false, '2026-01-20'), (1, 5, 'K2', null, 50, 0, true, '2026-01-02'),
      (1, 5, 'K3', null, 50, 0, true, '2026-01-02'), (1, 5, null, 6, 60, 54, false, '2026-01-02')
  ), shipments as (
    insert into shipment (reference, customer, day, recorded_by)
    values ('S1', 'Pub', '2026-01-05', 1), ('E1', 'Pub', '2026-01-08', 1)
  ), removals as (
    insert into removal (shipment_id, lot_id, liters, abv, price, per, shipped_on, proof_due,
      returned_on, returned, return_recorded_by, return_recorded_at)
    values (1, 1, 50, 5, 20, 'liter_of_alcohol', '2026-01-05', null, '2026-01-20', 40, 1, now()),
      (1, 2, 50, 5, 20, 'liter_of_alcohol', '2026-01-05', null, null, 0, null, null),
      (1, 4, 6, 5, 20, 'liter_of_alcohol', '2026-01-05', null, null, 0, null, null),
      (2, 3, 50, 5, 20, 'liter_of_alcohol', '2026-01-08', '2026-01-18', null, 0, null, null)
  )
  insert into duty_entry values (1, 'sale', '2026-01-05', 50, 20, 'liter_of_alcohol', 50),
    (1, 'credit', '2026-01-20', 40, 20, 'liter_of_alcohol', 40),
    (2, 'sale', '2026-01-05', 50, 20, 'liter_of_alcohol', 50),
    (3, 'sale', '2026-01-05', 6, 20, 'liter_of_alcohol', 6),
    (4, 'unproved_export', '2026-01-19', 50, 20, 'liter_of_alcohol', 50)
  """

test "a keg return that an earlier build took can be undone, back to the day that the keg left" {
  with_old_books(each(Build.before_statements, :before_undoing), [mistyped_keg_return], crew => {
    put_k1_right(crew, since: "2026-01-05")
  })
}

test "a keg that left under an earlier build gets its `since` back if it's returned under this one" {
  with_old_books(:before_undoing, [mistyped_keg_return], crew => {
    expect undo_return(crew, created(return_keg(crew, "K2", 0, "2026-01-20")).int_at("id")).status()
      == 204
    expect crew.accountant.get("/lots?keg=K2").text_at("items.0.since") == "2026-01-02"
  })
}

// Of the cases in `mistyped_keg_return`, 6 liters were written off.
const old_write_off: Sql = """
  with lots as (
    update lot set on_site = 48, written_off = 6 where id = 4
  )
  insert into loss (day, batch_id, stage, handled, lost, allowance, is_excessive, recorded_by)
  values ('2026-01-10', 1, 'write_off', 6, 6, 0, true, 1)
  """

test "a lot's write-off that an earlier build took can't be undone, and its next one can" {
  rows: List<Sql> = [mistyped_keg_return, old_write_off]
  with_old_books(:before_undoing, rows, crew => {
    before = crew.brewer.get("/lots").body
    expect refusal(undo_write_off(crew, 1)) == "not_undoable"
    next = created(crew.brewer.post("/lots/4/write-offs", `{"liters":6}`)).int_at("id")
    expect undo_write_off(crew, next).status() == 204
    expect crew.brewer.get("/lots").body == before
  })
}

// The export in `mistyped_keg_return` was given proof.
const old_proof: Sql = """
  with shipments as (
    update shipment set proof = 'MRN 26GB1', proof_recorded_by = 1, proof_recorded_at = now()
    where id = 2
  ), removals as (
    update removal set proved_on = '2026-01-10' where id = 4
  )
  delete from duty_entry where removal_id = 4
  """

test "proof that an earlier build took can be withdrawn" {
  rows: List<Sql> = [mistyped_keg_return, old_proof]
  with_old_books(each(Build.before_statements, :before_undoing), rows, crew => {
    expect draft(crew).json_at("due") == "66.00"
    expect withdraw_proof(crew, 2).status() == 204
    expect draft(crew).json_at("due") == "116.00"
  })
}

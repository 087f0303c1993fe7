// The accountant's rate tables. Each is in force from its first day until the next table's.
import error
import json { Json }
import sql { Row }
import time { Date }
import server/db { Page, Tx }
import server/http { SignedIn }
import server/verbs { Verbs }
import ./access { Ledger }
import ./calendar
import ./corrections { Correction, Subject }
import ./inputs { Paging, Reason }
import ./removals
import ./roles { Accountant }
import ./rules/days
import ./rules/rates { Band, Bands }
import ./tokens { Bearer }

pub fn add_routes(edit router: http.Router<Bearer>) {
  router.read("GET /rate-tables", list_tables)
  router.query("GET /rate-tables/:day", show_table)

  // These may have a whole period's removals to price again.
  router.with(http.Options { time_limit: 10m }, group => {
    group.change("PUT /rate-tables/:day", set_table)
    group.change("DELETE /rate-tables/:day", delete_table)
  })
}

pub data RateTable is Json { starts_on: Date, bands: Bands }
data DatedBand is Row { starts_on: Date, band: Band }

fn find_in_force(edit tx: Tx, day: Date) -> RateTable? {
  rows = tx.all<DatedBand>("""
    select * from {access.rate_bands()}
    where starts_on = (select max(starts_on) from {access.rate_bands()} where starts_on <= {day})
    order by from_abv
    """)
  first = try rows.first()
  RateTable { starts_on: first.starts_on, bands: rows.map(found => found.band) }
}

pub fn in_force(edit tx: Tx, day: Date) -> Bands {
  found = find_in_force(edit tx, day) else fail no_rate_table()
  found.bands
}

fn no_rate_table() -> error.Error {
  error.conflict("Beer can't leave on a day with no rate table.", code: "no_rate_table")
}

data Start is Json, Row { starts_on: Date }

fn list_tables(_: SignedIn<Bearer>, paging: Paging) -> Page<Start> {
  starts: sql.Rows<Start> = "select distinct starts_on from {access.rate_bands()}"
  db.page<Start>(starts, "starts_on", paging.page())
}

fn show_table(_: SignedIn<Bearer>, edit tx: Tx, day: Date) -> RateTable {
  error.found(find_in_force(edit tx, day))
}

data NewTable { bands: Bands, reason: Reason? }
NewTable is Json { reason as "correction" }

fn set_table(accountant: Accountant, edit tx: Tx, day: Date, new: NewTable) {
  change_table(edit tx, accountant, day, new.bands, new.reason)
}

fn delete_table(accountant: Accountant, edit tx: Tx, day: Date, body: http.Body) {
  change_table(edit tx, accountant, day, none, inputs.reason_in(body))
}

// Replaces the table that starts on `day`, or with no bands, deletes it.
fn change_table(edit tx: Tx, accountant: Accountant, day: Date, bands: Bands?, reason: Text?) {
  ledger = access.ledger_to_reprice(accountant)
  grounds = days.grounds_for(day, calendar.filed_through(edit tx), reason)
  subject = Subject { kind: :rate_table, starts_on: day }
  correction = corrections.record(edit tx, ledger, subject, grounds)

  rows = access.rate_bands_for(accountant)
  if bands is some(new) {
    tx.execute("delete from {rows} where starts_on = {day}")
    _ = tx.insert_all(rows, new.map(band => DatedBand { starts_on: day, band }))
  } else {
    tx.must_change("delete from {rows} where starts_on = {day}")
  }

  reprice_from(edit tx, ledger, day, correction)
}

// Stops at the next table, since an old one may have years of removals after it.
fn reprice_from(edit tx: Tx, ledger: Ledger, first_day: Date, correction: Correction?) {
  next_start = tx.one<Date>(
    "select starts_on from {access.rate_bands()} where starts_on > {first_day} order by 1 limit 1"
  )
  for day in removals.days_from(edit tx, first_day, next_start) {
    found = find_in_force(edit tx, day)
    for stored in removals.shipped_on(edit tx, day) {
      if found is some(RateTable { bands, .. }) {
        removals.save(edit tx, ledger, stored, stored.removal.repriced(bands), correction)
      } else if not stored.removal.is_canceled {
        fail no_rate_table()
      }
    }
  }
}

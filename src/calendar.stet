// The brewery's own days, in the time zone that main provides, and which of them are still open.
import settings
import sql
import time { Date }
import zone { Zone }
import server/db { Tx }
import ./access
import ./rules/days { Period }

pub fn today() -> Date { settings.Given<Zone>.get().to_local(Clock.now()).date }

// Today, or an earlier day if the request gives one.
pub fn day_so_far(wanted: Date?) -> Date {
  claim if succeeds {
    any today() returned now { result == (wanted else now) and result <= now }
  }

  now = today()
  day = wanted else now
  days.check_has_come(day, now)
  day
}

// The last day of the latest filed return.
pub fn filed_through(edit tx: Tx) -> Date? {
  tx.one<Date>("select last_day from {access.duty_returns()} order by last_day desc limit 1")
}

// The day for a new record, which has to be one that no filed return covers.
pub fn open_day(edit tx: Tx, wanted: Date?) -> Date {
  claim if succeeds {
    any today() returned now { result == (wanted else now) and result <= now }
  }

  claim if succeeds {
    any filed_through(_) returned filed {
      if filed is some(last) { result > last }
    }
  }

  day = day_so_far(wanted)
  days.check_unfiled(day, filed_through(edit tx))
  day
}

// The rows whose `day` is in the period.
pub fn within<T: sql.Named>(rows: sql.Rows<T>, period: Period) -> sql.Rows<T> {
  so_far = rows.where("day <= {period.last_day}")
  if period.first_day is some(first) { so_far.where("day >= {first}") } else { so_far }
}

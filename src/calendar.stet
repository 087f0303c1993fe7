// The brewery's own days, in the time zone that main provides.
import settings
import time { Date }
import zone { Zone }
import ./rules/days

pub fn today() -> Date { settings.Given<Zone>.get().to_local(Clock.now()).date }

// The day for a new record, which is today unless the request gives another.
pub fn open_day(wanted: Date?) -> Date {
  now = today()
  day = wanted else now
  days.check_open(day, now)
  day
}

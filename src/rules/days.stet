// Which day a record may bear, and the periods that days fall in.
import error
import json { Json }
import sql { Row }
import time { Date }

pub fn check_has_come(day: Date, today: Date) {
  claim succeeds == (day <= today)

  if day > today {
    fail error.conflict("That day hasn't come yet.", code: "day_in_future")
  }
}

// The records of one tank or keg go forward in time, so beer never leaves before it's there.
pub fn check_order(day: Date, previous: Date?) {
  if previous is some(earlier) and day < earlier {
    fail error.conflict("This beer already has a record on a later day.", code: "out_of_order")
  }
}

pub type DayCount = Int where 0 <= it <= 36_500

pub fn after(day: Date, count: DayCount) -> Date {
  claim time.days_between(day, result) == count

  day.plus_days(count) else panic("no record is dated near the year 9999")
}

pub fn check_unfiled(day: Date, filed_through: Date?) {
  claim fails == (filed_through is some(last) and day <= last)

  if filed_through is some(last) and day <= last {
    fail error.conflict("That would change a period whose return is filed.", code: "period_filed")
  }
}

// The first period has no `first_day`, and holds everything up to its last.
pub data Period { first_day: Date?, last_day: Date }
pub Period is Json
pub Period is Row

pub fn next_period(filed_through: Date?, last_day: Date) -> Period {
  claim if succeeds and filed_through is some(last) {
    result.first_day is some(first)
      and time.days_between(last, first) == 1
      and first <= result.last_day
  }

  check_unfiled(last_day, filed_through)
  Period { first_day: filed_through.map(last => after(last, 1)), last_day }
}

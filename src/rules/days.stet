// Which day a record may bear.
import error
import time { Date }

pub fn check_open(day: Date, today: Date) {
  claim succeeds == (day <= today)

  if day > today {
    fail error.conflict("That day hasn't come yet.", code: "day_in_future")
  }
}

// The records of one tank or keg go forward in time, so beer never leaves before it's there.
pub fn check_order(day: Date, previous: Date?) {
  if previous is some(earlier) and day < earlier {
    fail error.conflict("This beer already has a record on a later day.", code: "out_of_order")
  }
}

pub type DayCount = Int where 0 <= it <= 36_500

pub fn after(day: Date, count: DayCount) -> Date {
  claim time.days_between(day, result) == count

  day.plus_days(count) else panic("no record is dated near the year 9999")
}

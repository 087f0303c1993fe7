// Which day a record may bear, and the periods that days fall in.
import error
import json { Json }
import sql { Row }
import time { Date }

pub fn check_has_come(day: Date, today: Date) {
  claim succeeds == (day <= today)

  if day > today {
    fail error.conflict("That day hasn't come yet.", code: "day_in_future")
  }
}

// The records of one tank or keg go forward in time, so beer never leaves before it's there.
pub fn check_order(day: Date, previous: Date?) {
  claim fails == (previous is some(earlier) and day < earlier)

  if previous is some(earlier) and day < earlier {
    fail error.conflict("This beer already has a record on a later day.", code: "out_of_order")
  }
}

pub type DayCount = Int where 0 <= it <= 36_500

pub fn after(day: Date, count: DayCount) -> Date {
  claim time.days_between(day, result) == count

  day.plus_days(count) else panic("no record is dated near the year 9999")
}

pub fn check_unfiled(day: Date, filed_through: Date?) {
  claim fails == (filed_through is some(last) and day <= last)

  if filed_through is some(last) and day <= last {
    fail error.conflict("That would change a period whose return is filed.", code: "period_filed")
  }
}

pub spec fn is_filed(day: Date, filed_through: Date?) -> Bool {
  filed_through is some(last) and day <= last
}

// Why a write may change the days up to `filed_through`.
pub data Grounds { reason: Text, filed_through: Date }

// For a write that reaches back to `day`, and may be a correction. It fails if that's filed and
// there's no reason. It's none if that's open, so the write is an ordinary one.
pub fn grounds_for(day: Date, filed_through: Date?, reason: Text?) -> Grounds? {
  claim fails == (is_filed(day, filed_through) and reason is none)
  claim if succeeds { (result is not none) == is_filed(day, filed_through) }
  claim if succeeds and result is some(grounds) {
    grounds.reason == reason and grounds.filed_through == filed_through
  }

  if reason is some(given) and filed_through is some(last) and day <= last {
    return Grounds { reason: given, filed_through: last }
  }

  check_unfiled(day, filed_through)
  none
}

// The first period has no `first_day`, and holds everything up to its last.
pub data Period { first_day: Date?, last_day: Date }
pub Period is Json
pub Period is Row

pub fn next_period(filed_through: Date?, last_day: Date) -> Period {
  claim fails == (filed_through is some(last) and last_day <= last)
  claim if succeeds {
    result.last_day == last_day and follows(filed_through, result)
  }

  check_unfiled(last_day, filed_through)
  Period { first_day: filed_through.map(last => after(last, 1)), last_day }
}

spec fn follows(filed_through: Date?, period: Period) -> Bool {
  last = filed_through else return period.first_day is none
  period.first_day is some(first)
    and time.days_between(last, first) == 1
    and first <= period.last_day
}

spec fn holds(period: Period, day: Date) -> Bool {
  (period.first_day else day) <= day <= period.last_day
}

// `periods` are the returns in the order that they were filed. No day up to the latest is missed
// or counted twice, so each charge and credit is on exactly one of them.
pub proof fn a_day_is_in_one_period(periods: [Period], day: Date) {
  require periods.size > 0, follows(none, periods[0])
  require every i in 1..periods.size { follows(periods[i - 1].last_day, periods[i]) }

  claim periods.count(period => holds(period, day))
    == if day <= periods[periods.size - 1].last_day { 1 } else { 0 }

  if periods.size > 1 { a_day_is_in_one_period(periods[..periods.size - 1], day) }
}

// Where a change to a charge or a credit is written. A filed day's entries stay as they were filed,
// and a correction carries the difference to the next return.
import time { Date }
import ./days { is_filed }
import ./duty { Entry, cents, milliliters }

// The open period's entries are deleted and added in place. A correction's are only ever added.
pub type Posting = delete(Entry) | add(Entry) | correct(Entry)

spec fn Posting.entry(self) -> Entry {
  match self {
    :delete(entry) | :add(entry) | :correct(entry) => entry
  }
}

spec fn sign(posting: Posting) -> Int {
  if posting is :delete(_) { -1 } else { 1 }
}

spec fn is_like(entry: Entry, other: Entry?) -> Bool {
  other is some(found)
    and (found.day, found.kind, found.rate) == (entry.day, entry.kind, entry.rate)
}

// What to write so that a removal's charge, or its credit, goes from `before` to `after`.
pub fn postings(before: Entry?, after: Entry?, filed_through: Date?) -> List<Posting> {
  // The books move by just the difference, so nothing is charged twice or given back twice.
  claim result.sum(posting => sign(posting) * posting.entry().amount.units)
    == cents(after) - cents(before)
  claim result.sum(posting => sign(posting) * posting.entry().liters.units)
    == milliliters(after) - milliliters(before)

  // No entry on a filed day is deleted or added, and no entry on an open day is in a correction.
  claim every posting in result {
    (posting is :correct(_)) == is_filed(posting.entry().day, filed_through)
  }

  // Each has the day, the kind and the rate of the entry that it takes off or puts on.
  claim every posting in result {
    is_like(posting.entry(), before) or is_like(posting.entry(), after)
  }

  claim result.is_empty() == (before == after)

  var writes = List<Posting>()
  if before == after { return writes }
  if before is some(entry) {
    was_filed = filed_through is some(last) and entry.day <= last
    taken_off = Entry { ..entry, liters: -entry.liters, amount: -entry.amount }
    writes.push(if was_filed { :correct(taken_off) } else { :delete(entry) })
  }

  if after is some(entry) {
    is_late = filed_through is some(last) and entry.day <= last
    writes.push(if is_late { :correct(entry) } else { :add(entry) })
  }

  writes
}

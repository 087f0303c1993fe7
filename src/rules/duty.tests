fn march(day: time.Day) -> Date { Date { year: 2027, month: 3, day } }

// The duty on this comes to 1.00 a liter.
fn sale() -> Removal {
  Removal {
    liters: 50,
    abv: 5,
    rate: Rate { price: 20, per: :liter_of_alcohol },
    shipped_on: march(2),
  }
}

fn export_due_on_10th() -> Removal { Removal { ..sale(), proof_due: march(10) } }

test "a keg comes back once, and is credited for what's in it" {
  var keg = sale()
  expect keg.come_back(50.001, march(5)) fails error.Error { status: 409, .. }
  expect keg.come_back(20, march(1)) fails error.Error { status: 409, .. }
  keg.come_back(20, march(2))
  expect keg.charge()?.amount == 50 and keg.credit()?.amount == 20
  expect keg.come_back(20, march(6)) fails error.Error { status: 409, .. }
}

test "an export awaits proof through its deadline, and is taxable the next day" {
  var keg = export_due_on_10th()
  expect keg.status(march(10)) == :awaiting_proof and keg.status(march(11)) == :taxable
  expect keg.charge()?.day == march(11)
  expect keg.accept_proof(march(11)) fails error.Error { status: 409, .. }
  keg.accept_proof(march(10))
  expect keg.status(march(11)) == :exempt
}

test "beer that's back by the deadline is never charged" {
  var keg = export_due_on_10th()
  keg.come_back(20, march(10))
  expect keg.charge()?.amount == 30 and keg.credit() is none
}

test "beer that's back after the deadline is charged and then credited" {
  var keg = export_due_on_10th()
  keg.come_back(20, march(11))
  expect keg.charge()?.amount == 50 and keg.credit()?.amount == 20
}

test "a proved export earns no credit" {
  var keg = export_due_on_10th()
  keg.accept_proof(march(3))
  keg.come_back(50, march(20))
  expect keg.charge() is none and keg.credit() is none
}

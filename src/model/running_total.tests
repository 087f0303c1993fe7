// A small model of two kegs, written from SPEC.md alone. duty.tests covers far more, but it works
// out each removal's entries, as the server does. This keeps only one running total of what's due,
// so it doesn't share a mistake in how entries are made. Its kegs go out and come back again and
// again, across rates and deadlines, and a history that fails is shrunk to a few actions.
import keys
import server/scenarios
import ../rules/rates { FinePrice }
import ../rules/units { Money, Volume }
import ../testing/books { stock_up }
import ../testing/requests {
  ShipmentKind, file_through, put_table, return_keg, send_proof, set_proof_days, ship, two_bands,
}
import ../testing/scenes { Crew, created, test_keys, with_crew }

with scenarios
with Keys, keys.KeyChecks = test_keys()

// In whole liters. An export's `deadline` counts days from the start.
data Trip { shipment_id: Int, liters: Int, price_cents: Int, is_taxed: Bool, deadline: Int? }
data Keg { liters: Int = 50, is_out: Bool = false, trips: List<Trip> = [] }
data Model { day: Int = 0, price_cents: Int = 2000, due_cents: Int = 0, kegs: List<Keg> }

type KegIndex = Int where 0 <= it <= 1

// A keg that's out comes back with this much drunk. One that's here is sold or exported.
data Move { keg: KegIndex, is_export: Bool, drunk: Drunk }

table Drunk | liters: Int {
  untouched | 0
  tasted    | 3
  tapped    | 17
}

type Action = move(Move) | prove_export(KegIndex) | next_day | new_rate(u16) | file
type Actions = List<Action> where it.size <= 25

fn Model.date(self) -> Text { "2027-02-{(1 + @day).zero_pad(2)}" }

// The beer is 5% alcohol.
fn cents_for(liters: Int, price_cents: Int) -> Int { liters * price_cents * 5 / 100 }

fn Model.end_day(edit self) {
  for edit keg in @kegs {
    for edit trip in keg.trips {
      if trip.deadline != @day { continue }
      trip.deadline = none
      trip.is_taxed = true
      @due_cents += cents_for(trip.liters, trip.price_cents)
    }
  }

  @day += 1
}

fn Model.ship(edit self, crew: Crew, move: Move) {
  day = @date()
  edit keg = @kegs[move.keg]
  kind: ShipmentKind = if move.is_export { :export } else { :sale }
  reply = ship(crew, kind, "{move.keg}/{keg.trips.size}", [:keg("K{move.keg + 1}")], day)
  expect reply.status() == if keg.liters > 0 { 201 } else { 409 }
  if keg.liters == 0 { return }

  if not move.is_export { @due_cents += cents_for(keg.liters, @price_cents) }
  keg.is_out = true
  keg.trips.push(Trip {
    shipment_id: reply.int_at("id"),
    liters: keg.liters,
    price_cents: @price_cents,
    is_taxed: not move.is_export,
    deadline: if move.is_export { @day + 1 } else { none },
  })
}

fn Model.take_back(edit self, crew: Crew, move: Move) {
  left = max(@kegs[move.keg].liters - move.drunk.liters, 0)
  _ = created(return_keg(crew, "K{move.keg + 1}", Volume(left), @date()))

  edit keg = @kegs[move.keg]
  keg.is_out = false
  keg.liters = left
  edit trip = keg.trips[keg.trips.size - 1]
  trip.liters -= left
  if trip.is_taxed { @due_cents -= cents_for(left, trip.price_cents) }
}

fn Model.act(edit self, crew: Crew, action: Action) {
  today = @date()
  match action {
    :move(move) => if @kegs[move.keg].is_out { @take_back(crew, move) } else { @ship(crew, move) }
    :prove_export(index) => for edit trip in @kegs[index].trips {
      status = send_proof(crew, trip.shipment_id, today).status()
      expect status == if trip.deadline is none { 409 } else { 201 }
      trip.deadline = none
    }
    :next_day => @end_day()
    :new_rate(cents) => {
      @end_day()
      @price_cents = cents
      expect put_table(crew, @date(), two_bands(FinePrice.units(@price_cents * 10_000))).status()
        == 204
    }
    :file => {
      expect file_through(crew, today).json_at("due") == "{Money.units(@due_cents)}"
      @due_cents = 0
      @end_day()
    }
  }
}

test "every return agrees with a running total" (actions: Actions) {
  set_time_limit(5m)
  with_crew(crew => {
    stock_up(crew)
    set_proof_days(crew, 1)
    var model = Model { kegs: [Keg {}, Keg {}] }
    for action in actions { model.act(crew, action) }

    // By the last of these, every deadline has passed.
    for _ in 0..3 { model.act(crew, :file) }
  })
}

// Undoing a lot's write-off. The duty comes to 1.00 a liter.
import json
import keys
import server/scenarios { Reply }
import ./rules/units { Liters }
import ./testing/books { fill, with_packaged_beer }
import ./testing/reports { as_filed, draft, refusal_to, totals }
import ./testing/requests { cancel, file_through, return_keg, ship, undo_return, undo_write_off }
import ./testing/scenes { Crew, admin, created, race, refusal, test_keys }

with scenarios
with Keys, keys.KeyChecks = test_keys()

// The ids of the lots.
const k1 = 1
const k2 = 2
const cases = 4

// Returns the loss's id.
fn write_off(crew: Crew, lot_id: Int, liters: Liters, day: Str) -> Int {
  body = json.object().put("liters", liters).put("day", day).finish()
  created(crew.brewer.post("/lots/{lot_id}/write-offs", body)).int_at("id")
}

fn explain(crew: Crew, loss_id: Int) -> Reply {
  crew.brewer.put("/losses/{loss_id}/explanation", `{"text":"It leaked."}`)
}

// A lot's on_site, written_off and since.
fn stock(crew: Crew, lot_id: Int) -> Text {
  lots = crew.brewer.get("/lots")
  item = "items.{lot_id - 1}"
  figures = ["on_site", "written_off"].map(name => lots.json_at("{item}.{name}"))
  "{figures.join(" ")} {lots.text_at("{item}.since")}"
}

fn refusal_to_undo(crew: Crew, loss_id: Int) -> Text {
  refusal_to(crew, () => undo_write_off(crew, loss_id))
}

test "a mistyped write-off is undone, and the keg's sale is charged for what was really in it" {
  with_packaged_beer(crew => {
    mistyped = write_off(crew, k1, 40, "2026-01-03")
    expect explain(crew, mistyped).status() == 204
    sale = created(ship(crew, :sale, "S1", [:keg("K1")], "2026-01-05")).int_at("id")
    expect draft(crew).json_at("due") == "10.00"
    expect refusal_to_undo(crew, mistyped) == "keg_used_since"

    expect cancel(crew, sale).status() == 204
    expect undo_write_off(crew, mistyped).status() == 204
    expect stock(crew, k1) == "50.000 0.000 2026-01-02"
    expect crew.brewer.get("/losses").json_at("items") == "[]"
    expect undo_write_off(crew, mistyped).status() == 404

    _ = write_off(crew, k1, 4, "2026-01-03")
    _ = created(ship(crew, :sale, "S1", [:keg("K1")], "2026-01-05"))
    statement = draft(crew)
    expect statement.json_at("due") == "46.00" and statement.int_at("excessive_losses.size") == 1
    expect statement.json_at("excessive_losses.0.lost") == "4.000"
    expect not statement.contains("explanation")
  })
}

test "a mistyped keg return can be undone once the write-off after it is" {
  with_packaged_beer(crew => {
    _ = created(ship(crew, :sale, "S1", [:keg("K1")], "2026-01-05"))
    removal = created(return_keg(crew, "K1", 40, "2026-01-20")).int_at("id")
    expect undo_write_off(crew, write_off(crew, k1, 4, "2026-01-21")).status() == 204
    expect stock(crew, k1) == "40.000 0.000 2026-01-20"
    expect undo_return(crew, removal).status() == 204

    _ = created(return_keg(crew, "K1", 4, "2026-01-20"))
    dregs = write_off(crew, k1, 4, "2026-01-21")
    _ = created(fill(crew, "K1", "2026-01-22"))
    expect totals(draft(crew)) == "50.00 4.00 0.00 46.00"
    expect refusal_to_undo(crew, dregs) == "keg_used_since"
  })
}

test "a brewer undoes write-offs of cases in any order, and a keg's from the last, until they're filed" {
  with_packaged_beer(crew => {
    (six, twelve) =
      (write_off(crew, cases, 6, "2026-01-10"), write_off(crew, cases, 12, "2026-01-11"))
    _ = created(ship(crew, :sale, "S1", [:cases(cases, 1)], "2026-01-12"))
    for other in [crew.dispatcher, crew.accountant, admin()] {
      expect other.delete("/losses/{six}").status() == 403
    }

    expect undo_write_off(crew, six).status() == 204
    expect stock(crew, cases) == "42.000 12.000 2026-01-02"

    (one, two) = (write_off(crew, k2, 1, "2026-01-10"), write_off(crew, k2, 2, "2026-01-11"))
    expect refusal_to_undo(crew, one) == "keg_used_since"
    for id in [two, one] { expect undo_write_off(crew, id).status() == 204 }
    expect stock(crew, k2) == "50.000 0.000 2026-01-02"

    dumped = created(crew.brewer.post("/tanks/1/write-offs", `{"liters":1,"day":"2026-01-12"}`))
      .int_at("loss.id")
    expect refusal_to_undo(crew, dumped) == "not_undoable"

    for id in [twelve, dumped] { expect explain(crew, id).status() == 204 }
    _ = created(file_through(crew, "2026-01-31"))
    expect refusal_to_undo(crew, twelve) == "period_filed"
    expect refusal_to_undo(crew, dumped) == "not_undoable"
  })
}

// What can happen to K1 next. A keg that comes back is `full` if it has all that it left with.
type Step = write_off(is_all: Bool) | ship | come_back(is_full: Bool) | refill | undo_last
type Steps = List<Step> where it.size <= 12

// A record that stands, with the id that undoes it, and the lots and losses from before it.
data Entered { step: Step, id: Int, before: List<Text> }

fn lots_and_losses(crew: Crew) -> List<Text> {
  ["/lots", "/losses"].map(path => crew.brewer.get(path).body)
}

// Returns none if the keg can't take that step now. It's all on one day, so only the order that
// records were entered in tells them apart.
fn Step.enter(self, crew: Crew) -> Int? {
  lots = crew.brewer.get("/lots?keg=K1")
  item = "items.{lots.int_at("items.size") - 1}"
  on_site = json.decode<Liters>(lots.json_at("{item}.on_site"))
  is_out = lots.json_at("{item}.is_out") == "true"
  lot_id = lots.int_at("{item}.id")
  match self {
    :write_off(is_all) if on_site > 0 => {
      write_off(crew, lot_id, if is_all { on_site } else { 1 }, "2026-01-10")
    }
    :ship if on_site > 0 => {
      reference = "S{crew.brewer.get("/shipments").int_at("items.size")}"
      created(ship(crew, :sale, reference, [:keg("K1")], "2026-01-10")).int_at("id")
    }
    :come_back(is_full) if is_out => {
      trips = crew.brewer.get("/removals?lot_id={lot_id}")
      left = json.decode<Liters>(trips.json_at("items.{trips.int_at("items.size") - 1}.liters"))
      created(return_keg(crew, "K1", if is_full { left } else { left - 1 }, "2026-01-10"))
        .int_at("id")
    }
    :refill if on_site == 0 and not is_out =>
      created(fill(crew, "K1", "2026-01-10")).int_at("lots.0.id")
    else => none
  }
}

fn Entered.undo(self, crew: Crew) -> Reply? {
  match @step {
    :write_off(_) => undo_write_off(crew, @id)
    :ship => cancel(crew, @id)
    :come_back(_) => undo_return(crew, @id)
    :refill | :undo_last => none
  }
}

test "a keg's write-off is undone without a trace just when it's the last record" (steps: Steps) {
  set_time_limit(5m)
  with_packaged_beer(crew => {
    var entered = List<Entered>()
    for step in [Step.write_off(false)] + steps + [Step.undo_last] {
      before = lots_and_losses(crew)
      if step.enter(crew) is some(id) { entered.push(Entered { step, id, before }) }
      if step is :undo_last and entered.last()?.undo(crew) is some(reply) {
        expect reply.status() == 204 and lots_and_losses(crew) == entered.pop()?.before
      }

      for earlier in entered.first_items(max(entered.size - 1, 0)) {
        if earlier.step is :write_off(_) {
          expect refusal(undo_write_off(crew, earlier.id)) == "keg_used_since"
        }
      }
    }
  })
}

test "a write-off stays if its keg has been out and back on the same day with all its beer" {
  with_packaged_beer(crew => {
    loss = write_off(crew, k1, 10, "2026-01-10")
    sale = created(ship(crew, :sale, "S1", [:keg("K1")], "2026-01-10")).int_at("id")
    removal = created(return_keg(crew, "K1", 40, "2026-01-10")).int_at("id")
    expect refusal_to_undo(crew, loss) == "keg_used_since"

    // That trip is no obstacle to a write-off that follows it.
    expect undo_write_off(crew, write_off(crew, k1, 40, "2026-01-10")).status() == 204
    expect undo_return(crew, removal).status() == 204
    expect cancel(crew, sale).status() == 204
    expect undo_write_off(crew, loss).status() == 204
    expect stock(crew, k1) == "50.000 0.000 2026-01-02"
  })
}

test "a filed write-off stays, whatever the body says and even if its keg has been used since" {
  with_packaged_beer(crew => {
    (filed, open) = (write_off(crew, k1, 1, "2026-01-20"), write_off(crew, k2, 1, "2026-01-21"))
    expect explain(crew, filed).status() == 204
    _ = created(file_through(crew, "2026-01-20"))
    before = as_filed(crew)
    with_reason = crew.brewer.call("DELETE", "/losses/{filed}", `{"correction":"Why"}`)
    expect refusal(with_reason) == "period_filed"
    _ = created(ship(crew, :sale, "S1", [:keg("K1")], "2026-02-01"))
    expect refusal_to_undo(crew, filed) == "period_filed"

    expect undo_write_off(crew, open).status() == 204
    expect as_filed(crew) == before and draft(crew).json_at("corrections") == "[]"
  })
}

test "an undoing that races a filing takes the loss off that return, or is refused" {
  set_time_limit(5m)
  with_packaged_beer(crew => {
    loss = write_off(crew, k1, 40, "2026-01-03")
    expect explain(crew, loss).status() == 204
    replies = race(() => undo_write_off(crew, loss), () => file_through(crew, "2026-01-31"))
    listed = created(replies[1]).int_at("excessive_losses.size")
    if replies[0].status() == 204 {
      expect listed == 0 and stock(crew, k1) == "50.000 0.000 2026-01-02"
    } else {
      expect refusal(replies[0]) == "period_filed"
      expect listed == 1 and stock(crew, k1) == "10.000 40.000 2026-01-03"
    }
  })
}

test "a keg that's sold as its write-off is undone is charged for the beer that it leaves with" {
  set_time_limit(5m)
  with_packaged_beer(crew => {
    loss = write_off(crew, k1, 40, "2026-01-03")
    replies = race(
      () => undo_write_off(crew, loss),
      () => ship(crew, :sale, "S1", [:keg("K1")], "2026-01-05"),
    )
    charged = created(replies[1]).json_at("removals.0.charge.amount")
    if replies[0].status() == 204 {
      expect charged == "50.00" and stock(crew, k1) == "0.000 0.000 2026-01-02"
    } else {
      expect refusal(replies[0]) == "keg_used_since"
      expect charged == "10.00" and stock(crew, k1) == "0.000 40.000 2026-01-03"
    }
  })
}

test "a keg that's refilled as its write-off is undone holds one lot" {
  set_time_limit(5m)
  with_packaged_beer(crew => {
    loss = write_off(crew, k1, 50, "2026-01-03")
    replies = race(() => undo_write_off(crew, loss), () => fill(crew, "K1", "2026-01-04"))
    if replies[0].status() == 204 {
      expect refusal(replies[1]) == "keg_in_use"
    } else {
      expect refusal(replies[0]) == "keg_used_since" and replies[1].status() == 201
    }
  })
}

test "a write-off that two brewers undo at once is undone once" {
  set_time_limit(5m)
  with_packaged_beer(crew => {
    (loss, _) = (write_off(crew, cases, 6, "2026-01-10"), write_off(crew, cases, 12, "2026-01-11"))
    replies = race(() => undo_write_off(crew, loss), () => undo_write_off(crew, loss))
    expect replies.map(reply => reply.status()).sorted() == [204, 404]
    expect stock(crew, cases) == "48.000 12.000 2026-01-02"
  })
}

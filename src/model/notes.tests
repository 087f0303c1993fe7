// Enters a few delivery notes many times, spelled at random. The model knows which note it meant
// each time, so it never compares two references.
import json { Json }
import keys
import random
import sim
import tasks
import server/scenarios
import ../testing/books { package_cases, ten_cases }
import ../testing/reports { list }
import ../testing/requests { ShipmentKind, cancel, ship }
import ../testing/scenes { refusal, test_keys, with_crew }
import ./diary { Diary }

with scenarios
with Keys, keys.KeyChecks = test_keys()

// No two of these are the same note. There's stock for ten.
const notes: [Str] = [
  "D1",
  "D 1",
  "D\u{a0}1",
  "D1\u{2003}",
  "D_",
  "Dà",
  "DÀ",
  "D[",
  "D\{",
  "ABCDEFGHIJKLMNOPQRSTUVWXYZ",
]

fn padding(edit diary: Diary) -> Text {
  List
    .filled_by(diary.dice.below(3), _ => diary.pick<Text>([" ", "\u{a0}", "\t", "\r", "\n"]))
    .join("")
}

fn spell(edit diary: Diary, note: Str) -> Text {
  var reference = padding(edit diary)
  for letter in note.chars {
    reference.push_char(if diary.one_in(2) { letter.lower_ascii() } else { letter })
  }

  reference + padding(edit diary)
}

data Shipment is Json { id: Int, reference: Text, canceled_by: Int? = none }

test "a delivery note stands on one shipment at a time, however it's spelled" (seed: sim.Seed) {
  set_time_limit(120s)
  with_crew(crew => {
    package_cases(crew)
    var diary = Diary { dice: random.new(seed) }, entered = Map<Text, List<Shipment>>()
    for _ in 0..50 {
      note = diary.pick(notes)
      edit shipments = entered.get_or_insert(note, [])
      if diary.one_in(4)
          and edit shipments.last_where(made => made.canceled_by is none) is some(last) {
        expect cancel(crew, last.id).status() == 204
        last.canceled_by = 3
      }

      reference = spell(edit diary, note)
      reply = ship(crew, diary.pick(ShipmentKind.all), reference, ten_cases)
      is_taken = shipments.any(made => made.canceled_by is none)
      if diary.is_accepted("shipment", reply, [(is_taken, "reference_taken")]) {
        shipments.push(Shipment { id: reply.int_at("id"), reference })
      }

      search = "/shipments?reference={spell(edit diary, note).percent_encode()}"
      expect list<Shipment>(crew.dispatcher, search) == shipments
    }
  })
}

test "of dispatchers who enter one note at once, just one gets it" (seed: sim.Seed) {
  set_time_limit(120s)
  with_crew(crew => {
    package_cases(crew)
    var diary = Diary { dice: random.new(seed) }
    for note in notes.first_items(3) {
      references = List.filled_by(4, _ => spell(edit diary, note))
      delay = diary.pick([0ms, 0ms, 1ms])
      replies = tasks.map_index(4, at => {
        scenarios.wait(delay * at)
        ship(crew, if at % 2 == 0 { :sale } else { :export }, references[at], ten_cases)
      })

      refused = replies.filter(reply => reply.status() != 201)
      expect refused.size == 3 and refused.all(reply => refusal(reply) == "reference_taken")
    }

    expect crew.dispatcher.get("/lots").json_at("items.0.on_site") == "420.000"
  })
}

// What both halves of the model share: the dice, the days, and how a reply is judged. The model is
// written from NOTES.md, and uses none of the server's rules.
import random
import server/scenarios { Reply }

// Days count from 2027-02-01, and the server's clock stays on this one.
pub const today = 28

pub fn date(day: Int) -> Text {
  if day < today {
    "2027-02-{(1 + day).zero_pad(2)}"
  } else {
    "2027-03-{(1 + day - today).zero_pad(2)}"
  }
}

// A refusal's code, after whether it applies.
pub type Objection = (Bool, Text)

// `now` is the day that the story has reached. `outcomes` has each way that a request has ended.
pub data Diary {
  dice: random.Rng,
  now: Int = 0,
  filed_through: Int = -1,
  outcomes: Set<Text> = Set(),
}

pub fn Diary.pick<T: Copy>(edit self, choices: [T]) -> T { choices[@dice.below(choices.size)] }

pub fn Diary.one_in(edit self, count: Int) -> Bool { @dice.below(count) == 0 }

// One record in three is dated back, and a few are in the future.
pub fn Diary.pick_day(edit self) -> Int {
  if @one_in(40) { return today + 1 }
  if @one_in(3) { max(@now - 1 - @dice.below(3), 0) } else { @now }
}

pub fn Diary.against_day(self, day: Int) -> List<Objection> {
  [(day > today, "day_in_future"), (day <= @filed_through, "period_filed")]
}

// The request has to be refused for a reason that applies, or accepted if none does.
pub fn Diary.is_accepted(edit self, what: Str, reply: Reply, objections: [Objection]) -> Bool {
  codes = objections.filter(objection => objection.0).map(objection => objection.1)
  if codes.is_empty() {
    expect reply.status() is 201 | 204
    @outcomes.add(what)
  } else {
    expect reply.status() == 409 and codes.has(reply.text_at("code"))
    @outcomes.add(reply.text_at("code"))
  }

  codes.is_empty()
}

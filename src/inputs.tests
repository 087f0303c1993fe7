import keys
import server/scenarios { Reply }
import ./testing/books { with_packaged_beer }
import ./testing/reports { draft, snapshot, totals }
import ./testing/requests { file_through, note, one_band, put_table, send_proof, ship, table_body }
import ./testing/scenes { Crew, created, test_keys, with_crew }

with scenarios
with Keys, keys.KeyChecks = test_keys()

// The replies of the routes that use `reason_in`. On empty books, each is 404 if it has nothing
// against the body.
fn send_to_each(crew: Crew, body: [u8]) -> List<Reply> {
  [
    crew.dispatcher.call_with_bytes("POST", "/shipments/1/cancellation", body),
    crew.dispatcher.call_with_bytes("DELETE", "/shipments/2/proof", body),
    crew.accountant.call_with_bytes("DELETE", "/rate-tables/2026-01-03", body),
  ]
}

test "an optional body that can't be read is refused in the same words as a sale's" {
  with_crew(crew => {
    texts = [
      `{`,
      `{}x`,
      `{"correction":5}`,
      `{"correction":" "}`,
      `{"correction":"a","correction":"b"}`,
      `{"correction":"\ud83c"}`,
      `{"correction":"\udf7a\ud83c"}`,
      `{"correction":"\ud83c\ud83c\udf7a"}`,
      `{"\u0063orrection":"\uD83C"}`,
    ]
    not_utf8 = concat([`{"correction":"`, [u8(0xff)], `"}`])
    for body in texts.map(text => copy text.bytes) + [not_utf8] {
      sale = crew.dispatcher.call_with_bytes("POST", "/sales", body)
      for reply in send_to_each(crew, body) {
        expect (reply.status(), reply.body) == (400, sale.body)
      }
    }
  })
}

test "an optional body is judged by its correction alone" (text: Text, other: json.Sample) {
  set_time_limit(120s)
  with_crew(crew => {
    body = json.object().put("reason", other.tree()).put("correction", text).finish()
    status = if Reason.of(text) is none { 400 } else { 404 }
    for reply in send_to_each(crew, body) { expect reply.status() == status }
  })
}

test "a field that's ignored may have half of a surrogate pair, even in its name" {
  with_crew(crew => {
    for body in [
      `{"note":"\ud83c","correction":"Why"}`,
      `{"correction":"Why","\udf7a":1}`,
      `{"note":[{"correction":"\ud83c"}]}`,
    ] {
      for reply in send_to_each(crew, body) { expect reply.status() == 404 }
    }
  })
}

// January is filed. It has shipment 1, a sale, and shipment 2, a proved export, which both follow
// the table of January 3. Shipment 3 is a sale in February.
fn with_filed_shipments(scene: fn(Crew)) {
  with_packaged_beer(crew => {
    expect put_table(crew, "2026-01-03", one_band(22)).status() == 204
    _ = created(ship(crew, :sale, "S1", [:keg("K1")], "2026-01-05"))
    _ = created(ship(crew, :export, "E1", [:keg("K2")], "2026-01-05"))
    _ = created(send_proof(crew, 2, "2026-01-06"))
    expect created(file_through(crew, "2026-01-31")).json_at("due") == "55.00"
    _ = created(ship(crew, :sale, "S2", [:keg("K3")], "2026-02-05"))
    expect totals(draft(crew)) == "55.00 0.00 0.00 55.00"
    scene(crew)
  })
}

const half_a_pair: Str = `{"error":"correction: has half of a surrogate pair","field":"correction"}`

test "a reason that's cut inside a character is refused, even where none is needed" {
  with_filed_shipments(crew => {
    before = snapshot(crew)
    late_sale = note("S3", [:cases(4, 1)], "2026-01-06", "Never left ?").replace("?", `\ud83c`)
    refused = send_to_each(crew, `{"correction":"Never left \ud83c"}`) + [
      crew.dispatcher.post("/shipments/3/cancellation", `{"correction":"\udf7a"}`),
      crew.dispatcher.post("/sales", late_sale),
    ]
    for reply in refused { expect (reply.status(), reply.body) == (400, half_a_pair) }
    expect snapshot(crew) == before and draft(crew).json_at("corrections") == "[]"

    for reply in send_to_each(crew, `{"correction":"Never left \ud83c\udf7a"}`) {
      expect reply.status() == 204
    }

    statement = draft(crew)
    expect statement.int_at("corrections.size") == 3
    for at, amount in ["-55.00", "55.00", "-5.00"] {
      expect statement.json_at("corrections.{at}.amount") == amount
      expect statement.text_at("corrections.{at}.reason") == "Never left \u{1f37a}"
    }

    expect totals(statement) == "50.00 0.00 -5.00 45.00"

    expect crew.dispatcher.post("/shipments/3/cancellation", `{"note":"\ud83c"}`).status() == 204
    expect totals(draft(crew)) == "0.00 0.00 -5.00 -5.00"
  })
}

// Has each write that takes a `correction` correct the books of `with_filed_shipments`. `quoted` is
// the reason as it's written in JSON, since a Text can't hold all that a client may send.
fn correct_with_every_write(crew: Crew, quoted: Str) -> List<Reply> {
  (dispatcher, accountant) = (crew.dispatcher, crew.accountant)
  writes = [
    (dispatcher, "POST", "/sales", note("S3", [:cases(4, 1)], "2026-01-06", "?")),
    (dispatcher, "POST", "/exports", note("E2", [:cases(4, 1)], "2026-01-06", "?")),
    (dispatcher, "POST", "/shipments/1/cancellation", `{"correction":"?"}`),
    (dispatcher, "DELETE", "/shipments/2/proof", `{"correction":"?"}`),
    (
      dispatcher,
      "POST",
      "/shipments/2/proof",
      `{"document":"P","day":"2026-01-06","correction":"?"}`,
    ),
    (accountant, "PUT", "/rate-tables/2026-01-03", table_body(one_band(21), "?")),
    (accountant, "DELETE", "/rate-tables/2026-01-03", `{"correction":"?"}`),
  ]
  writes.map(
    ((client, method, path, body)) => client.call(method, path, body.replace(`"?"`, quoted))
  )
}

fn expect_kept_by_every_write(quoted: Str, reason: Str) {
  with_filed_shipments(crew => {
    replies = correct_with_every_write(crew, quoted)
    statement = draft(crew)
    expect statement.int_at("corrections.size") == replies.size
    for at, reply in replies {
      expect reply.status() is 201 | 204
      expect statement.text_at("corrections.{at}.reason") == reason
    }
  })
}

fn expect_refused_by_every_write(quoted: Str, message: Str) {
  with_filed_shipments(crew => {
    before = snapshot(crew)
    for reply in correct_with_every_write(crew, quoted) {
      expect (reply.status(), reply.body) == (400, message)
    }

    expect snapshot(crew) == before
  })
}

// A character of a reason, and whether the client writes it with `\u` escapes.
data Letter { char: Char, is_escaped: Bool }
type Letters = List<Letter> where it.size <= 20

fn escape(unit: Int) -> Text { `\u` + unit.hex(4) }

fn Letter.written(self) -> Text {
  if not @is_escaped {
    quoted = json.quote("{@char}")
    return quoted[1..quoted.size - 1]
  }

  beyond = Int(@char) - 0x10000
  if beyond < 0 { return escape(Int(@char)) }
  escape(0xd800 + beyond / 0x400) + escape(0xdc00 + beyond % 0x400)
}

fn written(letters: Letters) -> Text { letters.map(letter => letter.written()).join("") }

test "every write keeps just the reason that was sent, however it was written" (letters: Letters) {
  set_time_limit(120s)
  (quoted, text) = ("\"{written(letters)}\"", letters.map(letter => "{letter.char}").join(""))
  if Reason.of(text) is none {
    expect_refused_by_every_write(
      quoted,
      `{"error":"correction: isn't valid","field":"correction"}`,
    )
  } else {
    expect_kept_by_every_write(quoted, text)
  }
}

test "every write keeps a whole pair, a U+FFFD that was sent, and what only looks like an escape" {
  quoted = `" \ud83c\udf7a \ufffd \\ud83c ` + "\u{1f37a} \u{fffd} \""
  expect_kept_by_every_write(quoted, " \u{1f37a} \u{fffd} \\ud83c \u{1f37a} \u{fffd} ")
}

type Half = Int where 0xd800 <= it <= 0xdfff

test "every write refuses half of a pair, wherever it is" (
  before: Letters,
  half: Half,
  after: Letters,
) {
  set_time_limit(120s)
  expect_refused_by_every_write("\"{written(before)}{escape(half)}{written(after)}\"", half_a_pair)
}

import keys
import server/scenarios { Reply }
import ./testing/scenes { Crew, test_keys, with_crew }

with scenarios
with Keys, keys.KeyChecks = test_keys()

// The replies of the routes that use `reason_in`. Each is 404 if it has nothing against the body.
fn send_to_each(crew: Crew, body: [u8]) -> List<Reply> {
  [
    crew.dispatcher.call_with_bytes("POST", "/shipments/1/cancellation", body),
    crew.dispatcher.call_with_bytes("DELETE", "/shipments/1/proof", body),
    crew.accountant.call_with_bytes("DELETE", "/rate-tables/2027-01-01", body),
  ]
}

test "an optional body that can't be read is refused in the same words as a sale's" {
  with_crew(crew => {
    texts = [
      `{`,
      `{}x`,
      `{"correction":5}`,
      `{"correction":" "}`,
      `{"correction":"a","correction":"b"}`,
    ]
    not_utf8 = concat([`{"correction":"`, [u8(0xff)], `"}`])
    for body in texts.map(text => copy text.bytes) + [not_utf8] {
      sale = crew.dispatcher.call_with_bytes("POST", "/sales", body)
      for reply in send_to_each(crew, body) {
        expect (reply.status(), reply.body) == (400, sale.body)
      }
    }
  })
}

test "an optional body is judged by its correction alone" (text: Text, other: json.Sample) {
  set_time_limit(120s)
  with_crew(crew => {
    body = json.object().put("reason", other.tree()).put("correction", text).finish()
    status = if Reason.of(text) is none { 400 } else { 404 }
    for reply in send_to_each(crew, body) { expect reply.status() == status }
  })
}

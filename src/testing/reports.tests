// Reads the books back, in forms that are short enough to compare.
import json { Json }
import server/scenarios { Reply, TestClient }
import ../rules/rates { FinePrice }
import ../rules/units { Money, Volume }
import ./scenes { Crew, refusal }

// All the pages of a list.
pub fn list<T: Json + Owned>(client: TestClient, path: Str) -> List<T> {
  var items = List<T>(), after = ""
  loop {
    page = json.parse(client.get("{path}{if path.has('?') { "&" } else { "?" }}after={after}").body)
    items.append(page.at("items").decode<List<T>>())
    after = page.at("next").opt_text() else return items
  }
}

pub fn draft(crew: Crew, last_day: Str = "2026-02-28") -> Reply {
  crew.accountant.get("/duty-returns/draft?last_day={last_day}")
}

// A statement's charged, credited, adjusted and due.
pub fn totals(statement: Reply) -> Text {
  ["charged", "credited", "adjusted", "due"].map(name => statement.json_at(name)).join(" ")
}

type AlcoholVolume = Decimal(7)
data Rate is Json { price: FinePrice }

data Line is Json {
  kind: Text,
  rate: Rate,
  liters: Volume,
  liters_of_alcohol: AlcoholVolume,
  amount: Money,
}

fn Line.summary(self) -> Text {
  figures = [@rate.price.text(), @liters.text(), @liters_of_alcohol.text()]
  "{@kind} {figures.map(figure => figure.without_trailing_zeros()).join(" ")} {@amount}"
}

// Each line of one of a statement's corrections: its kind, price, liters, alcohol and amount.
pub fn lines(statement: Reply, at: Int = 0) -> List<Text> {
  json.decode<List<Line>>(statement.json_at("corrections.{at}.lines")).map(line => line.summary())
}

data Entry is Json { removal_id: Int, kind: Text, day: Text, liters: Volume, amount: Money }

// Each entry on every page of /duty-entries: its day, removal, kind, liters and amount.
pub fn entries(crew: Crew, query: Str) -> List<Text> {
  list<Entry>(crew.accountant, "/duty-entries?{query}").map(entry => {
    liters = entry.liters.text().without_trailing_zeros()
    "{entry.day} #{entry.removal_id} {entry.kind} {liters} {entry.amount}"
  })
}

data Due is Json { due: Money }

// What all the filed returns and today's draft come to.
pub fn total_due(crew: Crew) -> Money {
  filed = crew.accountant.get("/duty-returns")
  names =
    List.filled_by(filed.int_at("items.size"), at => filed.json_at("items.{at}.id")) + ["draft"]
  names.sum(name => json.decode<Due>(crew.accountant.get("/duty-returns/{name}").body).due)
}

// January's return, and the entries behind it.
pub fn as_filed(crew: Crew) -> List<Text> {
  ["/duty-returns/1", "/duty-entries?last_day=2026-01-31"].map(
    path => crew.accountant.get(path).body
  )
}

// What a refused write has to leave as it was.
pub fn snapshot(crew: Crew) -> List<Text> {
  paths = [
    "/lots", "/losses", "/shipments", "/removals", "/rate-tables", "/duty-entries",
    "/duty-returns/draft",
  ]
  paths.map(path => crew.accountant.get(path).body)
}

// The code of a write that has to be refused, and to change nothing.
pub fn refusal_to(crew: Crew, write: fn() -> Reply) -> Text {
  before = snapshot(crew)
  code = refusal(write())
  expect snapshot(crew) == before
  code
}

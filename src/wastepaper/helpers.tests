// Writes journals for the command's tests, and reads its reports.
import server/scenarios { CommandResult, run_command }

// Each of these returns a journal's lines. Dates are in 2027, and a load is ten tonnes of Acme's
// cardboard unless it says otherwise.

pub fn delivery(
  load: Str,
  date: Str,
  grade: Str = "cardboard",
  kg: Int = 10_000,
  supplier: Str = "Acme",
) -> Text {
  "\{\"type\":\"delivery\",\"supplier\":\"{supplier}\","
    + "\"date\":\"2027-{date}\",\"load\":\"{load}\",\"grade\":\"{grade}\",\"kg\":{kg}}"
}

pub fn lab(kind: Str, load: Str, date: Str, moisture: F64, unwanted: F64) -> Text {
  "\{\"type\":\"{kind}\",\"date\":\"2027-{date}\",\"load\":\"{load}\","
    + "\"reading\":\{\"moisture\":{moisture},\"unwanted\":{unwanted}}}"
}

// A load that's tested on its day of delivery.
pub fn tested(load: Str, date: Str, moisture: F64, unwanted: F64, kg: Int = 10_000) -> Text {
  delivery(load, date, kg: kg) + "\n" + lab("test", load, date, moisture, unwanted)
}

pub fn paid_on_trust(load: Str, reference: Str = "week 5") -> Text {
  "\{\"type\":\"payment\",\"load\":\"{load}\",\"reference\":\"{reference}\",\"amount\":1200.00}"
}

pub fn list_of(date: Str, from: Str, prices: [(Str, Int)]) -> Text {
  items = prices.map(((grade, price)) => "\{\"grade\":\"{grade}\",\"price_per_tonne\":{price}}")
  `{"type":"prices","supplier":"Acme",`
    + "\"date\":\"2027-{date}\",\"from\":\"2027-{from}\",\"prices\":[{items.join(",")}]}"
}

pub fn list(date: Str, from: Str, cardboard: Int, mixed: Int) -> Text {
  list_of(date, from, [("cardboard", cardboard), ("mixed", mixed)])
}

// Each of these runs the command on a journal, with the agreements in the file `terms`.

pub fn printed(name: Str, journal: [Text]) -> Text {
  result = run_command("{name} terms -", input: journal.join("\n"))
  expect result.exit_code == 0 and result.stderr == ""
  result.stdout
}

// A report's rows, without the headings or the padding.
pub fn rows(name: Str, journal: [Text]) -> List<Text> {
  printed(name, journal).lines()[1..].map(line => line.words().list().join(" "))
}

// Each note's kind, load and amount.
pub fn amounts(journal: [Text]) -> List<Text> {
  rows("notes", journal).map(row => {
    words = row.words().list()
    "{words[2]} {words[4]} {words[words.size - 2]}"
  })
}

// Each load's name and worth.
pub fn worths(journal: [Text]) -> List<Text> {
  rows("loads", journal).map(row => {
    words = row.words().list()
    "{words[0]} {words[words.size - 3]}"
  })
}

// Each load's name, the load that it's judged on, and its worth.
pub fn judgments(journal: [Text]) -> List<Text> {
  rows("loads", journal).map(row => {
    words = row.words().list()
    "{words[0]} {words[4]} {words[words.size - 3]}"
  })
}

pub fn expect_refusal(journal: [Text], line: Str, reason: Str) {
  expect run_command("notes terms -", input: journal.join("\n") + "\n" + line) == CommandResult {
    exit_code: 1,
    stderr: "wastepaper: journal line {journal.size + 1}: {reason}\n",
  }
}

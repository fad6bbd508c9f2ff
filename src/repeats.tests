// A record that's entered again never changes what anyone is owed. This doesn't say which repeats
// are refused, so it holds for every kind of record alike.
import json
import random
import ./agreement { Name }
import ./journal
import ./ledger { Ledger }
import ./samples { agreement_with, day }

// Returns a line of any kind. There are few names, days and amounts, so that records often meet.
fn draw_line(edit rng: random.Rng) -> Text {
  date = "\"date\":\"{day(rng.below(4))}\""
  load = "\"load\":\"L{rng.below(5)}\""
  reading = "\"reading\":\{\"moisture\":{10 + 4 * rng.below(4)},\"unwanted\":{6 * rng.below(2)}}"
  fields = match rng.below(5) {
    0 => `"type":"delivery","supplier":"acme","grade":"cardboard","kg":10000,` + "{date},{load}"
    1 => "\"type\":\"test\",{date},{load},{reading}"
    2 => "\"type\":\"retest\",{date},{load},{reading}"
    3 => "\"type\":\"payment\",{load},\"reference\":\"P{rng.below(3)}\",\"amount\":{rng.between(-1, 3)}"
    else => {
      from = "\"from\":\"{day(rng.below(2))}\""
      cardboard = "\{\"grade\":\"cardboard\",\"price_per_tonne\":{100 + rng.below(3)}}"
      mixed = "\{\"grade\":\"mixed\",\"price_per_tonne\":{60 + rng.below(2)}}"
      prices = if rng.below(2) == 0 { "{cardboard},{mixed}" } else { "{mixed},{cardboard}" }
      `"type":"prices","supplier":"acme",` + "{date},{from},\"prices\":[{prices}]"
    }
  }

  "\{{fields}}"
}

// Returns the ledger, and the lines that it accepted.
fn draw_journal(edit rng: random.Rng) -> (Ledger, List<Text>) {
  var books = Ledger.new(), lines = List<Text>()
  books.add_agreement(agreement_with("acme"))
  for _ in 0..rng.between(5, 60) {
    line = draw_line(edit rng)
    journal.enter(edit books, line) catch _ { continue }
    lines.push(line)
  }

  (books, lines)
}

fn expect_no_change(books: Ledger, line: Str) {
  var after = copy books
  journal.enter(edit after, line) catch _ {}
  expect after.loads() == books.loads() and after.suppliers() == books.suppliers()
  expect after.notes == books.notes and after.prices() == books.prices()
}

test "no record changes anything if it's entered again" (seed: u32) {
  var rng = random.new(seed)
  (books, lines) = draw_journal(edit rng)
  for line in lines { expect_no_change(books, line) }
}

// All the characters that make a name blank.
fn white_space() -> List<Text> {
  var found = List<Text>()
  for code in 0..0x1_0000 {
    if Char.of(u32(code)) is some(char) and "{char}".is_blank() { found.push("{char}") }
  }

  found
}

const spaces: List<Text> = white_space()

// Returns the line with white space at one end or both of one of its strings, for each in turn.
fn paddings(edit rng: random.Rng, line: Str) -> List<Text> {
  parts: List<Text> = line.split('"').map(part => Text(part))
  var lines = List<Text>()
  for at in 1..parts.size by 2 {
    quoted = json.quote(spaces[rng.below(spaces.size)])
    space = quoted[1..quoted.size - 1]
    var changed = copy parts
    changed[at] = match rng.below(3) {
      0 => space + parts[at]
      1 => parts[at] + space
      else => space + parts[at] + space
    }

    lines.push(changed.join(`"`))
  }

  lines
}

test "nor if it's entered again with white space round a name" (seed: u32) {
  var rng = random.new(seed)
  (books, lines) = draw_journal(edit rng)
  for line in lines {
    for padded in paddings(edit rng, line) { expect_no_change(books, padded) }
  }
}

test "each kind of white space spoils a name at its ends, and not inside" {
  for space in spaces {
    for word in ["T", "é", "紙", "🗞"] {
      expect Name.of(word + space) is none and Name.of(space + word) is none
      expect Name.of(word) == word and Name.of(word + space + word) is not none
    }
  }
}

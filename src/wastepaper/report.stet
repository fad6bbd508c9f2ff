// Lays out a ledger's notes and statements as tables of plain text.
import unicode { Align }
import wastepaper { ExactKilograms, Ledger }

// The first `words` columns hold text, and the rest hold numbers, which line up on the right.
fn lay_out(take headings: List<Text>, words: Size, take rows: List<List<Text>>) -> Text {
  alignments =
    List.filled_by(headings.size, column => if column < words { Align.left } else { Align.right })
  rows.insert(0, headings)
  unicode.format_table(rows, alignments)
}

fn kilograms(weight: ExactKilograms) -> Text { weight.text().without_trailing_zeros() }

fn change(before: Str, after: Str) -> Text {
  if before == after { after } else { "{before} > {after}" }
}

pub fn notes(ledger: Ledger) -> Text {
  rows: List<List<Text>> = ledger.notes.map(note => [
    "{note.number}",
    "{note.date}",
    note.kind.name,
    note.supplier,
    note.load,
    note.tested_load else "-",
    change(note.before.grade, note.after.grade),
    change(kilograms(note.before.payable_kg), kilograms(note.after.payable_kg)),
    "{note.amount}",
    "{note.due}",
  ])
  lay_out(
    ["note", "date", "kind", "supplier", "load", "test", "grade", "payable kg", "amount", "due"],
    7,
    rows,
  )
}

pub fn loads(ledger: Ledger) -> Text {
  rows: List<List<Text>> = ledger.loads().map(load => [
    load.delivery.load,
    "{load.delivery.date}",
    load.delivery.supplier,
    load.status.name,
    load.judged_on else "-",
    change(load.delivery.grade, load.value.grade),
    change("{load.delivery.kg}", kilograms(load.value.payable_kg)),
    "{load.value.amount}",
    "{load.paid}",
    "{load.due}",
  ])
  lay_out(
    [
      "load", "date", "supplier", "status", "judged on", "grade", "payable kg", "worth", "paid",
      "due",
    ],
    6,
    rows,
  )
}

pub fn suppliers(ledger: Ledger) -> Text {
  rows: List<List<Text>> = ledger.suppliers().map(supplier => [
    supplier.supplier,
    supplier.level.name,
    "1 in {supplier.level.one_in}",
    "{supplier.on_trust}",
    "{supplier.deducted}",
    "{supplier.paid}",
    "{supplier.due}",
  ])
  lay_out(["supplier", "level", "testing", "on trust", "deducted", "paid", "due"], 3, rows)
}

pub fn prices(ledger: Ledger) -> Text {
  rows: List<List<Text>> = ledger.prices()
    .map(row => [row.supplier, row.from.map(from => "{from}") else "-", row.grade, "{row.price}"])
  lay_out(["supplier", "from", "grade", "price"], 3, rows)
}

// The terms that the ledger's claims use. Nothing here runs.
part of ledger

spec fn Ledger.history(self, supplier: Text, grade: Text) -> History? {
  (try @accounts.get(supplier)).histories.get(grade)
}

spec fn have_tickets(
  loads: [Load],
  supplier: Text,
  grade: Text,
  tickets: Map<Text, Ticket>,
) -> Bool {
  opaque
  every load in loads {
    tickets.get(load.id) is some(ticket)
      and ticket.delivery.supplier == supplier
      and ticket.delivery.grade == grade
      and ticket.delivery.kg == load.weight
      and ticket.position == load.position
      and (ticket.first_test is none) == (load.status is :untested)
  }
}

// By how many cents a note raises what its load is worth.
spec fn effect(note: Note) -> Int {
  if note.kind is :debit | :cut { -note.amount.units } else { note.amount.units }
}

// By how many cents it lowers its load's deduction.
spec fn relief(note: Note) -> Int {
  if note.kind is :debit | :reversal { effect(note) } else { 0 }
}

// A load's reversals less its debit notes, in cents.
spec fn net(notes: [Note], load: Text) -> Int {
  notes.sum(note => if note.load == load { relief(note) } else { 0 })
}

spec fn add_up(notes: [Note], loads: [Load]) -> Bool {
  opaque
  every load in loads { trust(load) + net(notes, load.id) == worth(load) }
}

// A supplier's debit notes less its reversals, in cents.
spec fn deducted_from(notes: [Note], supplier: Text) -> Int {
  notes.sum(note => if note.supplier == supplier { -relief(note) } else { 0 })
}

spec fn are_all_for(repricings: [Repricing], tickets: Map<Text, Ticket>, supplier: Text) -> Bool {
  every repricing in repricings { tickets.get(repricing.load)?.delivery.supplier == supplier }
}

spec fn deducts_only_from(before: [Note], after: [Note], supplier: Text, cents: Int) -> Bool {
  every name: Text {
    deducted_from(after, name) - deducted_from(before, name)
      == if name == supplier { cents } else { 0 }
  }
}

spec fn paid_to(tickets: Map<Text, Ticket>, supplier: Text) -> Int {
  tickets.values()
    .sum(ticket => if ticket.delivery.supplier == supplier { ticket.paid.units } else { 0 })
}

// The date of a load's latest note.
spec fn last_date(notes: [Note], load: Text) -> Date? {
  claim if every note in notes { note.load != load } { result is none }

  last = try notes.last()
  if last.load == load { last.date } else { last_date(notes[..notes.size - 1], load) }
}

// Whether this is the note for a repricing, when it comes after the `earlier` ones.
spec fn is_note_for(
  note: Note,
  repricing: Repricing,
  ticket: Ticket,
  earlier: [Note],
  date: Date,
) -> Bool {
  note.number == earlier.size + 1
    and note.supplier == ticket.delivery.supplier
    and note.load == repricing.load
    and match repricing.cause {
      :price_move => note.tested_load is none
      :deduction(tested_load) => note.tested_load == tested_load
    }
    and (note.kind is :rise | :cut) == (note.tested_load is none)
    and note.before == repricing.before
    and note.after == repricing.after
    and note.amount >= 0
    and effect(note) == note.after.amount.units - note.before.amount.units
    and note.due.units == note.after.amount.units - ticket.paid.units
    and (note.date == date
      or note.date == ticket.delivery.date
      or note.date == last_date(earlier, note.load))
    and note.date >= date
    and note.date >= ticket.delivery.date
    and if last_date(earlier, note.load) is some(last) { note.date >= last } else { true }
}

// The notes from `first` on are one for each repricing that a record of this date led to.
spec fn are_issued(
  notes: [Note],
  first: Int,
  repricings: [Repricing],
  tickets: Map<Text, Ticket>,
  date: Date,
) -> Bool {
  opaque
  first >= 0 and notes.size == first + repricings.size and every k in first..notes.size {
    tickets.get(notes[k].load) is some(ticket)
      and is_note_for(notes[k], repricings[k - first], ticket, notes[..k], date)
  }
}

// Only the history of this delivery's supplier and grade has changed, and only that supplier's
// level and totals. Any other load's ticket has at most had a note.
spec fn leaves_others_alone(before: Ledger, after: Ledger, delivery: Delivery) -> Bool {
  (every supplier: Text {
    supplier == delivery.supplier
      or identical(after.accounts.get(supplier), before.accounts.get(supplier))
  })
    and (every name: Text {
      name == delivery.load
        or has_at_most_had_a_note(before.tickets.get(name), after.tickets.get(name))
    })
    and every grade: Text {
      grade == delivery.grade
        or identical(
          after.history(delivery.supplier, grade),
          before.history(delivery.supplier, grade),
        )
    }
}

spec fn keeps_terms(before: Ledger, after: Ledger) -> Bool {
  every supplier: Text, grade: Text {
    if before.history(supplier, grade) is some(was) {
      after.history(supplier, grade) is some(now)
        and now.agreed_table == was.agreed_table
        and now.fee == was.fee
        and now.failures.reach_back_days == was.failures.reach_back_days
    }
  }
}

spec fn keeps_standings(before: Ledger, after: Ledger) -> Bool {
  every supplier: Text {
    after.accounts.get(supplier)?.standing == before.accounts.get(supplier)?.standing
  }
}

spec fn differ_only_in_last_note(before: Map<Text, Ticket>, after: Map<Text, Ticket>) -> Bool {
  after.size == before.size
    and every name: Text { has_at_most_had_a_note(before.get(name), after.get(name)) }
}

spec fn has_at_most_had_a_note(before: Ticket?, after: Ticket?) -> Bool {
  was = before else return after is none
  after is some(now) and now == Ticket { ..was, last_note: now.last_note }
}

// Whether each of these histories has taken its table from this day, and there are no others.
spec fn all_take(
  before: Map<Text, History>,
  after: Map<Text, History>,
  from: DayNumber,
  tables: Map<Text, GradeTable>,
) -> Bool {
  (every grade: Text { after.has(grade) == before.has(grade) }) and every grade, was in before {
    tables.get(grade) is some(table) and takes_list(was, after[grade], from, table)
  }
}

// Whether these are the steps of a supplier's loads to their new prices, all of them and no others.
spec fn are_steps(
  repricings: [Repricing],
  before: Map<Text, History>,
  after: Map<Text, History>,
  tickets: Map<Text, Ticket>,
  supplier: Text,
) -> Bool {
  opaque
  (every repricing in repricings {
    tickets.get(repricing.load) is some(ticket)
      and ticket.delivery.supplier == supplier
      and before.get(ticket.delivery.grade) is some(was)
      and after.get(ticket.delivery.grade) is some(now)
      and is_step_of(repricing, was.loads, now.loads)
  })
    and every grade, was in before {
      after.get(grade) is some(now) and steps_add_up(repricings, was.loads, now.loads)
    }
}

// By how many cents this table would raise a load's value on trust.
spec fn rise_at(load: Load, table: GradeTable) -> Int {
  cents_at(table.on_trust().rate(), load.weight) - trust(load)
}

spec fn rise_from(history: History, from: Int, table: GradeTable) -> Int {
  opaque
  history.loads.sum(load => if would_have(history.schedule.periods, from, load.position.day) {
    rise_at(load, table)
  } else {
    0
  })
}

spec fn total_rise(
  histories: [MapEntry<Text, History>],
  from: Int,
  tables: Map<Text, GradeTable>,
) -> Int {
  histories.sum(each => if tables.get(each.key) is some(table) {
    rise_from(each.value, from, table)
  } else {
    0
  })
}

// Whether a statement shows this ticket's load as its history has it, and as its notes explain it.
spec fn is_statement_of(statement: LoadStatement, ledger: Ledger, ticket: Ticket) -> Bool {
  LoadStatement { delivery, status, judged_on, on_trust, value, paid, due } = statement
  delivery == ticket.delivery
    and paid == ticket.paid
    and due.units == value.amount.units - paid.units
    and on_trust.units + net(ledger.notes, delivery.load) == value.amount.units
    and 0 <= value.amount <= on_trust
    and ledger.history(delivery.supplier, delivery.grade) is some(history)
    and any load in history.loads {
      load.id == delivery.load
        and status == load.status
        and judged_on == load.finding?.load
        and value == less_fee(
          (load.finding?.terms else load.table.on_trust()).value(delivery.kg),
          if status is :failed { fee_on(history.fee, delivery.date.day_number()) } else { 0 },
        )
    }
}

spec fn less_fee(graded: Valuation, fee: Money) -> Valuation {
  Valuation { ..graded, amount: if fee < graded.amount { graded.amount - fee } else { 0 } }
}

// Whether a statement shows this supplier's level and totals, and they add up to what's due.
spec fn sums_up(statement: SupplierStatement, ledger: Ledger, name: Text) -> Bool {
  SupplierStatement { supplier, level, on_trust, deducted, paid, due } = statement
  supplier == name
    and ledger.accounts.get(name) is some(account)
    and level == account.standing.level()
    and on_trust == account.on_trust
    and deducted.units == deducted_from(ledger.notes, name)
    and paid.units == paid_to(ledger.tickets, name)
    and due.units == on_trust.units - deducted.units - paid.units
}

// The records that the ledger has to accept, which are also the only ones that it may.

spec fn can_deliver(ledger: Ledger, delivery: Delivery) -> Bool {
  not ledger.tickets.has(delivery.load)
    and ledger.history(delivery.supplier, delivery.grade) is some(history)
    and ledger.accounts[delivery.supplier].on_trust.units
        + cents_at(history.table_on(delivery.date.day_number()).on_trust().rate(), delivery.kg)
      <= Int.max_value()
}

spec fn can_test(ledger: Ledger, lab: LabResult) -> Bool {
  ledger.tickets.get(lab.load) is some(ticket)
    and ticket.first_test is none
    and lab.date >= ticket.delivery.date
}

spec fn can_retest(ledger: Ledger, lab: LabResult) -> Bool {
  ledger.tickets.get(lab.load) is some(ticket)
    and ticket.first_test is some(first)
    and lab.date >= first.date
    and ledger.history(ticket.delivery.supplier, ticket.delivery.grade) is some(history)
    and any load in history.loads { load.id == lab.load and load.status is :failed }
}

spec fn can_pay(ledger: Ledger, payment: Payment) -> Bool {
  ledger.tickets.get(payment.load) is some(ticket)
    and not ledger.payments.has((payment.load, payment.reference))
    and ticket.paid.units + payment.amount.units >= 0
    and ledger.accounts.get(ticket.delivery.supplier) is some(account)
    and account.paid.units + payment.amount.units <= Int.max_value()
}

spec fn can_price(ledger: Ledger, list: PriceList) -> Bool {
  ledger.accounts.get(list.supplier) is some(account)
    and (every earlier in ledger.lists { not is_same_list(earlier, list) })
    and list.by_grade() returns prices
    and account.tables_at(prices) returns tables
    and can_count(account, list.from.day_number(), tables, ledger.tickets)
}

// Whether 64 bits hold the total on trust, and what's due for each load after its rise or cut.
spec fn can_count(
  account: Account,
  from: Int,
  tables: Map<Text, GradeTable>,
  tickets: Map<Text, Ticket>,
) -> Bool {
  opaque
  fits(account.on_trust.units + total_rise(account.histories.entry_list(), from, tables))
    and every grade, history in account.histories {
      tables.get(grade) is some(table) and dues_fit(history, from, table, tickets)
    }
}

spec fn dues_fit(
  history: History,
  from: Int,
  table: GradeTable,
  tickets: Map<Text, Ticket>,
) -> Bool {
  opaque
  every load in history.loads {
    if would_have(history.schedule.periods, from, load.position.day) {
      tickets.get(load.id) is some(ticket)
        and fits(worth(load) + rise_at(load, table) - ticket.paid.units)
    }
  }
}

spec fn fits(cents: Int) -> Bool { Int.min_value() <= cents <= Int.max_value() }

// A claim can't make a call that edits, so these three return what a history's calls make of it.
data Step { history: History, repricings: List<Repricing> }

fn delivered(history: History, id: Str, position: Position, weight: Kilograms) -> Step {
  proved require every load in history.loads { load.id != id }

  var next = copy history

  // allow(slow-guard): only claims call this.
  repricings = next.deliver(id, position, weight)
  Step { history: next, repricings }
}

fn tested(history: History, at: Size, lab: LabResult) -> Step {
  var next = copy history
  repricings = next.record_test(at, lab.date.day_number(), lab.reading)
  Step { history: next, repricings }
}

fn retested(history: History, at: Size, lab: LabResult) -> Step {
  var next = copy history
  repricings = next.record_retest(at, lab.reading)
  Step { history: next, repricings }
}

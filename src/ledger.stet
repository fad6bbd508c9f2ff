// A Ledger takes agreements, price lists, deliveries, tests, retests and payments, and issues the
// notes that follow. A call that fails changes nothing.
//
// This file has what a caller uses: the records and statements, then the calls that enter a record,
// and last those that say where things stand.
part ledger_accounts, ledger_notes, ledger_prices, ledger_terms, ledger_lemmas

import time { Date, DayNumber }
import ./agreement { Agreement, Flaw, Name, is_sound, is_table_of }
import ./fees { fee_on }
import ./grades { GradeTable, Kilograms, Money, PricePerTonne, Reading, Valuation, cents_at }
import ./history {
  History, keeps_other_tests, only_a_failed_load_pays_the_fee, takes_list, worth_stays_in_bounds,
}
import ./loads {
  Load, Position, Repricing, Status, gain, have_distinct_ids, is_step_of, movement, reports,
  steps_add_up, trust, worth,
}
import ./prices { PriceList, at_prices, can_take_prices, is_at_prices, is_same_list }
import ./schedule { would_have }
import ./testing { Level, Standing }

// No two loads have the same name, even from different suppliers.
pub data Delivery { date: Date, load: Name, supplier: Name, grade: Name, kg: Kilograms }

// The result of a test or a retest.
pub data LabResult { date: Date, load: Name, reading: Reading }

// What the mill paid for one load. A negative amount is money that it got back, by a refund or a
// set-off. A transfer that covers several loads is a Payment for each, with the same reference.
pub data Payment { load: Name, reference: Name, amount: Money }

// A debit note adds to a load's deduction, and a reversal gives some or all of that back. A rise or
// a cut is what a price list does to its value on trust.
pub type NoteKind = debit | reversal | rise | cut

pub data Note {
  number: Int,  // counts from 1, across all suppliers
  kind: NoteKind,
  date: Date,
  supplier: Text,
  load: Text,
  // The load whose test or retest led to this note. After a price list, it's the one that the load
  // is now judged on, and a rise or a cut has none.
  tested_load: Text?,
  // Their amounts run on from one of a load's notes to the next. So after a rise or a cut, which
  // has the grade and weight as delivered, the amount is the new value on trust less the old
  // deduction.
  before: Valuation,
  after: Valuation,
  amount: Money,  // always above 0
  due: Money,     // what's left to pay for the load, which is negative if the supplier owes it back
}

// Where a load stands now. `judged_on` names the failed load whose reading it's paid by.
pub data LoadStatement {
  delivery: Delivery,
  status: Status,
  judged_on: Text?,
  on_trust: Money,
  value: Valuation,
  paid: Money,
  due: Money,
}

// Where a supplier stands now. `due` is negative if the supplier owes the mill.
pub data SupplierStatement {
  supplier: Text,
  level: Level,
  on_trust: Money,
  deducted: Money,  // debit notes less reversals
  paid: Money,
  due: Money,
}

// A grade's price for each tonne that's delivered from a day on. The agreement's own has no `from`.
pub data PriceStatement { supplier: Text, from: Date?, grade: Text, price: PricePerTonne }

pub table Refusal    | message: Str {
  repeated_agreement | "the supplier already has an agreement"
  unknown_supplier   | "the supplier has no agreement"
  unknown_grade      | "the supplier's agreement doesn't have that grade"
  repeated_load      | "the load has already been delivered"
  unknown_load       | "the load hasn't been delivered"
  already_tested     | "the load has already been tested, so another result has to be a retest"
  before_delivery    | "the test is dated before the load's delivery"
  nothing_to_appeal  | "the load has no failed test to appeal against"
  before_test        | "the retest is dated before the test"
  repeated_payment   | "the load already has a payment with that reference"
  more_than_was_paid | "more would be taken back than was paid for the load"
  total_too_large    | "the supplier's total would be too large to count"
  repeated_prices    | "the same price list has already been entered"
}

pub type Ledger {
  accounts: Map<Text, Account> = Map(),
  tickets: Map<Text, Ticket> = Map(),
  payments: Set<(Text, Text)> = Set(),  // each one's load and reference
  lists: Set<PriceList> = Set(),        // all that were accepted, even if they've been replaced
  pub readonly notes: List<Note> = [],
}
  // Each load in a history is that of one ticket, for that supplier and grade.
  claim every supplier, account in @accounts {
    every grade, history in account.histories {
      have_tickets(history.loads, supplier, grade, @tickets)
    }
  }

  // And each ticket has its load.
  claim every name, ticket in @tickets {
    ticket.delivery.load == name
      and ticket.position.day == ticket.delivery.date.day_number()
      and ticket.position.entry < @tickets.size
      and @history(ticket.delivery.supplier, ticket.delivery.grade) is some(history)
      and any load in history.loads { load.id == name }
  }

  // The debit notes and reversals add up to each load's deduction, and there are no notes for a
  // load that hasn't come.
  claim every _, account in @accounts {
    every _, history in account.histories { add_up(@notes, history.loads) }
  }
  claim every note in @notes { @tickets.has(note.load) }
  claim every name, ticket in @tickets { ticket.last_note == last_date(@notes, name) }

  // A note is never changed or withdrawn.
  claim every method { (old @notes).is_prefix_of(@notes) }

  // The mill never gets back more for a load than it paid.
  claim every _, ticket in @tickets { ticket.paid >= 0 }

  // A supplier's total of payments is that of its loads.
  claim every supplier, account in @accounts { account.paid.units == paid_to(@tickets, supplier) }

  // And its total deducted is its debit notes less its reversals.
  claim every supplier: Text {
    (@accounts.get(supplier)?.deducted.units else 0) == deducted_from(@notes, supplier)
  }

  // Only a payment uses up a reference, and nothing frees one.
  claim every method except [record_payment] { identical(@payments, old @payments) }

  // Only a price list adds to the lists, and none is forgotten.
  claim every list in @lists { list.prices.is_sorted() }
  claim every method except [record_prices] { identical(@lists, old @lists) }

  // No call changes a grade's own table, fee or time limit once they're agreed.
  claim every method { keeps_terms(old self, self) }

pub fn Ledger.new() -> Ledger { Ledger {} }

// Fails with a Refusal, or with the agreement's Flaw.
pub fn Ledger.add_agreement(edit self, agreement: Agreement) fails Refusal | Flaw {
  claim if fails { identical(self, old self) }
  claim succeeds == (not (old @accounts).has(agreement.supplier) and is_sound(agreement))

  // Each grade starts with no loads, on the agreed table, fee and time limit.
  claim if succeeds {
    every agreed in agreement.grades {
      @history(agreement.supplier, agreed.name) is some(history)
        and is_table_of(history.agreed_table, agreed, agreement)
        and history.fee.amount == agreement.failed_test_fee
        and history.fee.from == agreement.failed_test_fee_from?.day_number()
        and history.failures.reach_back_days == agreement.reach_back_days
        and history.loads.is_empty()
        and history.schedule.periods.is_empty()
    }
  }

  claim if succeeds {
    standing = @accounts[agreement.supplier].standing
    standing.plan == agreement.testing and standing.results.is_empty()
  }

  // Nothing else is added or changed.
  claim if succeeds {
    every name, _ in @accounts[agreement.supplier].histories {
      any agreed in agreement.grades { agreed.name == name }
    }
  }

  claim identical(self, Ledger { ..old self, accounts: @accounts })
  claim every other: Text {
    other == agreement.supplier or identical(@accounts.get(other), (old @accounts).get(other))
  }

  if @accounts.has(agreement.supplier) { fail Refusal.repeated_agreement }
  tables = agreement.checked_tables()
  @accounts[agreement.supplier] = Account {
    histories: Map.of(
      tables,
      each => (each.grade, History.new(each, agreement.fee(), agreement.reach_back_days)),
    ),
    standing: Standing.new(agreement.testing),
  }
}

// Returns no notes, unless the load is entered after a failure that reaches it.
pub fn Ledger.record_delivery(edit self, delivery: Delivery) -> List<Note> fails Refusal {
  claim if fails { identical(self, old self) }
  claim succeeds == can_deliver(old self, delivery)
  claim leaves_others_alone(old self, self, delivery)
  claim keeps_standings(old self, self)

  // The load goes to its own history, on its day and after the loads that were recorded before it.
  claim if succeeds {
    position = Position { day: delivery.date.day_number(), entry: (old @tickets).size }
    was = (old @accounts)[delivery.supplier].histories[delivery.grade]
    step = delivered(was, delivery.load, position, delivery.kg)
    @tickets.get(delivery.load) is some(now)
      and now == Ticket { delivery, position, last_note: now.last_note }
      and @history(delivery.supplier, delivery.grade) == step.history
      and @notes == old @notes + result
      and if step.history.loads[was.index_of(position)].finding is some(finding) {
        @tickets.get(finding.load)?.first_test is some(failed_test)
          and are_issued(@notes, (old @notes).size, step.repricings, @tickets, failed_test.date)
      } else {
        result.is_empty()
      }
  }

  if @tickets.has(delivery.load) { fail Refusal.repeated_load }
  edit account = @accounts.get(delivery.supplier) else fail Refusal.unknown_supplier
  edit history = account.histories.get(delivery.grade) else fail Refusal.unknown_grade
  on_trust = history.table_on(delivery.date.day_number()).on_trust().value(delivery.kg).amount
  account.on_trust = account.on_trust.checked_add(on_trust) else fail Refusal.total_too_large

  position = Position { day: delivery.date.day_number(), entry: @tickets.size }

  spec earlier = history.loads
  spec place = history.index_of(position)
  prove net(@notes, delivery.load) == 0

  // allow(slow-guard): checking that the position is free is one binary search.
  repricings = history.deliver(delivery.load, position, delivery.kg)
  @tickets[delivery.load] = Ticket { delivery, position }
  proof a_delivery_keeps_tickets(earlier, history.loads, place, delivery, old @tickets, @tickets)
  proof others_keep_tickets(old @tickets, @tickets, delivery)

  at = history.index_of(position)
  spec fresh = Load {
    id: delivery.load,
    position,
    weight: delivery.kg,
    table: history.table_on(position.day),
    fee_cents: u32(fee_on(history.fee, position.day).units),
  }

  finding = history.loads[at].finding else {
    proof new_notes_add_up(@notes, @notes, repricings, earlier, history.loads, at, fresh)
    return []
  }

  failed_test = @tickets[finding.load].first_test else panic("a finding comes from a test")
  notes =
    issue_notes(edit @notes, edit @tickets, edit account.deducted, repricings, failed_test.date)
  proof new_notes_add_up(old @notes, @notes, repricings, earlier, history.loads, at, fresh)
  proof other_notes_add_up(old self, @notes, repricings, delivery)
  notes
}

// Records a load's first test, and returns the notes that it leads to.
pub fn Ledger.record_test(edit self, lab: LabResult) -> List<Note> fails Refusal {
  claim if fails { identical(self, old self) }
  claim succeeds == can_test(old self, lab)
  claim if succeeds {
    @tickets.get(lab.load) is some(now)
      and now.first_test?.date == lab.date
      and now == Ticket {
        ..(old @tickets)[lab.load],
        first_test: now.first_test,
        last_note: now.last_note,
      }
  }

  // The result goes to the named load in its own history and nowhere else, and each repricing there
  // gets a note.
  claim if succeeds {
    Ticket { delivery, position, .. } = (old @tickets)[lab.load]
    was = (old @accounts)[delivery.supplier].histories[delivery.grade]
    at = was.index_of(position)
    step = tested(was, at, lab)
    was.loads[at].id == lab.load
      and @history(delivery.supplier, delivery.grade) == step.history
      and leaves_others_alone(old self, self, delivery)
      and @notes == old @notes + result
      and are_issued(@notes, (old @notes).size, step.repricings, @tickets, lab.date)
  }

  // It counts toward the supplier's testing level.
  claim if succeeds {
    Delivery { supplier, grade, .. } = (old @tickets)[lab.load].delivery
    was = (old @accounts)[supplier]
    now = @accounts[supplier].standing
    now.plan == was.standing.plan
      and now.results
        == was.standing.results + [was.histories[grade].agreed_table.passes(lab.reading)]
      and @tickets[lab.load].first_test?.result_index == was.standing.results.size
  }

  edit ticket = @tickets.get(lab.load) else fail Refusal.unknown_load
  if ticket.first_test is not none { fail Refusal.already_tested }
  if lab.date < ticket.delivery.date { fail Refusal.before_delivery }

  edit account = @accounts[ticket.delivery.supplier]
  edit history = account.histories[ticket.delivery.grade]
  at = history.index_of(ticket.position)
  prove at < history.loads.size and history.loads[at].id == lab.load
  spec earlier = history.loads
  repricings = history.record_test(at, lab.date.day_number(), lab.reading)
  result_index = account.standing.record(history.loads[at].status is :passed)
  ticket.first_test = FirstTest { date: lab.date, result_index }
  prove every supplier: Text {
    paid_to(@tickets, supplier) == paid_to(old @tickets, supplier)
  }

  spec own = (old @tickets)[lab.load].delivery
  proof others_keep_tickets(old @tickets, @tickets, own)
  proof a_test_keeps_tickets(earlier, history.loads, at, own, old @tickets, @tickets)
  notes = issue_notes(edit @notes, edit @tickets, edit account.deducted, repricings, lab.date)
  proof own_notes_add_up(old @notes, @notes, repricings, earlier, history.loads, lab.load)
  proof other_notes_add_up(old self, @notes, repricings, own)
  notes
}

// Records the retest in an appeal against a failed test, and returns the reversals that it wins.
pub fn Ledger.record_retest(edit self, lab: LabResult) -> List<Note> fails Refusal {
  claim if fails { identical(self, old self) }
  claim succeeds == can_retest(old self, lab)
  claim differ_only_in_last_note(old @tickets, @tickets)

  // The result goes to the named load in its own history and nowhere else, and each repricing there
  // gets a note.
  claim if succeeds {
    Ticket { delivery, position, .. } = (old @tickets)[lab.load]
    was = (old @accounts)[delivery.supplier].histories[delivery.grade]
    at = was.index_of(position)
    step = retested(was, at, lab)
    was.loads[at].id == lab.load
      and @history(delivery.supplier, delivery.grade) == step.history
      and leaves_others_alone(old self, self, delivery)
      and @notes == old @notes + result
      and are_issued(@notes, (old @notes).size, step.repricings, @tickets, lab.date)
  }

  // For the testing level, a retest that passes turns the first test into a pass.
  claim if succeeds {
    Ticket { delivery, first_test: first, .. } = (old @tickets)[lab.load]
    was = (old @accounts)[delivery.supplier]
    now = @accounts[delivery.supplier].standing
    if was.histories[delivery.grade].agreed_table.passes(lab.reading) {
      first is some(failed)
        and now.plan == was.standing.plan
        and now.results == was.standing.results.with_item_at(failed.result_index, true)
    } else {
      now == was.standing
    }
  }

  ticket = @tickets.get(lab.load) else fail Refusal.unknown_load
  first_test = ticket.first_test else fail Refusal.nothing_to_appeal
  edit account = @accounts[ticket.delivery.supplier]
  edit history = account.histories[ticket.delivery.grade]
  at = history.index_of(ticket.position)
  prove at < history.loads.size and history.loads[at].id == lab.load
  if history.loads[at].status is not :failed { fail Refusal.nothing_to_appeal }
  if lab.date < first_test.date { fail Refusal.before_test }

  spec own = ticket.delivery
  spec earlier = history.loads
  repricings = history.record_retest(at, lab.reading)
  proof a_test_keeps_tickets(earlier, history.loads, at, own, @tickets, @tickets)
  if history.loads[at].status is :overturned { account.standing.overturn(first_test.result_index) }
  notes = issue_notes(edit @notes, edit @tickets, edit account.deducted, repricings, lab.date)
  proof own_notes_add_up(old @notes, @notes, repricings, earlier, history.loads, lab.load)
  proof other_notes_add_up(old self, @notes, repricings, own)
  notes
}

// A payment for more than is due is accepted, since it may have left before a debit note came.
pub fn Ledger.record_payment(edit self, payment: Payment) fails Refusal {
  claim if fails { identical(self, old self) }
  claim succeeds == can_pay(old self, payment)

  // It counts toward its own load alone, and its reference is then used up.
  claim if succeeds {
    was = (old @tickets)[payment.load]
    @tickets.get(payment.load) is some(now)
      and now.paid.units == was.paid.units + payment.amount.units
      and now == Ticket { ..was, paid: now.paid }
      and leaves_others_alone(old self, self, was.delivery)
      and every load: Text, reference: Text {
        @payments.has((load, reference))
          == ((old @payments).has((load, reference))
            or (load == payment.load and reference == payment.reference))
      }
  }

  // A payment changes no load's worth.
  claim @notes == old @notes and keeps_standings(old self, self)
  claim every supplier: Text, grade: Text {
    identical(@history(supplier, grade), (old self).history(supplier, grade))
  }

  edit ticket = @tickets.get(payment.load) else fail Refusal.unknown_load
  key: (Text, Text) = (payment.load, payment.reference)
  if @payments.has(key) { fail Refusal.repeated_payment }
  if payment.amount < -ticket.paid { fail Refusal.more_than_was_paid }

  edit account = @accounts[ticket.delivery.supplier]
  account.paid = account.paid.checked_add(payment.amount) else fail Refusal.total_too_large
  ticket.paid += payment.amount
  @payments.add(key)
}

// Records a price list, and returns the notes for the loads that are already entered. Fails with a
// Refusal, or with the list's Flaw.
pub fn Ledger.record_prices(edit self, list: PriceList) -> List<Note> fails Refusal | Flaw {
  claim if fails { identical(self, old self) }
  claim succeeds == can_price(old self, list)

  // It's remembered, so that it can't be entered again.
  claim if succeeds {
    every other: PriceList {
      @lists.has(other) == ((old @lists).has(other) or other == list.in_order())
    }
  }

  // It changes no payment, no testing level and nothing of another supplier's.
  claim differ_only_in_last_note(old @tickets, @tickets) and keeps_standings(old self, self)
  claim every other: Text {
    other == list.supplier or identical(@accounts.get(other), (old @accounts).get(other))
  }

  // Each of the supplier's grades takes its agreed table at these prices, and each step that a load
  // makes gets a note.
  claim if succeeds {
    was = (old @accounts)[list.supplier]
    now = @accounts[list.supplier]
    first_day = list.from.day_number()
    list.by_grade() returns prices
      and was.tables_at(prices) returns new_tables
      and all_take(was.histories, now.histories, first_day, new_tables)
      and now.on_trust.units
        == was.on_trust.units + total_rise(was.histories.entry_list(), first_day, new_tables)
      and @notes == old @notes + result
      and any steps: List<Repricing> {
        are_steps(steps, was.histories, now.histories, old @tickets, list.supplier)
          and are_issued(@notes, (old @notes).size, steps, @tickets, list.date)
      }
  }

  edit account = @accounts.get(list.supplier) else fail Refusal.unknown_supplier
  key = list.in_order()
  if @lists.has(key) { fail Refusal.repeated_prices }
  tables = account.tables_at(list.by_grade())
  from = list.from.day_number()
  account.on_trust = account.on_trust_at(from, tables, @tickets) else fail Refusal.total_too_large
  @lists.add(key)

  spec earlier = account.histories
  repricings = reprice_all(
    edit account.histories,
    from,
    tables,
    proof_only(@tickets),
    proof_only(list.supplier),
  )
  notes = issue_notes(edit @notes, edit @tickets, edit account.deducted, repricings, list.date)
  proof a_list_keeps_the_books(
    old @notes,
    @notes,
    repricings,
    earlier,
    account.histories,
    from,
    tables,
    old @tickets,
    list.supplier,
  )
  notes
}

pub fn Ledger.testing_level(self, supplier: Str) -> Level? {
  claim result == @accounts.get(supplier)?.standing.level()

  (try @accounts.get(supplier)).standing.level()
}

pub fn Ledger.load(self, name: Str) -> LoadStatement? {
  claim (result is not none) == @tickets.has(name)
  claim if result is some(statement) { is_statement_of(statement, self, @tickets[name]) }

  @statement_of(try @tickets.get(name))
}

// Lists the loads in the order in which they were recorded.
pub fn Ledger.loads(self) -> List<LoadStatement> {
  claim result.size == @tickets.size
  claim every at, ticket in @tickets.values() { is_statement_of(result[at], self, ticket) }

  @tickets.map((_, ticket) => @statement_of(ticket))
}

pub fn Ledger.supplier(self, name: Str) -> SupplierStatement? {
  claim (result is not none) == @accounts.has(name)
  claim if result is some(statement) { sums_up(statement, self, name) }

  (try @accounts.get(name)).statement(name)
}

// Lists the suppliers in the order of their agreements.
pub fn Ledger.suppliers(self) -> List<SupplierStatement> {
  claim result.size == @accounts.size
  claim every at, name in @accounts.keys() { sums_up(result[at], self, name) }

  @accounts.map((name, account) => account.statement(name))
}

// Lists each supplier's prices: its agreement's own, and then those of the lists that stand, by
// `from`. Suppliers and grades are in the order of the agreements.
pub fn Ledger.prices(self) -> List<PriceStatement> {
  var all = List<PriceStatement>()
  for supplier, account in @accounts { all.append(account.prices(supplier)) }
  all
}

// The library's front door. A Ledger takes agreements, deliveries, tests, retests and payments, and
// issues the debit notes and reversals that follow. A call that fails changes nothing.
import time { Date }
import ./agreement { Agreement, Name }
import ./grades { Kilograms, Money, Reading, Valuation }
import ./history { History, Position, Repricing, Status }
import ./testing { Level, Standing }

// No two loads have the same name, even from different suppliers.
pub data Delivery { date: Date, load: Name, supplier: Name, grade: Name, kg: Kilograms }

// The result of a test or a retest.
pub data LabResult { date: Date, load: Name, reading: Reading }

// What the mill paid for one load. A negative amount is money that it got back, by a refund or a
// set-off. A transfer that covers several loads is a Payment for each, with the same reference.
pub data Payment { load: Name, reference: Name, amount: Money }

// A debit note lowers what a load is worth, and a reversal gives some or all of that back.
pub type NoteKind = debit | reversal

pub data Note {
  number: Int,  // counts from 1, across all suppliers
  kind: NoteKind,
  date: Date,
  supplier: Text,
  load: Text,
  tested_load: Text,  // the load whose test or retest led to this note
  before: Valuation,
  after: Valuation,
  amount: Money,  // always above 0
  due: Money,     // what's left to pay for the load, which is negative if the supplier owes it back
}

// Where a load stands now. `judged_on` names the failed load whose reading it's paid by.
pub data LoadStatement {
  delivery: Delivery,
  status: Status,
  judged_on: Text?,
  on_trust: Money,
  value: Valuation,
  paid: Money,
  due: Money,
}

// Where a supplier stands now. `due` is negative if the supplier owes the mill.
pub data SupplierStatement {
  supplier: Text,
  level: Level,
  on_trust: Money,
  deducted: Money,  // debit notes less reversals
  paid: Money,
  due: Money,
}

pub table Refusal    | message: Str {
  repeated_agreement | "the supplier already has an agreement"
  unknown_supplier   | "the supplier has no agreement"
  unknown_grade      | "the supplier's agreement doesn't have that grade"
  repeated_load      | "the load has already been delivered"
  unknown_load       | "the load hasn't been delivered"
  already_tested     | "the load has already been tested, so another result has to be a retest"
  before_delivery    | "the test is dated before the load's delivery"
  nothing_to_appeal  | "the load has no failed test to appeal against"
  before_test        | "the retest is dated before the test"
  repeated_payment   | "the load already has a payment with that reference"
  more_than_was_paid | "more would be taken back than was paid for the load"
  total_too_large    | "the supplier's total would be too large to count"
}

pub type Ledger {
  accounts: Map<Text, Account> = Map(),
  tickets: Map<Text, Ticket> = Map(),
  payments: Set<(Text, Text)> = Set(),  // each one's load and reference
  pub readonly notes: List<Note> = [],
}
  // Each load in a history has a ticket, so a new ticket's name is new to every history.
  claim every _, account in @accounts {
    every _, history in account.histories {
      every load in history.loads { @tickets.has(load.id) }
    }
  }

type Account {
  histories: Map<Text, History>,
  standing: Standing,
  on_trust: Money = 0,
  deducted: Money = 0,
  paid: Money = 0,
}

// Where to find a load, and what's known of it apart from its worth.
data Ticket {
  delivery: Delivery,
  position: Position,
  first_test: FirstTest? = none,
  last_note: Date? = none,
  paid: Money = 0,
}

// `number` is its number in the supplier's Standing.
data FirstTest { date: Date, number: Size }

pub fn Ledger.new() -> Ledger { Ledger {} }

// Fails with a Refusal, or with the agreement's Flaw.
pub fn Ledger.add_agreement(edit self, agreement: Agreement) {
  claim if fails { identical(self, old self) }

  if @accounts.has(agreement.supplier) { fail Refusal.repeated_agreement }
  tables = agreement.checked_tables()
  @accounts[agreement.supplier] = Account {
    histories: Map.of(tables, each => (each.grade, History.new(each, agreement.reach_back_days))),
    standing: Standing.new(agreement.testing),
  }
}

// Returns no notes, unless the load is entered after a failure that reaches it.
pub fn Ledger.record_delivery(edit self, delivery: Delivery) -> List<Note> {
  claim if fails { identical(self, old self) }

  if @tickets.has(delivery.load) { fail Refusal.repeated_load }
  edit account = @accounts.get(delivery.supplier) else fail Refusal.unknown_supplier
  edit history = account.histories.get(delivery.grade) else fail Refusal.unknown_grade
  worth = history.grade.on_trust().value(delivery.kg).amount
  account.on_trust = account.on_trust.checked_add(worth) else fail Refusal.total_too_large

  position = Position { day: delivery.date.day_number(), number: @tickets.size }

  // allow(slow-guard): checking that the position is free is one binary search.
  repricings = history.deliver(delivery.load, position, delivery.kg)
  @tickets[delivery.load] = Ticket { delivery, position }

  finding = history.loads[history.index_of(position)].finding else return []
  failed_test = @tickets[finding.load].first_test else panic("a finding comes from a test")
  @issue_notes(repricings, failed_test.date, finding.load)
}

// Records a load's first test, and returns the notes that it leads to.
pub fn Ledger.record_test(edit self, result: LabResult) -> List<Note> {
  claim if fails { identical(self, old self) }

  edit ticket = @tickets.get(result.load) else fail Refusal.unknown_load
  if ticket.first_test is not none { fail Refusal.already_tested }
  if result.date < ticket.delivery.date { fail Refusal.before_delivery }

  edit account = @accounts[ticket.delivery.supplier]
  edit history = account.histories[ticket.delivery.grade]
  at = history.index_of(ticket.position)
  repricings = history.record_test(at, result.date.day_number(), result.reading)
  number = account.standing.record(history.loads[at].status is :passed)
  ticket.first_test = FirstTest { date: result.date, number }
  @issue_notes(repricings, result.date, result.load)
}

// Records the retest in an appeal against a failed test, and returns the reversals that it wins.
pub fn Ledger.record_retest(edit self, result: LabResult) -> List<Note> {
  claim if fails { identical(self, old self) }

  ticket = @tickets.get(result.load) else fail Refusal.unknown_load
  first_test = ticket.first_test else fail Refusal.nothing_to_appeal
  edit account = @accounts[ticket.delivery.supplier]
  edit history = account.histories[ticket.delivery.grade]
  at = history.index_of(ticket.position)
  if history.loads[at].status is not :failed { fail Refusal.nothing_to_appeal }
  if result.date < first_test.date { fail Refusal.before_test }

  repricings = history.record_retest(at, result.reading)
  if history.loads[at].status is :overturned { account.standing.overturn(first_test.number) }
  @issue_notes(repricings, result.date, result.load)
}

// A payment for more than is due is accepted, since it may have left before a debit note came.
pub fn Ledger.record_payment(edit self, payment: Payment) {
  claim if fails { identical(self, old self) }

  edit ticket = @tickets.get(payment.load) else fail Refusal.unknown_load
  key: (Text, Text) = (payment.load, payment.reference)
  if @payments.has(key) { fail Refusal.repeated_payment }
  if payment.amount < -ticket.paid { fail Refusal.more_than_was_paid }

  edit account = @accounts[ticket.delivery.supplier]
  account.paid = account.paid.checked_add(payment.amount) else fail Refusal.total_too_large
  ticket.paid += payment.amount
  @payments.add(key)
}

pub fn Ledger.testing_level(self, supplier: Str) -> Level? {
  (try @accounts.get(supplier)).standing.level()
}

pub fn Ledger.load(self, name: Str) -> LoadStatement? { @statement_of(try @tickets.get(name)) }

// Lists the loads in the order in which they were recorded.
pub fn Ledger.loads(self) -> List<LoadStatement> {
  @tickets.map((_, ticket) => @statement_of(ticket))
}

pub fn Ledger.supplier(self, name: Str) -> SupplierStatement? {
  (try @accounts.get(name)).statement(name)
}

// Lists the suppliers in the order of their agreements.
pub fn Ledger.suppliers(self) -> List<SupplierStatement> {
  @accounts.map((name, account) => account.statement(name))
}

fn Ledger.statement_of(self, ticket: Ticket) -> LoadStatement {
  history = @accounts[ticket.delivery.supplier].histories[ticket.delivery.grade]
  load = history.loads[history.index_of(ticket.position)]
  value = load.value(history.grade)
  LoadStatement {
    delivery: ticket.delivery,
    status: load.status,
    judged_on: load.finding?.load,
    on_trust: history.grade.on_trust().value(load.weight).amount,
    value,
    paid: ticket.paid,
    due: value.amount - ticket.paid,
  }
}

fn Account.statement(self, supplier: Str) -> SupplierStatement {
  SupplierStatement {
    supplier,
    level: @standing.level(),
    on_trust: @on_trust,
    deducted: @deducted,
    paid: @paid,
    due: @on_trust - @deducted - @paid,
  }
}

fn Ledger.issue_notes(
  edit self,
  repricings: [Repricing],
  date: Date,
  tested_load: Str,
) -> List<Note> {
  first = @notes.size
  for repricing in repricings {
    Repricing { load, before, after } = repricing
    edit ticket = @tickets[load]
    @accounts[ticket.delivery.supplier].deducted += before.amount - after.amount

    // Results can be entered out of order, but a reversal mustn't be dated before its debit note.
    issued = if ticket.last_note is some(last) and last > date { last } else { date }
    ticket.last_note = issued
    @notes.push(Note {
      number: @notes.size + 1,
      kind: if after.amount < before.amount { :debit } else { :reversal },
      date: issued,
      supplier: ticket.delivery.supplier,
      load,
      tested_load,
      before,
      after,
      amount: (after.amount - before.amount).abs(),
      due: after.amount - ticket.paid,
    })
  }

  @notes[first..]
}

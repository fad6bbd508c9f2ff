// What the ledger keeps for each supplier and each load, and the statements that it makes of them.
part of ledger

type Account {
  histories: Map<Text, History>,
  standing: Standing,
  on_trust: Money = 0,
  deducted: Money = 0,
  paid: Money = 0,
}

// Where to find a load, and what's known of it apart from its worth.
data Ticket {
  delivery: Delivery,
  position: Position,
  first_test: FirstTest? = none,
  last_note: Date? = none,
  paid: Money = 0,
}

// `result_index` is its place among the results in the supplier's Standing.
data FirstTest { date: Date, result_index: Size }

fn Ledger.statement_of(self, ticket: Ticket) -> LoadStatement {
  proved require @tickets.get(ticket.delivery.load) == ticket

  claim is_statement_of(result, self, ticket)

  history = @accounts[ticket.delivery.supplier].histories[ticket.delivery.grade]
  at = history.index_of(ticket.position)
  prove at < history.loads.size and history.loads[at].id == ticket.delivery.load
  proof worth_stays_in_bounds(history, at)
  proof only_a_failed_load_pays_the_fee(history, at)
  load = history.loads[at]
  value = load.value()
  LoadStatement {
    delivery: ticket.delivery,
    status: load.status,
    judged_on: load.finding?.load,
    on_trust: load.on_trust().amount,
    value,
    paid: ticket.paid,
    due: value.amount - ticket.paid,
  }
}

fn Account.statement(self, supplier: Str) -> SupplierStatement {
  SupplierStatement {
    supplier,
    level: @standing.level(),
    on_trust: @on_trust,
    deducted: @deducted,
    paid: @paid,
    due: @on_trust - @deducted - @paid,
  }
}

fn Account.prices(self, supplier: Str) -> List<PriceStatement> {
  var rows = List<PriceStatement>()
  for grade, history in @histories {
    rows.push(PriceStatement { supplier, from: none, grade, price: history.agreed_table.price })
    for period in history.schedule.periods {
      from = Date.from_day_number(period.from)
      rows.push(PriceStatement { supplier, from, grade, price: period.table.price })
    }
  }

  // The sort is stable, so each list's grades keep their order.
  rows.sort_by(row => row.from?.day_number() else Int.min_value())
  rows
}

// Takes a price list through one supplier's account: its tables, its totals and its loads.
part of ledger

// Returns each agreed grade's table at these prices.
fn Account.tables_at(self, prices: Map<Text, PricePerTonne>) -> Map<Text, GradeTable> fails Flaw {
  claim succeeds
    == ((every grade, _ in prices { @histories.has(grade) })
      and every _, history in @histories { can_take_prices(history.agreed_table, prices) })
  claim if succeeds {
    (every grade: Text { result.has(grade) == @histories.has(grade) })
      and every grade, history in @histories {
        is_at_prices(result[grade], history.agreed_table, prices)
      }
  }

  for grade, _ in prices {
    if not @histories.has(grade) { fail :unagreed_grade(grade) }
  }

  var tables = Map<Text, GradeTable>()
  for grade, history in @histories { tables[grade] = at_prices(history.agreed_table, prices) }

  tables
}

// Returns what the total on trust would be with these tables from this day, or none if that or the
// `due` after a cut would be too large to count.
fn Account.on_trust_at(
  self,
  from: DayNumber,
  tables: Map<Text, GradeTable>,
  tickets: Map<Text, Ticket>,
) -> Money? {
  claim (result is not none) == can_count(self, from, tables, tickets)
  claim if result is some(sum) {
    sum.units == @on_trust.units + total_rise(@histories.entry_list(), from, tables)
  }

  // Only the end result has to fit, since one grade may rise while another falls.
  var total = i128(@on_trust.units)
  for grade, history in @histories {
    invariant total + total_rise(_rest.entry_list(), from, tables)
      == @on_trust.units + total_rise(@histories.entry_list(), from, tables)

    total += try rise_in(history, from, tables[grade], tickets)
  }

  Money.units(try Int.of(total))
}

// The same for one grade, as the cents by which its loads would rise.
fn rise_in(
  history: History,
  from: DayNumber,
  table: GradeTable,
  tickets: Map<Text, Ticket>,
) -> i128? {
  claim (result is not none) == dues_fit(history, from, table, tickets)
  claim if result is some(cents) { cents == rise_from(history, from, table) }

  terms = table.on_trust()
  (start, end) = history.priced_from(from)
  var total: i128 = 0
  for index in start..end {
    invariant total
      == history.loads[..index].sum(
        load => if would_have(history.schedule.periods, from, load.position.day) {
          rise_at(load, table)
        } else {
          0
        }
      )
    invariant every i in start..index {
      tickets.get(history.loads[i].id) is some(ticket)
        and fits(worth(history.loads[i]) + rise_at(history.loads[i], table) - ticket.paid.units)
    }

    load = history.loads[index]
    rise = terms.value(load.weight).amount - load.on_trust().amount
    _ = try (load.value().amount + rise).checked_sub(tickets[load.id].paid)
    total += rise.units
  }

  total
}

// Gives each of a supplier's histories its table, and returns the repricings, oldest load first.
fn reprice_all(
  edit histories: Map<Text, History>,
  from: DayNumber,
  tables: Map<Text, GradeTable>,
  tickets: ProofOnly<Map<Text, Ticket>>,
  supplier: ProofOnly<Text>,
) -> List<Repricing> {
  proved require every grade: Text { tables.has(grade) == histories.has(grade) }
  proved require every grade, history in histories {
    have_tickets(history.loads, supplier, grade, tickets)
  }

  claim all_take(old histories, histories, from, tables)
  claim are_steps(result, old histories, histories, tickets, supplier)

  var repricings = List<Repricing>()
  for grade, table in tables {
    invariant every name: Text { histories.has(name) == tables.has(name) }
    invariant every name, was in old histories {
      if _rest.has(name) {
        histories[name] == was
      } else {
        takes_list(was, histories[name], from, tables[name])
          and have_tickets(histories[name].loads, supplier, name, tickets)
          and steps_add_up(repricings, was.loads, histories[name].loads)
      }
    }

    invariant every repricing in repricings {
      tickets.get(repricing.load) is some(ticket)
        and ticket.delivery.supplier == supplier
        and tables.has(ticket.delivery.grade)
        and not _rest.has(ticket.delivery.grade)
        and is_step_of(
          repricing,
          (old histories)[ticket.delivery.grade].loads,
          histories[ticket.delivery.grade].loads,
        )
    }

    spec earlier = histories[grade]
    steps = histories[grade].record_prices(from, table)
    proof a_list_keeps_tickets(earlier, histories[grade], from, table, supplier, grade, tickets)
    proof steps_join(
      repricings,
      steps,
      earlier.loads,
      histories[grade].loads,
      supplier,
      grade,
      tickets,
    )
    repricings.append(steps)
  }

  spec unsorted = repricings

  // The sort is stable, so a load's two steps keep their order.
  repricings.sort_by(each => (each.position.day, each.position.entry))
  proof order_keeps_steps(unsorted, repricings)
  repricings
}

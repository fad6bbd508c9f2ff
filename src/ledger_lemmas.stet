// Lemmas for the ledger's proofs. Nothing here runs.
part of ledger

// A change to one ticket is nothing to the histories of other suppliers and grades.
proof fn others_keep_tickets(
  before: Map<Text, Ticket>,
  after: Map<Text, Ticket>,
  delivery: Delivery,
) {
  require every name: Text { name == delivery.load or after.get(name) == before.get(name) }
  require if before.get(delivery.load) is some(ticket) { ticket.delivery == delivery }

  claim every loads: List<Load>, supplier: Text, grade: Text {
    if (supplier != delivery.supplier or grade != delivery.grade)
        and have_tickets(loads, supplier, grade, before) {
      have_tickets(loads, supplier, grade, after)
    }
  }
}

proof fn a_delivery_keeps_tickets(
  earlier: [Load],
  loads: [Load],
  at: Int,
  delivery: Delivery,
  before: Map<Text, Ticket>,
  after: Map<Text, Ticket>,
) {
  require 0 <= at < loads.size and loads[..at] + loads[at + 1..] == earlier
  require loads[at].id == delivery.load and loads[at].weight == delivery.kg
  require loads[at].status is :untested and not before.has(delivery.load)
  require have_tickets(earlier, delivery.supplier, delivery.grade, before)
  require every name: Text { name == delivery.load or after.get(name) == before.get(name) }
  require after.get(delivery.load) == Ticket { delivery, position: loads[at].position }

  claim have_tickets(loads, delivery.supplier, delivery.grade, after)
}

proof fn a_test_keeps_tickets(
  earlier: [Load],
  loads: [Load],
  at: Int,
  delivery: Delivery,
  before: Map<Text, Ticket>,
  after: Map<Text, Ticket>,
) {
  require 0 <= at < earlier.size and earlier[at].id == delivery.load and have_distinct_ids(earlier)
  require keeps_other_tests(earlier, loads, at) and loads[at].status is not :untested
  require have_tickets(earlier, delivery.supplier, delivery.grade, before)
  require every name: Text { name == delivery.load or after.get(name) == before.get(name) }
  require before.get(delivery.load) is some(was)
    and after.get(delivery.load) is some(now)
    and now.delivery == was.delivery
    and now.position == was.position
    and now.first_test is not none

  claim have_tickets(loads, delivery.supplier, delivery.grade, after)
}

spec fn are_added(before: [Note], after: [Note], repricings: [Repricing]) -> Bool {
  every load: Text {
    net(after, load) == net(before, load) + gain(repricings, load)
  }
}

proof fn own_notes_add_up(
  before: [Note],
  after: [Note],
  repricings: [Repricing],
  earlier: [Load],
  loads: [Load],
  tested: Text,
) {
  require add_up(before, earlier) and are_added(before, after, repricings)
  require reports(repricings, earlier, loads, tested)
  require every i in 0..earlier.size {
    loads[i].id == earlier[i].id
      and loads[i].weight == earlier[i].weight
      and loads[i].table == earlier[i].table
  }

  claim add_up(after, loads)
  claim every repricing in repricings {
    any load in earlier { load.id == repricing.load }
  }
}

proof fn new_notes_add_up(
  before: [Note],
  after: [Note],
  repricings: [Repricing],
  earlier: [Load],
  loads: [Load],
  at: Int,
  fresh: Load,
) {
  require add_up(before, earlier) and are_added(before, after, repricings)
  require 0 <= at < loads.size and loads[..at] + loads[at + 1..] == earlier
  require loads[at] == Load { ..fresh, finding: loads[at].finding } and fresh.finding is none
  require net(before, fresh.id) == 0 and every load in earlier { load.id != fresh.id }
  require reports(repricings, [fresh], [loads[at]], loads[at].finding?.load)

  claim add_up(after, loads)
  claim every repricing in repricings { repricing.load == fresh.id }
}

// The notes for one history's loads are nothing to those of other suppliers and grades.
proof fn other_notes_add_up(
  before: Ledger,
  after: [Note],
  repricings: [Repricing],
  delivery: Delivery,
) {
  require are_added(before.notes, after, repricings)
  require every repricing in repricings {
    if before.tickets.get(repricing.load) is some(ticket) {
      ticket.delivery.supplier == delivery.supplier and ticket.delivery.grade == delivery.grade
    }
  }

  claim every supplier, account in before.accounts {
    every grade, history in account.histories {
      if supplier != delivery.supplier or grade != delivery.grade { add_up(after, history.loads) }
    }
  }

  prove every id: Text {
    if before.tickets.get(id) is some(ticket)
        and (ticket.delivery.supplier != delivery.supplier
          or ticket.delivery.grade != delivery.grade) {
      net(after, id) == net(before.notes, id)
    }
  } by {
    no_steps_no_change(repricings, id)
  }
}

proof fn a_list_keeps_tickets(
  was: History,
  now: History,
  from: DayNumber,
  table: GradeTable,
  supplier: Text,
  grade: Text,
  tickets: Map<Text, Ticket>,
) {
  require takes_list(was, now, from, table) and have_tickets(was.loads, supplier, grade, tickets)

  claim have_tickets(now.loads, supplier, grade, tickets)
  claim now.agreed_table == was.agreed_table
    and now.fee == was.fee
    and now.failures.reach_back_days == was.failures.reach_back_days
  claim now.loads.size == was.loads.size
    and every i, load in was.loads { now.loads[i].id == load.id }
}

proof fn no_steps_no_change(repricings: [Repricing], id: Text) {
  require every repricing in repricings { repricing.load != id }

  claim gain(repricings, id) == 0 and movement(repricings, id) == 0
}

// One grade's steps are nothing to the loads of other grades, and theirs are nothing to its loads.
proof fn steps_join(
  others: [Repricing],
  own: [Repricing],
  before: [Load],
  after: [Load],
  supplier: Text,
  grade: Text,
  tickets: Map<Text, Ticket>,
) {
  require have_tickets(after, supplier, grade, tickets) and steps_add_up(own, before, after)
  require every repricing in own { is_step_of(repricing, before, after) }
  require every repricing in others { tickets.get(repricing.load)?.delivery.grade != grade }

  claim every repricing in own {
    tickets.get(repricing.load) is some(ticket)
      and ticket.delivery.supplier == supplier
      and ticket.delivery.grade == grade
  }

  claim steps_add_up(others + own, before, after)
  claim every was: List<Load>, now: List<Load>, name: Text {
    if name != grade
        and have_tickets(now, supplier, name, tickets)
        and steps_add_up(others, was, now) {
      steps_add_up(others + own, was, now)
    }
  }

  prove every id: Text {
    if tickets.get(id)?.delivery.grade == grade {
      gain(others, id) == 0 and movement(others, id) == 0
    }
  }
}

proof fn order_keeps_steps(unsorted: [Repricing], sorted: [Repricing]) {
  require is_permutation(sorted, unsorted)

  claim every repricing in sorted { unsorted.has(repricing) }
  claim every was: List<Load>, now: List<Load> {
    if steps_add_up(unsorted, was, now) { steps_add_up(sorted, was, now) }
  }
}

proof fn steps_keep_notes(
  before: [Note],
  after: [Note],
  repricings: [Repricing],
  was: [Load],
  now: [Load],
) {
  require are_added(before, after, repricings) and steps_add_up(repricings, was, now)
  require add_up(before, was) and every i in 0..was.size { now[i].id == was[i].id }

  claim add_up(after, now)
}

// After a list's notes, its supplier's loads still have their tickets, and everyone's notes add up.
proof fn a_list_keeps_the_books(
  before: [Note],
  after: [Note],
  repricings: [Repricing],
  earlier: Map<Text, History>,
  histories: Map<Text, History>,
  from: DayNumber,
  tables: Map<Text, GradeTable>,
  tickets: Map<Text, Ticket>,
  supplier: Text,
) {
  require are_added(before, after, repricings) and all_take(earlier, histories, from, tables)
  require are_steps(repricings, earlier, histories, tickets, supplier)
  require every grade, was in earlier {
    have_tickets(was.loads, supplier, grade, tickets) and add_up(before, was.loads)
  }

  claim are_all_for(repricings, tickets, supplier)
  claim every grade, now in histories {
    was = earlier[grade]
    have_tickets(now.loads, supplier, grade, tickets)
      and add_up(after, now.loads)
      and now.agreed_table == was.agreed_table
      and now.fee == was.fee
      and now.failures.reach_back_days == was.failures.reach_back_days
      and now.loads.size == was.loads.size
      and every i, load in was.loads { now.loads[i].id == load.id }
  } by {
    a_list_keeps_tickets(earlier[grade], now, from, tables[grade], supplier, grade, tickets)
    steps_keep_notes(before, after, repricings, earlier[grade].loads, now.loads)
  }

  claim every loads: List<Load>, other: Text, grade: Text {
    if other != supplier and have_tickets(loads, other, grade, tickets) and add_up(before, loads) {
      add_up(after, loads)
    }
  }
}

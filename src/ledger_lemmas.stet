// Lemmas for the ledger's proofs. Nothing here runs.
part of ledger

// A change to one ticket is nothing to the histories of other suppliers and grades.
proof fn others_keep_tickets(
  before: Map<Text, Ticket>,
  after: Map<Text, Ticket>,
  delivery: Delivery,
) {
  require every name: Text { name == delivery.load or after.get(name) == before.get(name) }
  require if before.get(delivery.load) is some(ticket) { ticket.delivery == delivery }

  claim every loads: List<Load>, supplier: Text, grade: Text {
    if (supplier != delivery.supplier or grade != delivery.grade)
        and have_tickets(loads, supplier, grade, before) {
      have_tickets(loads, supplier, grade, after)
    }
  }
}

proof fn a_test_keeps_tickets(
  earlier: [Load],
  loads: [Load],
  at: Int,
  delivery: Delivery,
  before: Map<Text, Ticket>,
  after: Map<Text, Ticket>,
) {
  require 0 <= at < earlier.size and earlier[at].id == delivery.load and have_distinct_ids(earlier)
  require keeps_other_tests(earlier, loads, at) and loads[at].status is not :untested
  require have_tickets(earlier, delivery.supplier, delivery.grade, before)
  require every name: Text { name == delivery.load or after.get(name) == before.get(name) }
  require before.get(delivery.load) is some(was)
    and after.get(delivery.load) is some(now)
    and now.delivery == was.delivery
    and now.position == was.position
    and now.first_test is not none

  claim have_tickets(loads, delivery.supplier, delivery.grade, after)
}

spec fn are_added(before: [Note], after: [Note], repricings: [Repricing]) -> Bool {
  every load: Text {
    net(after, load) == net(before, load) + gain(repricings, load)
  }
}

proof fn own_notes_add_up(
  before: [Note],
  after: [Note],
  repricings: [Repricing],
  earlier: [Load],
  loads: [Load],
  tested: Text,
) {
  require add_up(before, earlier) and are_added(before, after, repricings)
  require reports(repricings, earlier, loads, tested)
  require every i in 0..earlier.size {
    loads[i].id == earlier[i].id
      and loads[i].weight == earlier[i].weight
      and loads[i].grade == earlier[i].grade
  }

  claim add_up(after, loads)
  claim every repricing in repricings {
    any load in earlier { load.id == repricing.load }
  }
}

proof fn new_notes_add_up(
  before: [Note],
  after: [Note],
  repricings: [Repricing],
  earlier: [Load],
  loads: [Load],
  at: Int,
  fresh: Load,
) {
  require add_up(before, earlier) and are_added(before, after, repricings)
  require 0 <= at < loads.size and loads[..at] + loads[at + 1..] == earlier
  require loads[at] == Load { ..fresh, finding: loads[at].finding } and fresh.finding is none
  require net(before, fresh.id) == 0 and every load in earlier { load.id != fresh.id }
  require reports(repricings, [fresh], [loads[at]], loads[at].finding?.load)

  claim add_up(after, loads)
  claim every repricing in repricings { repricing.load == fresh.id }
}

// The notes for one history's loads are nothing to those of other suppliers and grades.
proof fn other_notes_add_up(
  before: [Note],
  after: [Note],
  repricings: [Repricing],
  own: [Load],
  delivery: Delivery,
  tickets: Map<Text, Ticket>,
) {
  require are_added(before, after, repricings)
  require have_tickets(own, delivery.supplier, delivery.grade, tickets)
  require every repricing in repricings {
    any load in own { load.id == repricing.load }
  }

  claim every loads: List<Load>, supplier: Text, grade: Text {
    if (supplier != delivery.supplier or grade != delivery.grade)
        and have_tickets(loads, supplier, grade, tickets)
        and add_up(before, loads) {
      add_up(after, loads)
    }
  }
}

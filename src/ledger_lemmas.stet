// Lemmas for the ledger's proofs. Nothing here runs.
part of ledger

// A change to one ticket is nothing to the histories of other suppliers and grades.
proof fn others_keep_tickets(
  before: Map<Text, Ticket>,
  after: Map<Text, Ticket>,
  delivery: Delivery,
) {
  require every name: Text { name == delivery.load or after.get(name) == before.get(name) }
  require if before.get(delivery.load) is some(ticket) { ticket.delivery == delivery }

  claim every loads: List<Load>, supplier: Text, grade: Text {
    if (supplier != delivery.supplier or grade != delivery.grade)
        and have_tickets(loads, supplier, grade, before) {
      have_tickets(loads, supplier, grade, after)
    }
  }
}

proof fn a_test_keeps_tickets(
  earlier: [Load],
  loads: [Load],
  at: Int,
  delivery: Delivery,
  before: Map<Text, Ticket>,
  after: Map<Text, Ticket>,
) {
  require 0 <= at < earlier.size and earlier[at].id == delivery.load and have_distinct_ids(earlier)
  require keeps_other_tests(earlier, loads, at) and loads[at].status is not :untested
  require have_tickets(earlier, delivery.supplier, delivery.grade, before)
  require every name: Text { name == delivery.load or after.get(name) == before.get(name) }
  require before.get(delivery.load) is some(was)
    and after.get(delivery.load) is some(now)
    and now.delivery == was.delivery
    and now.position == was.position
    and now.first_test is not none

  claim have_tickets(loads, delivery.supplier, delivery.grade, after)
}

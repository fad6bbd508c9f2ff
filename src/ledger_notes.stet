// Turns the repricings that a record led to into numbered and dated notes.
part of ledger

// The repriced loads are all one supplier's, and `deducted` is that supplier's total. This takes
// the fields and not the Ledger, whose claims don't hold until the notes are issued.
fn issue_notes(
  edit notes: List<Note>,
  edit tickets: Map<Text, Ticket>,
  edit deducted: Money,
  repricings: [Repricing],
  date: Date,
) -> List<Note> {
  proved require every name, ticket in tickets { ticket.last_note == last_date(notes, name) }

  claim notes == old notes + result
  claim are_issued(notes, (old notes).size, repricings, tickets, date)
  claim every name, ticket in tickets { ticket.last_note == last_date(notes, name) }
  claim every note in result { tickets.has(note.load) }
  claim every load: Text {
    net(notes, load) == net(old notes, load) + gain(repricings, load)
  }

  claim every supplier: Text {
    if are_all_for(repricings, old tickets, supplier) {
      deducts_only_from(old notes, notes, supplier, deducted.units - (old deducted).units)
    }
  }

  claim differ_only_in_last_note(old tickets, tickets)
  claim every supplier: Text { paid_to(tickets, supplier) == paid_to(old tickets, supplier) }
  claim every loads: List<Load>, supplier: Text, grade: Text {
    if have_tickets(loads, supplier, grade, old tickets) {
      have_tickets(loads, supplier, grade, tickets)
    }
  }

  // A list's debit notes may take the total past 64 bits before its reversals bring it back.
  var total = i128(deducted.units)
  first = notes.size
  for done, repricing in repricings {
    invariant notes.size == first + done and notes[..first] == old notes
    invariant every k in first..notes.size { tickets.has(notes[k].load) }
    invariant every name: Text {
      net(notes, name) == net(old notes, name) + gain(repricings[..done], name)
    }

    invariant every supplier: Text {
      if are_all_for(repricings, old tickets, supplier) {
        deducts_only_from(old notes, notes, supplier, total - (old deducted).units)
      }
    }

    invariant are_issued(notes, first, repricings[..done], old tickets, date)
    invariant every name, each in tickets { each.last_note == last_date(notes, name) }
    invariant differ_only_in_last_note(old tickets, tickets)
    invariant every supplier: Text { paid_to(tickets, supplier) == paid_to(old tickets, supplier) }

    Repricing { load, cause, before, after, .. } = repricing
    edit ticket = tickets[load]
    if cause is :deduction(_) { total += (before.amount - after.amount).units }

    // Records can be entered out of order, but a reversal mustn't be dated before its debit note,
    // or any note before its load came.
    earliest = max(date, ticket.delivery.date)
    issued = if ticket.last_note is some(last) and last > earliest { last } else { earliest }
    ticket.last_note = issued
    notes.push(Note {
      number: notes.size + 1,
      kind: note_kind(repricing),
      date: issued,
      supplier: ticket.delivery.supplier,
      load,
      tested_load: if cause is :deduction(tested_load) { tested_load } else { none },
      before,
      after,
      amount: (after.amount - before.amount).abs(),
      due: after.amount - ticket.paid,
    })
  }

  deducted = Money.units(Int(total))
  notes[first..]
}

fn note_kind(repricing: Repricing) -> NoteKind {
  is_down = repricing.after.amount < repricing.before.amount
  match repricing.cause {
    :price_move => if is_down { :cut } else { :rise }
    :deduction(_) => if is_down { :debit } else { :reversal }
  }
}

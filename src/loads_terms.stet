// The terms that the claims on loads and repricings use. They share no code with the functions that
// they judge.
part of loads

pub spec fn precedes(a: Position, b: Position) -> Bool {
  if a.day == b.day { a.entry < b.entry } else { a.day < b.day }
}

pub spec fn is_in_order(loads: [Load]) -> Bool {
  every j in 0..loads.size {
    every i in 0..j { precedes(loads[i].position, loads[j].position) }
  }
}

pub spec fn have_distinct_ids(loads: [Load]) -> Bool {
  every j in 0..loads.size {
    every i in 0..j { loads[i].id != loads[j].id }
  }
}

// Whether one finding pays less than another, or pays the same and was recorded earlier.
pub spec fn outweighs(a: Finding, b: Finding) -> Bool {
  if a.terms.rate() == b.terms.rate() {
    a.precedence < b.precedence
  } else {
    a.terms.rate() < b.terms.rate()
  }
}

pub spec fn rate_of(load: Load) -> Int {
  if load.finding is some(finding) { finding.terms.rate() } else { load.table.on_trust().rate() }
}

// What a failure's finding leaves a load, in cents. If the failure is its own, the fee comes off
// the rounded amount, down to nothing.
pub spec fn left_by(finding: Finding, load: Load) -> Int {
  graded = cents_at(finding.terms.rate(), load.weight)
  if finding.position == load.position { max(graded - load.fee_cents, 0) } else { graded }
}

// What a load is worth, in cents.
pub spec fn worth(load: Load) -> Int {
  if load.finding is some(finding) { left_by(finding, load) } else { trust(load) }
}

// What a load is worth on trust at its own prices, in cents.
pub spec fn trust(load: Load) -> Int { cents_at(load.table.on_trust().rate(), load.weight) }

spec fn deduction(load: Load) -> Int { trust(load) - worth(load) }

spec fn valuation(load: Load) -> Valuation {
  graded = (load.finding?.terms else load.table.on_trust()).value(load.weight)
  if load.finding?.position != load.position { return graded }
  Valuation { ..graded, amount: max(graded.amount - Money.units(load.fee_cents), 0) }
}

spec fn change(repricing: Repricing) -> Int {
  repricing.after.amount.units - repricing.before.amount.units
}

// By how many cents these repricings lower the deduction of the load with this id, all told.
pub spec fn gain(repricings: [Repricing], id: Text) -> Int {
  repricings.sum(each => if each.load == id and each.cause is :deduction(_) {
    change(each)
  } else {
    0
  })
}

// And by how many they raise its value on trust.
pub spec fn movement(repricings: [Repricing], id: Text) -> Int {
  repricings.sum(each => if each.load == id and each.cause is :price_move {
    change(each)
  } else {
    0
  })
}

// Whether a repricing gives this load's values before and after, and its amount has changed.
pub spec fn describes(repricing: Repricing, was: Load, now: Load) -> Bool {
  repricing.load == now.id
    and repricing.before == valuation(was)
    and repricing.after == valuation(now)
    and repricing.before.amount != repricing.after.amount
}

// Every repricing is a true one that's put down to this load's result, and they add up to each
// load's change. So there's just one for each load whose amount has changed, and none for any
// other.
pub spec fn reports(repricings: [Repricing], before: [Load], after: [Load], tested: Text?) -> Bool {
  opaque
  after.size == before.size
    and (every repricing in repricings {
      repricing.cause is :deduction(tested_load)
        and tested_load == tested
        and any i in 0..after.size { describes(repricing, before[i], after[i]) }
    })
    and every i in 0..after.size {
      gain(repricings, after[i].id) == worth(after[i]) - worth(before[i])
    }
}

// Whether a repricing is one of a load's two steps to new prices. The first changes its value on
// trust and keeps its deduction, and the second changes its deduction.
pub spec fn describes_step(repricing: Repricing, was: Load, now: Load) -> Bool {
  opaque
  Repricing { load, cause, before, after, .. } = repricing
  between = trust(now) - deduction(was)
  load == now.id
    and before.amount != after.amount
    and if cause is :price_move {
      before.amount.units == worth(was)
        and after.amount.units == between
        and before.grade == now.table.grade
        and before.payable_kg.units == now.weight * 10_000
        and after == Valuation { ..before, amount: after.amount }
    } else {
      cause is :deduction(tested_load)
        and tested_load == now.finding?.load
        and before.amount.units == between
        and before == Valuation { ..valuation(was), amount: before.amount }
        and after == valuation(now)
    }
}

pub spec fn is_step_of(repricing: Repricing, before: [Load], after: [Load]) -> Bool {
  opaque
  after.size == before.size
    and any i in 0..after.size { describes_step(repricing, before[i], after[i]) }
}

pub spec fn steps_add_up(repricings: [Repricing], before: [Load], after: [Load]) -> Bool {
  opaque
  after.size == before.size and every i in 0..after.size {
    movement(repricings, after[i].id) == trust(after[i]) - trust(before[i])
      and gain(repricings, after[i].id) == deduction(before[i]) - deduction(after[i])
  }
}

// Whether the repricings that were added move this load from `was` to `now`, and no other load.
spec fn are_moved(before: [Repricing], after: [Repricing], was: Load, now: Load) -> Bool {
  every id: Text {
    movement(after, id) - movement(before, id)
        == (if id == now.id { trust(now) - trust(was) } else { 0 })
      and gain(after, id) - gain(before, id)
        == (if id == now.id { deduction(was) - deduction(now) } else { 0 })
  }
}

// One load: its place among the others, what it's worth, and how a change in that is reported.
part loads_terms

import time { DayNumber }
import ./grades { GradeTable, Kilograms, Money, Reading, Terms, Valuation, cents_at }

// Orders loads by the day of delivery, and within a day by `entry`, which counts the tickets that
// were entered before this one.
pub data Position { day: DayNumber, entry: Size }

pub fn Position.is_before(self, other: Position) -> Bool {
  @day < other.day or (@day == other.day and @entry < other.entry)
}

// What became of a load's own test.
pub type Status = untested | passed | failed | overturned

// The terms that a failed test sets for a load, with the failure's own load and precedence.
pub data Finding { load: Text, position: Position, precedence: Size, terms: Terms }

// The harsher finding is the one that pays less, or in a tie, the one that was recorded first.
pub fn Finding.is_harsher_than(self, other: Finding?) -> Bool {
  current = other else return true
  (@terms.rate(), @precedence) < (current.terms.rate(), current.precedence)
}

// A load with no finding is paid in full.
pub data Load {
  id: Text,
  position: Position,
  weight: Kilograms,
  table: Frozen<GradeTable>,  // at this load's prices
  // What it pays while its own test stands failed. As a u32 it fits beside the status, so that a
  // late ticket has no more to move.
  fee_cents: u32,
  status: Status = :untested,
  finding: Finding? = none,
}

pub fn Load.on_trust(self) -> Valuation { @table.on_trust().value(@weight) }

pub fn Load.value(self) -> Valuation {
  claim result == valuation(self)
  claim result.amount.units == worth(self)

  finding = @finding else return @on_trust()
  var value = finding.terms.value(@weight)

  // Only the load that failed pays the fee, and no load is ever worth less than nothing. This goes
  // by the finding and not the status, so that `set_finding` sees the fee come and go.
  if @rests_on(@position) { value.amount -= min(Money.units(@fee_cents), value.amount) }
  value
}

pub fn Load.rests_on(self, failed: Position) -> Bool {
  @finding is some(finding) and finding.position == failed
}

pub fn Load.gains_by(self, reading: Reading) -> Bool {
  @finding is some(finding) and @table.terms_for(reading).rate() > finding.terms.rate()
}

// A price move is a rise or a cut in a load's value on trust. A change in its deduction is put down
// to the result of `tested_load`.
pub type Cause = price_move | deduction(tested_load: Text)

// A change in what a load is worth.
pub data Repricing {
  load: Text,
  position: Position,
  cause: Cause,
  before: Valuation,
  after: Valuation,
}

// Every change that a result makes to a finding comes through here, so that none goes unreported.
pub fn Load.set_finding(
  edit self,
  take finding: Finding?,
  tested_load: Str,
  edit repricings: List<Repricing>,
) {
  before = @value()
  @finding = finding
  after = @value()
  if after.amount != before.amount {
    cause = Cause.deduction(tested_load)
    repricings.push(Repricing { load: @id, position: @position, cause, before, after })
  }
}

// Moves a load to other prices in two steps, which keep the change in its value on trust apart from
// the change in its deduction.
pub fn Load.reprice(edit self, take now: Load, edit repricings: List<Repricing>) {
  proved require now.id == @id and now.weight == @weight

  claim self == old now and are_moved(old repricings, repricings, old self, self)
  claim every repricing in repricings {
    (old repricings).has(repricing) or describes_step(repricing, old self, self)
  }

  before = @value()
  after = now.value()
  as_delivered = now.on_trust()
  between = before.amount + as_delivered.amount - @on_trust().amount
  if between != before.amount {
    repricings.push(Repricing {
      load: @id,
      position: @position,
      cause: :price_move,
      before: Valuation { ..as_delivered, amount: before.amount },
      after: Valuation { ..as_delivered, amount: between },
    })
  }

  if after.amount != between {
    tested_load = now.finding?.load else panic("no list changes whether a failure reaches a load")
    repricings.push(Repricing {
      load: @id,
      position: @position,
      cause: :deduction(tested_load),
      before: Valuation { ..before, amount: between },
      after,
    })
  }

  self = now
}

// A supplier's agreement as the mill writes it down, and the checks that it makes sense.
import json { Json }
import time { Date }
import ./fees { AgreedFee, Fee }
import ./grades { Band, GradeTable, Measure, Percent, PricePerTonne, Reading }
import ./testing

// A supplier's, a grade's or a load's name, or a payment's reference. Names are compared exactly.
pub type Name = Text
  where not it.is_blank(), "can't be blank",
    not is_padded(it), "can't begin or end with white space"

// Whether the first or the last character is blank. `trim` knows only some of those characters.
fn is_padded(name: Str) -> Bool {
  (_, first_size) = name.bytes.decode_char(0) else return false
  last_start = name.bytes.find_last_where(byte => byte is not 0x80..=0xbf) else return false
  name[..first_size].is_blank() or name[last_start..].is_blank()
}

pub data Agreement {
  supplier: Name,
  // How many days before its own date a failed test may reach.
  reach_back_days: Size,
  // What's taken off a load while its own test stands failed.
  failed_test_fee: Fee = 0,
  // A load that was delivered before this day never pays the fee. With none, any load may.
  failed_test_fee_from: Date? = none,
  grades: List<Grade>,
  testing: testing.Plan,
}

// A null start is refused, since taking it as none would charge all past failures.
Agreement is Json { null_is_none = false }

pub data Grade {
  name: Name,
  price_per_tonne: PricePerTonne,
  // A test fails if it finds more than either of these.
  limits: Reading,
  downgrades: List<Downgrade> = [],
}

// A load with more than `over` percent of this measure is paid as the grade `to`.
pub data Downgrade { measure: Measure, over: Percent, to: Name }

// What's wrong with an agreement or a price list.
pub type Flaw =
  | repeated_grade(grade: Text)
  | unknown_downgrade(grade: Text, to: Text)
  | downgrade_is_not_cheaper(grade: Text, to: Text)
  | downgrade_within_limit(grade: Text, to: Text)
  | looser_level(level: Text)
  | unpriced_grade(grade: Text)
  | unagreed_grade(grade: Text)

Flaw is Shown {
  fn text(self) -> Text {
    match self {
      :repeated_grade(grade) => "the grade {grade} is listed twice"
      :unknown_downgrade(grade, to) => "{grade} is downgraded to {to}, which isn't listed"
      :downgrade_is_not_cheaper(grade, to) => "{grade} is downgraded to {to}, which isn't cheaper"
      :downgrade_within_limit(grade, to) => "{grade} is downgraded to {to} by a reading that passes"
      :looser_level(level) => "the level {level} tests fewer loads than the one before it"
      :unpriced_grade(grade) => "the grade {grade} has no price"
      :unagreed_grade(grade) => "the grade {grade} isn't in the supplier's agreement"
    }
  }
}

// Whether a table has this grade's terms, with each downgrade at the price of the grade that it
// names.
pub spec fn is_table_of(made: GradeTable, agreed: Grade, agreement: Agreement) -> Bool {
  made.grade == agreed.name
    and made.price == agreed.price_per_tonne
    and made.limits == agreed.limits
    and made.bands.size == agreed.downgrades.size
    and every at, band in made.bands {
      downgrade = agreed.downgrades[at]
      band.measure == downgrade.measure
        and band.over == downgrade.over
        and band.grade == downgrade.to
        and any lower in agreement.grades {
          lower.name == band.grade and lower.price_per_tonne == band.price
        }
    }
}

pub spec fn is_sound(agreement: Agreement) -> Bool {
  grades = agreement.grades
  levels = agreement.testing.levels
  (every at in 1..levels.size { levels[at].one_in <= levels[at - 1].one_in })
    and (every j in 0..grades.size {
      every i in 0..j { grades[i].name != grades[j].name }
    })
    and every agreed in grades {
      every downgrade in agreed.downgrades {
        downgrade.over >= agreed.limits.of(downgrade.measure) and any lower in grades {
          lower.name == downgrade.to and lower.price_per_tonne < agreed.price_per_tonne
        }
      }
    }
}

internal fn Agreement.fee(self) -> AgreedFee {
  AgreedFee { amount: @failed_test_fee, from: @failed_test_fee_from?.day_number() }
}

// Returns each grade's table, with the prices of its downgrades filled in, or fails with the
// agreement's first flaw.
internal fn Agreement.checked_tables(self) -> List<GradeTable> {
  claim succeeds == is_sound(self)
  claim if succeeds {
    result.size == @grades.size
      and every at, agreed in @grades { is_table_of(result[at], agreed, self) }
  }

  levels = @testing.levels
  for at in 1..levels.size {
    invariant every k in 1..at { levels[k].one_in <= levels[k - 1].one_in }

    if levels[at].one_in > levels[at - 1].one_in { fail Flaw.looser_level(levels[at].name) }
  }

  var prices = Map<Text, PricePerTonne>()
  for done, agreed in @grades {
    invariant every i in 0..done { prices.get(@grades[i].name) == @grades[i].price_per_tonne }
    invariant every name, price in prices {
      any i in 0..done {
        @grades[i].name == name and @grades[i].price_per_tonne == price
      }
    }

    // No grade so far is listed twice. Saying so keeps the proof steady.
    invariant every j in 0..done {
      every i in 0..j { @grades[i].name != @grades[j].name }
    }

    if prices.has(agreed.name) { fail Flaw.repeated_grade(agreed.name) }
    prices[agreed.name] = agreed.price_per_tonne
  }

  tables = @grades.map(agreed => GradeTable {
    grade: agreed.name,
    price: agreed.price_per_tonne,
    limits: agreed.limits,
    bands: agreed.downgrades.map(downgrade => agreed.checked_band(downgrade, prices)),
  })

  // Each downgrade has become a band, so it has passed its checks.
  prove every at, agreed in @grades {
    every k, downgrade in agreed.downgrades {
      prices.get(downgrade.to) == tables[at].bands[k].price
        and tables[at].bands[k].price < agreed.price_per_tonne
        and downgrade.over >= agreed.limits.of(downgrade.measure)
    }
  }

  tables
}

// A downgrade that isn't cheaper would never apply, and one inside the limit would apply only when
// the other measure failed. Either is more likely a slip than what was agreed.
fn Grade.checked_band(self, downgrade: Downgrade, prices: Map<Text, PricePerTonne>) -> Band {
  Downgrade { measure, over, to } = downgrade
  price = prices.get(to) else fail Flaw.unknown_downgrade(@name, to)
  if price >= @price_per_tonne { fail Flaw.downgrade_is_not_cheaper(@name, to) }
  if over < @limits.of(measure) { fail Flaw.downgrade_within_limit(@name, to) }
  Band { measure, over, grade: to, price }
}

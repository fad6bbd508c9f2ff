// What a test's reading means for a load: whether it passes, and the weight and grade that are
// paid. Throughout the library, `grade` is a grade's name, `table` is its GradeTable, and `agreed`
// is the Grade that an agreement gives.

pub type Money = Decimal(2)
pub type Percentage = Decimal(2)
pub type Percent = Percentage where 0 <= it <= 100

// The upper bounds, a shipload and a price in any currency, keep a load's value exact in 64 bits.
pub type Kilograms = Int where 1 <= it <= 100_000_000
pub type PricePerTonne = Money where 0 <= it <= 100_000_000

// Four places hold any percentage of whole kilograms, so a payable weight is never rounded.
pub type ExactKilograms = Decimal(4)

pub type Measure = moisture | unwanted

// What a test found, as percentages of the load's weight.
pub data Reading { moisture: Percent, unwanted: Percent }

pub fn Reading.of(self, measure: Measure) -> Percent {
  match measure {
    :moisture => @moisture
    :unwanted => @unwanted
  }
}

// How a load is paid: as which grade, at what price, and for what share of its weight.
pub data Terms { grade: Text, price: PricePerTonne, share: Percent }

// What a load is worth on some terms.
pub data Valuation { grade: Text, payable_kg: ExactKilograms, amount: Money }

// Ranks terms by what they pay for each kilogram delivered.
pub fn Terms.rate(self) -> Int { @price.units * @share.units }

// What this weight fetches at this rate, for the claims.
pub spec fn cents_at(rate: Int, weight: Int) -> Int {
  opaque
  (rate * weight + 5_000_000) / 10_000_000
}

pub fn Terms.value(self, weight: Kilograms) -> Valuation {
  // The amount is the weight times the share times the price, to the nearest cent, with halves up.
  claim -5_000_000
    < result.amount.units * 10_000_000 - weight * @share.units * @price.units
    <= 5_000_000
  claim result.payable_kg.units == weight * @share.units and result.grade == @grade
  claim result.amount.units == cents_at(@rate(), weight)

  // A rate is in ten-thousandths of a cent for each 1,000 kg.
  cents = @rate().mul_div(weight, 10_000_000, :half_up) else panic("a load's value fits an Int")
  Valuation {
    grade: @grade,
    payable_kg: ExactKilograms.units(weight * @share.units),
    amount: Money.units(cents),
  }
}

// A reading that's over this much of a measure is paid as another grade.
pub data Band { measure: Measure, over: Percent, grade: Text, price: PricePerTonne }

// One grade's price, the most that a load may hold and still pass, and its downgrades.
pub data GradeTable { grade: Text, price: PricePerTonne, limits: Reading, bands: List<Band> }

// The terms that the claims use. They share no code with the functions that they judge.

// By how many hundredths of a point a reading is over the limits, on both measures together.
spec fn excess(reading: Reading, limits: Reading) -> Int {
  max(reading.moisture.units - limits.moisture.units, 0)
    + max(reading.unwanted.units - limits.unwanted.units, 0)
}

spec fn is_over(reading: Reading, band: Band) -> Bool {
  band.over < if band.measure is :moisture { reading.moisture } else { reading.unwanted }
}

// Whether the terms are those of the first of these bands that's as cheap and that the reading is
// over.
spec fn is_first_at_its_price(terms: Terms, reading: Reading, bands: [Band]) -> Bool {
  any at, band in bands {
    is_over(reading, band)
      and band.grade == terms.grade
      and band.price == terms.price
      and every k in 0..at {
        not is_over(reading, bands[k]) or bands[k].price > terms.price
      }
  }
}

pub fn GradeTable.on_trust(self) -> Terms { Terms { grade: @grade, price: @price, share: 100 } }

pub fn GradeTable.passes(self, reading: Reading) -> Bool {
  claim result == (excess(reading, @limits) == 0)

  reading.moisture <= @limits.moisture and reading.unwanted <= @limits.unwanted
}

// Each point over a limit takes a point off the weight, until none is left.
fn GradeTable.payable_share(self, reading: Reading) -> Percent {
  water = max(reading.moisture - @limits.moisture, 0)
  rubbish = max(reading.unwanted - @limits.unwanted, 0)
  max(100 - water - rubbish, 0)
}

// A downgraded load's weight is still cut by this grade's limits. By the lower grade's looser ones,
// a dirtier load could earn more than a cleaner one.
pub fn GradeTable.terms_for(self, reading: Reading) -> Terms {
  claim if @passes(reading) { result == @on_trust() }
  claim result.price <= @price and result.rate() <= @on_trust().rate()

  // Each point over a limit takes a point off the weight.
  claim result.share.units == max(10_000 - excess(reading, @limits), 0)

  // The cheapest band that a failed reading is over sets the grade. With none, the grade stays.
  claim every band in @bands {
    if not @passes(reading) and is_over(reading, band) { result.price <= band.price }
  }

  claim if result.price == @price {
    result.grade == @grade
  } else {
    is_first_at_its_price(result, reading, @bands)
  }

  var terms = @on_trust()
  if @passes(reading) { return terms }

  for band in @bands {
    if reading.of(band.measure) > band.over and band.price < terms.price {
      terms.grade = band.grade
      terms.price = band.price
    }
  }

  Terms { ..terms, share: @payable_share(reading) }
}

// The terms of whichever of a failure's readings pays most, for the claims.
pub spec fn best_of(table: GradeTable, first: Reading, retests: [Reading]) -> Terms {
  opaque

  claim result.rate() <= table.on_trust().rate()

  last = retests.last() else return table.terms_for(first)
  so_far = best_of(table, first, retests[..retests.size - 1])
  if table.terms_for(last).rate() > so_far.rate() { table.terms_for(last) } else { so_far }
}

// Returns the terms of the reading that pays most at these prices, and of the first in a tie.
pub fn GradeTable.best_terms(self, first: Reading, retests: [Reading]) -> Terms {
  claim result == best_of(self, first, retests)

  // A supplier is never paid less than one of its readings would give.
  claim result.rate() >= @terms_for(first).rate()
  claim every retest in retests { result.rate() >= @terms_for(retest).rate() }

  var best = @terms_for(first)
  for done, retest in retests {
    invariant best == best_of(self, first, retests[..done])

    terms = @terms_for(retest)
    if terms.rate() > best.rate() { best = terms }
  }

  best
}

// Terms with a lower rate never pay more for a load, despite rounding, and none pay less than 0.
pub proof fn a_lower_rate_never_pays_more(low: Terms, high: Terms, weight: Kilograms) {
  require low.rate() <= high.rate()

  claim 0 <= low.value(weight).amount <= high.value(weight).amount
}

// A load that's taken on trust is paid for its whole weight, as its own grade and at that price.
pub proof fn trust_pays_in_full(table: GradeTable, weight: Kilograms) {
  spec value = table.on_trust().value(weight)
  claim value.grade == table.grade and value.payable_kg.units == weight * 10_000
  claim -500 < value.amount.units * 1_000 - weight * table.price.units <= 500
}

// The mill never pays the full rate for a load that failed, unless the grade is free anyway.
pub proof fn a_failure_always_costs(table: GradeTable, reading: Reading) {
  require not table.passes(reading) and table.price > 0

  claim table.terms_for(reading).rate() < table.on_trust().rate()
}

// A supplier can't gain by adding water or rubbish to a reading.
pub proof fn a_worse_reading_never_pays_more(table: GradeTable, worse: Reading, better: Reading) {
  require worse.moisture >= better.moisture and worse.unwanted >= better.unwanted

  claim table.terms_for(worse).rate() <= table.terms_for(better).rate()
}

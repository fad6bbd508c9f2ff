// A price list as the mill writes it down, and what it makes of an agreed grade's table.
import time { Date }
import ./agreement { Flaw, Name }
import ./grades { Band, GradeTable, PricePerTonne }

// New prices for all of a supplier's grades. They were agreed on `date`, and are for the loads that
// are delivered on or after `from`.
pub data PriceList { date: Date, supplier: Name, from: Date, prices: List<GradePrice> }

pub data GradePrice { grade: Name, price_per_tonne: PricePerTonne }

GradePrice is Ordered

// Whether two lists differ in nothing but the order of their grades.
pub spec fn is_same_list(a: PriceList, b: PriceList) -> Bool {
  a.supplier == b.supplier
    and a.date == b.date
    and a.from == b.from
    and is_permutation(a.prices, b.prices)
}

// Returns the one form that a list has, in whatever order its grades were written.
internal fn PriceList.in_order(self) -> PriceList {
  claim is_same_list(result, self) and result.prices.is_sorted()
  claim every other: PriceList {
    if is_same_list(other, self) and other.prices.is_sorted() { other == result }
  }

  PriceList { ..self, prices: @prices.sorted() }
}

pub spec fn PriceList.has_no_repeats(self) -> Bool {
  every j in 0..@prices.size {
    every i in 0..j { @prices[i].grade != @prices[j].grade }
  }
}

// Whether these are just the list's prices.
pub spec fn are_prices_of(prices: Map<Text, PricePerTonne>, list: PriceList) -> Bool {
  (every each in list.prices { prices.get(each.grade) == each.price_per_tonne })
    and every grade, price in prices {
      any each in list.prices { each.grade == grade and each.price_per_tonne == price }
    }
}

// Whether the table's grade and those that it's downgraded to all have prices here, and each
// downgrade is still cheaper.
pub spec fn can_take_prices(agreed_table: GradeTable, prices: Map<Text, PricePerTonne>) -> Bool {
  prices.get(agreed_table.grade) is some(price)
    and every band in agreed_table.bands { prices.get(band.grade) is some(lower) and lower < price }
}

// Whether a table has these prices, and is as agreed in all else.
pub spec fn is_at_prices(
  made: GradeTable,
  agreed_table: GradeTable,
  prices: Map<Text, PricePerTonne>,
) -> Bool {
  made.grade == agreed_table.grade
    and made.price == prices.get(agreed_table.grade)
    and made.limits == agreed_table.limits
    and made.bands.size == agreed_table.bands.size
    and every at, band in made.bands {
      band == Band { ..agreed_table.bands[at], price: band.price }
        and band.price == prices.get(band.grade)
    }
}

internal fn PriceList.by_grade(self) -> Map<Text, PricePerTonne> fails Flaw {
  claim succeeds == @has_no_repeats()
  claim if succeeds { are_prices_of(result, self) }

  var prices = Map<Text, PricePerTonne>()
  for each in @prices {
    if prices.has(each.grade) { fail :repeated_grade(each.grade) }
    prices[each.grade] = each.price_per_tonne
  }

  prices
}

internal fn at_prices(agreed_table: GradeTable, prices: Map<Text, PricePerTonne>) -> GradeTable
    fails Flaw {
  claim succeeds == can_take_prices(agreed_table, prices)
  claim if succeeds { is_at_prices(result, agreed_table, prices) }

  price = prices.get(agreed_table.grade) else fail :unpriced_grade(agreed_table.grade)
  bands = agreed_table.bands.map(band => {
    lower = prices.get(band.grade) else fail Flaw.unpriced_grade(band.grade)
    if lower >= price {
      fail Flaw.downgrade_is_not_cheaper(agreed_table.grade, band.grade)
    }

    Band { ..band, price: lower }
  })

  GradeTable { ..agreed_table, price, bands }
}

// What the other tests share.
import time { Date }
import ./agreement { Agreement, Downgrade, Grade }
import ./grades { PricePerTonne, Reading }
import ./prices { GradePrice, PriceList }
import ./testing { Level, Plan }

// Day 1 is 2027-01-01.
pub fn day(number: Int) -> Date { Date.from_day_number(20_818 + number) }

// Ten tonnes of cardboard are worth 1,000, and each point of moisture over 12 takes off 10.
pub fn agreement_with(supplier: Str) -> Agreement {
  cardboard = Grade {
    name: "cardboard",
    price_per_tonne: 100,
    limits: Reading { moisture: 12, unwanted: 2 },
    downgrades: [Downgrade { measure: :unwanted, over: 5, to: "mixed" }],
  }

  mixed = Grade {
    name: "mixed",
    price_per_tonne: 60,
    limits: Reading { moisture: 12, unwanted: 8 },
  }

  levels: List<Level> = [
    Level { name: "normal", one_in: 10 },
    Level { name: "tightened", one_in: 3 },
    Level { name: "every load", one_in: 1 },
  ]
  Agreement {
    supplier,
    reach_back_days: 10,
    grades: [cardboard, mixed],
    testing: Plan { levels, passes_to_relax: 2 },
  }
}

// Acme's prices from this day, on which they were also agreed.
pub fn price_list(from: Int, cardboard: PricePerTonne, mixed: PricePerTonne) -> PriceList {
  prices: List<GradePrice> = [
    GradePrice { grade: "cardboard", price_per_tonne: cardboard },
    GradePrice { grade: "mixed", price_per_tonne: mixed },
  ]
  PriceList { date: day(from), supplier: "acme", from: day(from), prices }
}

expect "{day(1)}" == "2027-01-01"

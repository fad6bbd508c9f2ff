import ./samples { agreement_with, price_list }

fn cardboard_at(list: PriceList) -> GradeTable {
  at_prices(agreement_with("acme").checked_tables()[0], list.by_grade())
}

test "a list changes a grade's price and those of its downgrades, and nothing else" {
  var expected = copy agreement_with("acme").checked_tables()[0], list = price_list(1, 130, 0)
  expected.price = 130
  expected.bands[0].price = 0
  expect cardboard_at(list) == expected
  list.prices.reverse()
  expect cardboard_at(list) == expected
}

test "a downgrade has to stay cheaper" {
  expect cardboard_at(price_list(1, 70, 69.99)).price == 70
  expect cardboard_at(price_list(1, 70, 70)) fails :downgrade_is_not_cheaper("cardboard", "mixed")
}

test "a grade can't be left out or listed twice" {
  var short = price_list(1, 130, 60), long = copy short
  at = each(0, 1)
  named = short.prices.remove(at)
  long.prices.push(named)
  expect cardboard_at(short) fails :unpriced_grade(grade) and grade == named.grade
  expect cardboard_at(long) fails :repeated_grade(again) and again == named.grade
}

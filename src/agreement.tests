import ./samples { agreement_with }

test "a downgrade takes its price from the grade that it names" {
  tables = agreement_with("acme").checked_tables()
  expect tables.map(each => each.grade) == ["cardboard", "mixed"]
  expect tables[0].bands == [Band { measure: :unwanted, over: 5, grade: "mixed", price: 60 }]
}

fn with_downgrade(over: Percent, to: Name) -> Agreement {
  var agreement = agreement_with("acme")
  agreement.grades[0].downgrades = [Downgrade { measure: :unwanted, over, to }]
  agreement
}

test "a downgrade has to be to a cheaper grade, for a reading that fails" {
  expect with_downgrade(2, "mixed").checked_tables().size == 2
  expect with_downgrade(1.99, "mixed").checked_tables() fails :downgrade_within_limit(_, "mixed")
  expect with_downgrade(5, "news").checked_tables() fails :unknown_downgrade("cardboard", "news")
  expect with_downgrade(5, "cardboard").checked_tables() fails :downgrade_is_not_cheaper(_, _)
}

test "a grade can't be listed twice" {
  var agreement = agreement_with("acme")
  agreement.grades.push(agreement.grades[1])
  expect agreement.checked_tables() fails :repeated_grade("mixed")
}

test "a failure can't lead to fewer checks" {
  var agreement = agreement_with("acme")
  agreement.testing.levels[2].one_in = 4
  expect agreement.checked_tables() fails :looser_level("every load")
}

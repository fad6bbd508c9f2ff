fn standing_after(results: [Bool]) -> Standing {
  levels: List<Level> = [
    Level { name: "normal", one_in: 10 },
    Level { name: "tightened", one_in: 3 },
    Level { name: "every load", one_in: 1 },
  ]
  var standing = Standing.new(Plan { levels, passes_to_relax: 2 })
  for passed in results { _ = standing.record(passed) }
  standing
}

// Takes a history such as "FPP", for a failure and then two passes.
fn level_after(results: Str) -> Text {
  standing_after(results.bytes.map(letter => letter == 'P')).level().name
}

test "each failure tightens the checks by one level, up to the last" {
  expect level_after("") == "normal"
  expect level_after("PPPF") == "tightened"
  expect level_after("FF") == "every load"
  expect level_after("FFFF") == "every load"
}

test "only passes in a row relax the checks, a level at a time" {
  expect level_after("FP") == "tightened"
  expect level_after("FPP") == "normal"
  expect level_after("FFPFP") == "every load"
  expect level_after("FFFFPPP") == "tightened"
  expect level_after("FFFFPPPP") == "normal"
}

test "an overturned failure counts as a pass, and never tightens the checks" (results: List<Bool>) {
  for number in 0..results.size {
    var standing = standing_after(results), amended = copy results
    standing.overturn(number)
    amended[number] = true
    expect standing == standing_after(amended)
    expect standing.level().one_in >= standing_after(results).level().one_in
  }
}

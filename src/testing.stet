// How closely a supplier's loads are checked. The level rises with failures and falls with passes.

pub type Count = Int where it >= 1

// At this level, the mill should test one load in `one_in`.
pub data Level { name: Text, one_in: Count }

// A supplier starts at the first level, and each later one is at least as strict.
pub data Plan { levels: List<Level>, passes_to_relax: Count }
  where not levels.is_empty(), "needs at least one level"

pub type Standing {
  plan: Plan,
  // Whether each test counts as a pass, in the order in which they were recorded.
  results: List<Bool> = [],
  step: Size = 0,
  passes_in_a_row: Size = 0,
} where step < plan.levels.size

pub fn Standing.new(take plan: Plan) -> Standing { Standing { plan } }

pub fn Standing.level(self) -> Level { @plan.levels[@step] }

// Returns the test's number, which `overturn` takes.
pub fn Standing.record(edit self, passed: Bool) -> Size {
  @results.push(passed)
  @advance(passed)
  @results.size - 1
}

// Puts the level where it would be if this test had passed in the first place.
pub fn Standing.overturn(edit self, test_number: Size) {
  @results[test_number] = true
  @step = 0
  @passes_in_a_row = 0
  for passed in copy @results { @advance(passed) }
}

fn Standing.advance(edit self, passed: Bool) {
  if not passed {
    @step = min(@step + 1, @plan.levels.size - 1)
    @passes_in_a_row = 0
  } else if @step > 0 {
    @passes_in_a_row += 1
    if @passes_in_a_row == @plan.passes_to_relax {
      @step -= 1
      @passes_in_a_row = 0
    }
  }
}

// How closely a supplier's loads are checked. The level rises with failures and falls with passes.

pub type Count = Int where it >= 1

// At this level, the mill should test one load in `one_in`.
pub data Level { name: Text, one_in: Count }

// A supplier starts at the first level, and each later one is at least as strict.
pub data Plan { levels: List<Level>, passes_to_relax: Count }
  where not levels.is_empty(), "needs at least one level"

// A level's place in the plan, and the passes in a row that count toward leaving it.
data Progress { step: Size = 0, passes_in_a_row: Size = 0 }

pub type Standing {
  pub readonly plan: Plan,
  // Whether each test counts as a pass, in the order in which they were recorded.
  pub readonly results: List<Bool> = [],
  progress: Progress = Progress {},
} where progress.step < plan.levels.size
  claim (@progress.step, @progress.passes_in_a_row) == progress_after(@results, @plan)
  claim every method { @plan == old @plan }

// Each failure moves a supplier up a level, as far as the last, and each full run of passes moves
// it down one. Returns the level's place, and the length of the run so far.
pub spec fn progress_after(results: [Bool], plan: Plan) -> (Int, Int) {
  claim 0 <= result.0 < plan.levels.size and 0 <= result.1 < plan.passes_to_relax
  claim result.0 > 0 or result.1 == 0

  passed = results.last() else return (0, 0)
  (step, run) = progress_after(results[..results.size - 1], plan)
  if not passed { return (min(step + 1, plan.levels.size - 1), 0) }
  if step == 0 { return (0, 0) }
  if run + 1 < plan.passes_to_relax { (step, run + 1) } else { (step - 1, 0) }
}

pub fn Standing.new(take plan: Plan) -> Standing { Standing { plan } }

pub fn Standing.level(self) -> Level {
  claim result == @plan.levels[progress_after(@results, @plan).0]

  @plan.levels[@progress.step]
}

// Returns the test's number, which `overturn` takes.
pub fn Standing.record(edit self, passed: Bool) -> Size {
  claim @results == old @results + [passed] and result == (old @results).size

  @results.push(passed)
  @progress.advance(passed, @plan)
  @results.size - 1
}

// Puts the level where it would be if this test had passed in the first place.
pub fn Standing.overturn(edit self, test_number: Size) {
  require test_number < @results.size

  claim @results == (old @results).with_item_at(test_number, true)

  // Winning an appeal never tightens the checks.
  claim @progress.step <= old @progress.step

  @results[test_number] = true
  var progress = Progress {}
  for done, passed in @results {
    invariant (progress.step, progress.passes_in_a_row) == progress_after(@results[..done], @plan)

    progress.advance(passed, @plan)
  }

  @progress = progress
  proof more_passes_never_tighten(old @results, @results, @plan)
}

fn Progress.advance(edit self, passed: Bool, plan: Plan) {
  if not passed {
    @step = min(@step + 1, plan.levels.size - 1)
    @passes_in_a_row = 0
  } else if @step > 0 {
    @passes_in_a_row += 1
    if @passes_in_a_row == plan.passes_to_relax {
      @step -= 1
      @passes_in_a_row = 0
    }
  }
}

proof fn more_passes_never_tighten(fewer: [Bool], more: [Bool], plan: Plan) {
  require more.size == fewer.size and every i, passed in fewer { more[i] or not passed }

  spec was = progress_after(fewer, plan)
  spec now = progress_after(more, plan)
  claim now.0 < was.0 or (now.0 == was.0 and now.1 >= was.1)

  if fewer.size > 0 {
    more_passes_never_tighten(fewer[..fewer.size - 1], more[..more.size - 1], plan)
  }
}

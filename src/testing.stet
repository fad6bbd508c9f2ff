// How closely a supplier's loads are checked. The level rises with failures and falls with passes.

pub type Count = Int where it >= 1

// At this level, the mill should test one load in `one_in`.
pub data Level { name: Text, one_in: Count }

// A supplier starts at the first level, and each later one is at least as strict.
pub data Plan { levels: List<Level>, passes_to_relax: Count }
  where not levels.is_empty(), "needs at least one level"

// A level's place in the plan, and the passes in a row that count toward leaving it.
data Progress { step: Size = 0, passes_in_a_row: Size = 0 }

pub type Standing {
  pub readonly plan: Plan,
  // Whether each test counts as a pass, in the order in which they were recorded.
  pub readonly results: List<Bool> = [],
  // Where the supplier stood at the start and after each result, so that an appeal needn't go
  // through them all again.
  trail: List<Progress> = [Progress {}],
}
  claim @trail.size == @results.size + 1
  claim every n, progress in @trail {
    (progress.step, progress.passes_in_a_row) == progress_after(@results[..n], @plan)
  }
  claim every method { @plan == old @plan }

// Each failure moves a supplier up a level, as far as the last, and each full run of passes moves
// it down one. Returns the level's place, and the length of the run so far.
pub spec fn progress_after(results: [Bool], plan: Plan) -> (Int, Int) {
  claim 0 <= result.0 < plan.levels.size and 0 <= result.1 < plan.passes_to_relax
  claim result.0 > 0 or result.1 == 0

  passed = results.last() else return (0, 0)
  (step, run) = progress_after(results[..results.size - 1], plan)
  if not passed { return (min(step + 1, plan.levels.size - 1), 0) }
  if step == 0 { return (0, 0) }
  if run + 1 < plan.passes_to_relax { (step, run + 1) } else { (step - 1, 0) }
}

pub fn Standing.new(take plan: Plan) -> Standing { Standing { plan } }

pub fn Standing.level(self) -> Level {
  claim result == @plan.levels[progress_after(@results, @plan).0]

  @plan.levels[@trail[@results.size].step]
}

// Returns the result's index, which `overturn` takes.
pub fn Standing.record(edit self, passed: Bool) -> Size {
  claim @results == old @results + [passed] and result == (old @results).size

  @trail.push(@trail[@results.size].after(passed, @plan))
  @results.push(passed)
  @results.size - 1
}

// Puts the level where it would be if this test had passed in the first place.
pub fn Standing.overturn(edit self, result_index: Size) {
  require result_index < @results.size

  claim @results == (old @results).with_item_at(result_index, true)

  // Winning an appeal never tightens the checks.
  claim progress_after(@results, @plan).0 <= progress_after(old @results, @plan).0

  @results[result_index] = true
  for n in result_index..@results.size {
    invariant every k in 0..=n {
      (@trail[k].step, @trail[k].passes_in_a_row) == progress_after(@results[..k], @plan)
    }

    // Once the new trail meets the old one, the rest is the same.
    next = @trail[n].after(@results[n], @plan)
    if next == @trail[n + 1] {
      prove every k in n + 1..@trail.size {
        progress_after(@results[..k], @plan) == progress_after((old @results)[..k], @plan)
      }

      break
    }

    @trail[n + 1] = next
  }

  proof more_passes_never_tighten(old @results, @results, @plan)
}

fn Progress.after(self, passed: Bool, plan: Plan) -> Progress {
  if not passed {
    return Progress { step: min(@step + 1, plan.levels.size - 1) }
  }

  if @step == 0 { return self }
  if @passes_in_a_row + 1 == plan.passes_to_relax { return Progress { step: @step - 1 } }
  Progress { step: @step, passes_in_a_row: @passes_in_a_row + 1 }
}

proof fn more_passes_never_tighten(fewer: [Bool], more: [Bool], plan: Plan) {
  require more.size == fewer.size and every i, passed in fewer { more[i] or not passed }

  spec was = progress_after(fewer, plan)
  spec now = progress_after(more, plan)
  claim now.0 < was.0 or (now.0 == was.0 and now.1 >= was.1)

  if fewer.size > 0 {
    more_passes_never_tighten(fewer[..fewer.size - 1], more[..more.size - 1], plan)
  }
}

// What's known about the material in a pile. A pile can't be unmixed, so this holds for all of it.

pub type Status =
  | rubble    // Some of it hasn't been crushed.
  | untested  // It has all been crushed.
  | failed
  | product  // It has passed, and is no longer waste.

// Ranks the statuses from worst to best, for claims.
pub spec fn grade(status: Status) -> Int {
  match status {
    :rubble => 0
    :failed => 1
    :untested => 2
    :product => 3
  }
}

pub type Verdict = passed | failed

// The two sets name samples that are still at the lab.
pub type Quality {
  pub readonly status: Status,
  pub readonly covered_by: Set<Text>,  // A pass of one of these speaks for the whole pile.
  pub readonly touched_by: Set<Text>,  // These were taken from material that's now in the pile.
}
  // Uncrushed rubble can never pass.
  claim if @status == :rubble {
    every sample: Text { not @covered_by.has(sample) }
  }

  claim every sample: Text {
    if @covered_by.has(sample) { @touched_by.has(sample) }
  }

pub fn Quality.of_rubble() -> Quality {
  Quality { status: :rubble, covered_by: Set(), touched_by: Set() }
}

// Nothing is known about material that was crushed elsewhere.
pub fn Quality.of_untested() -> Quality {
  Quality { status: :untested, covered_by: Set(), touched_by: Set() }
}

// Crushing changes the material, so no earlier pass speaks for it. It doesn't clean the material,
// so a fail that's still to come does.
pub fn Quality.crush(edit self) {
  @status = :untested
  @covered_by = Set()
}

table mixture(a: Status, b: Status) -> Status {
  :rubble  | _        => :rubble
  _        | :rubble  => :rubble
  :failed  | _        => :failed
  _        | :failed  => :failed
  :product | :product => :product
  _        | _        => :untested
}

pub fn Quality.mix(edit self, other: Quality) {
  claim grade(@status) == min(grade(old @status), grade(other.status))
  claim every sample: Text {
    @covered_by.has(sample) == ((old @covered_by).has(sample) and other.covered_by.has(sample))
  }

  claim every sample: Text {
    @touched_by.has(sample) == ((old @touched_by).has(sample) or other.touched_by.has(sample))
  }

  @status = mixture(@status, other.status)
  @covered_by = @covered_by.intersection(other.covered_by)
  @touched_by.add_all(other.touched_by)
}

pub fn Quality.take_sample(edit self, sample: Str) {
  require @status != :rubble

  @covered_by.add(sample)
  @touched_by.add(sample)
}

// Takes in a sample's result, which may have nothing to do with this pile.
pub fn Quality.apply_result(edit self, sample: Str, verdict: Verdict) {
  claim grade(@status) == match verdict {
    :passed if (old @covered_by).has(sample) => grade(:product)
    :failed if (old @touched_by).has(sample) => min(grade(old @status), grade(:failed))
    else => grade(old @status)
  }

  claim every other: Text {
    @touched_by.has(other) == (other != sample and (old @touched_by).has(other))
  }

  spec has_failed = verdict == :failed and (old @touched_by).has(sample)
  claim every other: Text {
    @covered_by.has(other) == (other != sample and not has_failed and (old @covered_by).has(other))
  }

  was_covered = @covered_by.swap_remove(sample)
  was_touched = @touched_by.swap_remove(sample)
  match verdict {
    :passed => if was_covered { @status = :product }
    :failed => if was_touched {
      @status = mixture(@status, :failed)

      // Otherwise the order in which two results came back would decide whether the pile is sold.
      @covered_by = Set()
    }
  }
}

pub fn Quality.is_awaiting_result(self) -> Bool { not @covered_by.is_empty() }

// Whether a result that's still to come could fail the pile, even if none could pass it.
pub fn Quality.could_fail(self) -> Bool { not @touched_by.is_empty() }

pub fn Quality.needs_sampling(self) -> Bool { @status == :untested and not @is_awaiting_result() }

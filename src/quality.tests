fn crushed() -> Quality {
  var quality = Quality.of_rubble()
  quality.crush()
  quality
}

fn sampled(sample: Str) -> Quality {
  var quality = crushed()
  quality.take_sample(sample)
  quality
}

fn tested(verdict: Verdict) -> Quality {
  var quality = sampled("earlier")
  quality.apply_result("earlier", verdict)
  quality
}

test "crushed material needs a sample, waits for it, and then passes" {
  expect not Quality.of_rubble().needs_sampling()
  expect crushed().needs_sampling()
  expect sampled("S1").is_awaiting_result() and not sampled("S1").needs_sampling()
  expect tested(:passed).status == :product and not tested(:passed).needs_sampling()
  expect tested(:failed).status == :failed and not tested(:failed).needs_sampling()
}

test "a mixture is only as good as its worse part" {
  worst_first = [Quality.of_rubble(), tested(:failed), crushed(), tested(:passed)]
  a = each(0..4)
  b = each(0..4)
  var mixed = copy worst_first[a]
  mixed.mix(worst_first[b])
  expect mixed.status == worst_first[min(a, b)].status
}

test "once more is added, a sample can fail the pile but can't pass it" {
  var quality = sampled("S1")
  quality.mix(crushed())
  expect quality.needs_sampling()
  verdict = each(Verdict.all)
  quality.apply_result("S1", verdict)
  expect quality.status == if verdict == :passed { Status.untested } else { Status.failed }
}

test "of two samples that are at the lab together, a fail wins in either order" {
  var quality = sampled("S1")
  quality.take_sample("S2")
  (first, second) = each((Verdict.passed, Verdict.failed), (Verdict.failed, Verdict.passed))
  quality.apply_result("S1", first)
  quality.apply_result("S2", second)
  expect quality.status == :failed
}

test "a failed pile passes on a fresh sample" {
  var quality = tested(:failed)
  quality.take_sample("S2")
  quality.apply_result("S2", :passed)
  expect quality.status == :product
}

test "whatever is crushed needs a new sample" {
  var quality = each(tested(:passed), tested(:failed), sampled("S1"))
  quality.crush()
  quality.apply_result("S1", :passed)
  expect quality.needs_sampling()
}

test "a fail doesn't hide that a pile has uncrushed rubble in it" {
  var quality = sampled("S1")
  quality.mix(Quality.of_rubble())
  quality.apply_result("S1", :failed)
  expect quality.status == :rubble
}

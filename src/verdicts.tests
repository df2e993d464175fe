import ./model { model_verdict }
import ./samples { Between, CarrierUpTo, numbers_of, site_of }
import ./site { Guard, max_khz }

fn judge_beside(frequency: Frequency, guard: Guard, f1: Frequency, f2: Frequency) -> Verdict {
  judge(site_of([(frequency, guard)]), f1, f2)
}

test "each order is found" {
  expect judge_beside(1000, 0, 1000, 1013) == :dirty(1)  // f1
  expect judge_beside(13, 0, 1000, 1013) == :dirty(2)    // f2 - f1
  expect judge_beside(987, 0, 1000, 1013) == :dirty(3)   // 2 f1 - f2
  expect judge_beside(4026, 0, 1000, 1013) == :dirty(4)  // 2 f1 + 2 f2
  expect judge_beside(1039, 0, 1000, 1013) == :dirty(5)  // 3 f2 - 2 f1
  expect judge_beside(5065, 0, 1000, 1013) == :dirty(5)  // 5 f2
}

test "the sixth order doesn't count" { expect judge_beside(6000, 0, 1000, 1013) == :clean(935) }

test "a product on a guard's edge is dirty, and one just outside it is clean" {
  expect judge_beside(1049, 10, 1000, 1013) == :dirty(5)
  expect judge_beside(1050, 10, 1000, 1013) == :clean(1)
}

test "the smallest order is reported, whichever carrier comes first" {
  site = site_of([(974, 0), (2013, 0)])
  expect judge(site, 1000, 1013) == :dirty(2)
}

test "a product of 0 kHz hits a guard that reaches it" {
  expect judge_beside(5, 5, 1000, 1000) == :dirty(2)
  expect judge_beside(5, 4, 1000, 1000) == :clean(1)
}

test "the largest frequencies are exact" {
  expect judge_beside(max_khz - 3, 0, max_khz, max_khz - 1) == :dirty(5)
  expect judge_beside(max_khz - 4, 0, max_khz, max_khz - 1) == :clean(1)
}

// These are small, so that products often meet guards and guards often overlap.
type SmallFrequency = Between<1, 300>
type SmallSite = List<CarrierUpTo<300, 8>> where it.size > 0

test "matches the model" (site: SmallSite, f1: SmallFrequency, f2: SmallFrequency) {
  carriers = numbers_of(site)
  verdict = match judge(site_of(carriers), f1, f2) {
    :clean(margin) => "clean {margin}"
    :dirty(order) => "dirty {order}"
  }

  expect verdict == model_verdict(carriers, f1, f2)
}

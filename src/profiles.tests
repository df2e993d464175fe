import ./model { model_candidates }
import ./samples { Tiny, TinyBand, TinyGuard }

type TinyOffset = Int where -80 <= it <= 40

test "each candidate gets the mixes that it puts in a guard, and those in its own" (
  drawn: TinyBand,
  mixes: List<(TinyOffset, Tiny, TinyGuard)>,
) {
  // The high end is as far past the last candidate as it can be.
  band = Band { ..drawn.band(), high: drawn.band().high + drawn.step - 1 }
  var plain = Profile(band), doubled = Profile(band), received = Profile(band)
  for (offset, frequency, guard) in mixes {
    plain.add_mix(offset, Carrier { frequency, guard })
    doubled.add_doubled_mix(offset, Carrier { frequency, guard })
    received.add_received(offset, guard)
  }

  candidates = model_candidates(band)
  expect plain.counts()
    == candidates.map(f => mixes.count(((offset, on, guard)) => lands(f + offset, on, guard)))
  expect doubled.counts()
    == candidates.map(f => mixes.count(((offset, on, guard)) => lands(2 * f + offset, on, guard)))
  expect received.counts()
    == candidates.map(f => mixes.count(((offset, _, guard)) => lands(offset, f, guard)))
}

fn lands(mix: Int, on: Int, guard: Int) -> Bool { (mix.abs() - on).abs() <= guard }

test "a mix in a guard that reaches below 0 is one hit" {
  var profile = Profile(Band { low: 4, high: 16, step: 1 })
  profile.add_mix(-10, Carrier { frequency: 2, guard: each(2, 3) })
  expect profile.counts()[2..11] == [1; 9]
  expect profile.counts()[0] == 0 and profile.counts()[12] == 0
}

test "the largest numbers are exact" {
  var profile = Profile(Band { low: 1, high: max_khz, step: max_khz - 1 })
  victim = Carrier { frequency: max_khz, guard: max_khz }
  profile.add_mix(-2 * max_khz, victim)
  profile.add_mix(2 * max_khz, victim)
  profile.add_doubled_mix(-2 * max_khz, victim)
  profile.add_received(2 * max_khz, max_khz)
  expect profile.counts() == [2, 3]
}

// Small inputs for tests to draw.
import ./bands { Band }

// These bands often overlap.
pub data SmallBand { low: Low, steps: Few, step: Step }
pub type Low = Int where 100 <= it <= 112
pub type Few = Int where 0 <= it <= 6
pub type Step = Int where 1 <= it <= 4

pub fn SmallBand.band(self) -> Band { Band { low: @low, high: @low + @steps * @step, step: @step } }
pub fn SmallBand.list(self) -> List<Int> { List.filled_by(@steps + 1, i => @low + i * @step) }

// A carrier near a harmonic of those bands, where products of each order can hit it.
pub data NearHarmonic { harmonic: Harmonic, offset: Offset, guard: Few }
pub type Harmonic = Int where 1 <= it <= 5
pub type Offset = Int where -20 <= it <= 40
pub type FewCarriers = List<NearHarmonic> where 1 <= it.size <= 4

pub fn NearHarmonic.numbers(self) -> (Int, Int) { (108 * @harmonic + @offset, @guard) }

// Transmitters so low and close together that mixes often hit, go below 0 or fall in two guards,
// and that a guard often reaches below 0. Frequencies may repeat.
pub type Tiny = Int where 1 <= it <= 40
pub type TinyGuard = Int where 0 <= it <= 12
pub type TinySite = List<(Tiny, TinyGuard)> where 1 <= it.size <= 6

// Bands among those transmitters. Either may be the longer.
pub data TinyBand { low: Tiny, steps: Few, step: Step }

pub fn TinyBand.band(self) -> Band { Band { low: @low, high: @low + @steps * @step, step: @step } }

// Carriers on both sides of the small bands, whose mixes with a clean pair often hit. The highest
// are where the sums land.
pub type Beside = Int where (60 <= it <= 90) or (150 <= it <= 180) or (275 <= it <= 295)
pub type MixingSite = List<(Beside, Few)> where 2 <= it.size <= 5

pub table Name | words: Str {
  unnamed      | ""
  plain        | "fire"
  longer       | "fire & rescue"
  accented     | "Météo nord"
  numbered     | "channel 16"
}

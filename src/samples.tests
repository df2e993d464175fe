// Small inputs for tests to draw. Tests and the model give a carrier as plain numbers, in the form
// (frequency, guard). `numbers_of` puts a drawn site in that form, and `site_of` makes it a Site.
import ./bands { Band }
import ./site { Carrier, Site }

pub fn site_of(carriers: [(Int, Int)]) -> Site {
  Site(carriers.map(((frequency, guard)) => Carrier { frequency, guard }))
}

pub trait DrawnCarrier { numbers(self) -> (Int, Int) }

pub fn numbers_of(site: [any DrawnCarrier]) -> List<(Int, Int)> {
  site.map(carrier => carrier.numbers())
}

pub type Between<least, most> = Int where least <= it <= most
pub type Few = Between<0, 6>
pub type Step = Between<1, 4>

// A band of up to seven candidates, whose first is from `least` to `most`.
pub data DrawnBand<least, most> { low: Between<least, most>, steps: Few, step: Step }

pub fn DrawnBand.band(self) -> Band { Band { low: @low, high: @low + @steps * @step, step: @step } }

// These bands often overlap.
pub type SmallBand = DrawnBand<100, 112>

// A carrier near a harmonic of the small bands, where products of each order can hit it.
pub data NearHarmonic { harmonic: Between<1, 5>, offset: Offset, guard: Few }
pub type Offset = Int where -20 <= it <= 40
pub type FewCarriers = List<NearHarmonic> where 1 <= it.size <= 4

pub NearHarmonic is DrawnCarrier {
  fn numbers(self) -> (Int, Int) { (108 * @harmonic + @offset, @guard) }
}

// Carriers on both sides of the small bands, whose mixes with a clean pair often hit. The highest
// are where the sums land.
pub data MixingCarrier { frequency: Beside, guard: Few }
pub type Beside = Int where (60 <= it <= 90) or (150 <= it <= 180) or (275 <= it <= 295)
pub type MixingSite = List<MixingCarrier> where 2 <= it.size <= 5

pub MixingCarrier is DrawnCarrier {
  fn numbers(self) -> (Int, Int) { (@frequency, @guard) }
}

pub data CarrierUpTo<highest, widest> { frequency: Between<1, highest>, guard: Between<0, widest> }

pub CarrierUpTo<highest, widest> is DrawnCarrier {
  fn numbers(self) -> (Int, Int) { (@frequency, @guard) }
}

// Transmitters so low and close together that mixes often hit, go below 0 or fall in two guards,
// and that a guard often reaches below 0. Frequencies may repeat.
pub type Tiny = Between<1, 40>
pub type TinyGuard = Between<0, 12>
pub type TinySite = List<CarrierUpTo<40, 12>> where 1 <= it.size <= 6

// Bands among those transmitters. Either may be the longer.
pub type TinyBand = DrawnBand<1, 40>

pub table Name | words: Str {
  unnamed      | ""
  plain        | "fire"
  longer       | "fire & rescue"
  accented     | "Météo nord"
  numbered     | "channel 16"
}

// The frequencies that a new transmitter may be given.
import ./site { Frequency, parse_frequency }

pub data Band { low: Frequency, high: Frequency, step: Frequency } where low <= high

pub Band is Shown {
  fn text(self) -> Text { "{@low}:{@high}:{@step}" }
}

pub Band is FromText {
  misfit = "must be LOW:HIGH:STEP in whole kHz, from 1 to 10^18, with LOW at most HIGH"

  fn read(text: Str) -> Band? {
    [low_text, high_text, step_text] = text.split(':').list() else return none
    low = try parse_frequency(low_text)
    high = try parse_frequency(high_text)
    if low > high { return none }
    Band { low, high, step: try parse_frequency(step_text) }
  }
}

// The candidates start at `low`, and go up by whole steps for as long as they don't pass `high`.
pub fn Band.count(self) -> Int {
  claim result >= 1
  claim @low + (result - 1) * @step <= @high < @low + result * @step

  (@high - @low) / @step + 1
}

pub fn Band.at(self, index: Int) -> Frequency {
  require 0 <= index < @count()
  claim result == @low + index * @step and @has(result)

  @low + index * @step
}

pub fn Band.index_of(self, khz: Frequency) -> Int { (khz - @low) / @step }

pub fn Band.has(self, khz: Frequency) -> Bool {
  claim result == any index in 0..@count() { khz == @low + index * @step }

  @low <= khz <= @high and (khz - @low) % @step == 0
}

// The frequencies that a new transmitter may be given.
import ./site { Frequency }

pub data Band { low: Frequency, high: Frequency, step: Frequency } where low <= high

// The candidates start at `low`, and go up by whole steps for as long as they don't pass `high`.
pub fn Band.count(self) -> Int {
  claim result >= 1
  claim @low + (result - 1) * @step <= @high < @low + result * @step

  (@high - @low) / @step + 1
}

pub fn Band.at(self, index: Int) -> Frequency {
  require 0 <= index < @count()
  claim result == @low + index * @step and @has(result)

  @low + index * @step
}

pub fn Band.has(self, khz: Frequency) -> Bool { @low <= khz <= @high and (khz - @low) % @step == 0 }

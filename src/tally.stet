// What a study counts over its histories.
import ./cable { Cable }
import ./snr { Level }

pub data Findings {
  as_is: Tally,
  spreads: List<Spread>,  // of the histories as they are, for each wavelength
  repaired: List<Tally>,  // with one more repair in each span, or empty if none was tried
}

pub data Tally {
  // The number of histories that qualify, by wavelength and then by rate in the file's order.
  qualified: List<List<Int>>,
  level_sum: Int = 0,  // of every wavelength in every history
}

// How many histories ended at each level, for one wavelength. It covers just the levels from the
// lowest that was seen to the highest, which are seldom more than a few hundred.
pub type Spread { first: Int = 0, counts: List<u32> = [] }

// A spread grows by this many levels at a time, so that it's seldom moved.
const spread_step = 64

// Returns the lowest level that qualifies for each rate: its own SNR, plus the owners' margin.
pub fn needs_of(described: Cable) -> List<Level> {
  described.rates.map(rate => i32((rate.snr_db + described.margin_db).units))
}

pub fn Findings.new(channel_count: Size, rate_count: Size, repair_count: Size) -> Findings {
  blank = Tally { qualified: List.filled(channel_count, List.filled(rate_count, 0)) }
  Findings {
    as_is: blank,
    spreads: List.filled(channel_count, Spread {}),
    repaired: List.filled(repair_count, blank),
  }
}

// Adds in the findings from other histories of the same study.
pub fn Findings.merge(edit self, other: Findings) {
  @as_is.merge(other.as_is)
  for span, repaired in other.repaired { @repaired[span].merge(repaired) }
  for channel, spread in other.spreads { @spreads[channel].merge(spread) }
}

fn Tally.merge(edit self, other: Tally) {
  @level_sum += other.level_sum
  for channel, counts in other.qualified {
    for rate, count in counts { @qualified[channel][rate] += count }
  }
}

pub fn Spread.new() -> Spread { Spread {} }

pub fn Spread.merge(edit self, other: Spread) {
  for at, count in other.counts { @add(other.first + at, count) }
}

pub fn Spread.add(edit self, level: Int, histories: u32) {
  if not @first <= level < @first + @counts.size { @widen_to(level) }
  @counts[level - @first] += histories
}

fn Spread.widen_to(edit self, level: Int) {
  start = level - level.floor_mod(spread_step)
  if @counts.is_empty() { @first = start }
  if start < @first {
    @counts = List.filled(@first - start, u32(0)) + @counts
    @first = start
  } else {
    @counts.grow_to(start + spread_step - @first, 0)
  }
}

// Returns the highest level that at least `quorum` histories reached.
pub fn Spread.assured(self, quorum: Int) -> Int {
  var reached = 0
  for at, count in reverse @counts {
    reached += count
    if reached >= quorum { return @first + at }
  }

  panic("a quorum is no more than all the histories")
}

// What a study counts over its histories.
import ./cable { Cable }
import ./snr { Level }

pub data Findings {
  as_is: Tally,
  spreads: List<Spread>,  // of the histories as they are, for each wavelength
  repaired: List<Tally>,  // with one more repair in each span, or empty if none was tried
}

pub data Tally {
  // The number of histories that qualify, by wavelength and then by rate in the file's order.
  qualified: List<List<Int>>,
  level_sum: Int = 0,  // of every wavelength in every history
}

// The histories of a cable in service that keep a rate, by qualifying for it on every judged day so
// far.
pub data Kept {
  to_day: List<List<List<Int>>>,  // by judged day, then by wavelength and then by rate
  every_contract: Int,
} where never_rise(to_day)  // The proofs about sales rely on this.

fn never_rise(to_day: [List<List<Int>>]) -> Bool {
  every day in 1..to_day.size {
    (earlier, later) = (to_day[day - 1], to_day[day])
    later.size == earlier.size and every channel in 0..later.size {
      later[channel].size == earlier[channel].size
        and every rate in 0..later[channel].size { later[channel][rate] <= earlier[channel][rate] }
    }
  }
}

// How many histories ended at each level, for one wavelength. It covers just the levels from the
// lowest that was seen to the highest, which are seldom more than a few hundred.
pub type Spread { first: Int = 0, counts: List<u32> = [] }

// A spread grows by this many levels at a time, so that it's seldom moved.
const spread_step = 64

// Returns the lowest level that qualifies for each rate: its own SNR, plus the owners' margin.
pub fn needs_of(described: Cable) -> List<Level> {
  described.rates.map(rate => i32((rate.snr_db + described.margin_db).units))
}

pub fn Tally.new(channel_count: Size, rate_count: Size) -> Tally {
  Tally { qualified: List.filled(channel_count, List.filled(rate_count, 0)) }
}

pub fn Findings.new(channel_count: Size, rate_count: Size, repair_count: Size) -> Findings {
  blank = Tally(channel_count, rate_count)
  Findings {
    as_is: blank,
    spreads: List.filled(channel_count, Spread {}),
    repaired: List.filled(repair_count, blank),
  }
}

// Adds in the findings from other histories of the same study.
pub fn Findings.merge(edit self, other: Findings) {
  @as_is.merge(other.as_is)
  for span, repaired in other.repaired { @repaired[span].merge(repaired) }
  for channel, spread in other.spreads { @spreads[channel].merge(spread) }
}

fn Tally.merge(edit self, other: Tally) {
  @level_sum += other.level_sum
  for channel, counts in other.qualified {
    for rate, count in counts { @qualified[channel][rate] += count }
  }
}

// The number of histories that ended at this level or above.
pub spec fn Spread.reaching(self, level: Int) -> Int {
  @counts[min(max(level - @first, 0), @counts.size)..].sum()
}

pub spec fn Spread.assures(self, level: Int, quorum: Int) -> Bool {
  @reaching(level) >= quorum and @reaching(level + 1) < quorum
}

pub fn Spread.new() -> Spread {
  claim every level: Int { result.reaching(level) == 0 }

  Spread {}
}

pub fn Spread.merge(edit self, other: Spread) {
  claim every level: Int {
    @reaching(level) == (old self).reaching(level) + other.reaching(level)
  }

  for at, count in other.counts {
    invariant every level: Int {
      @reaching(level)
        == (old self).reaching(level) + other.counts[min(max(level - other.first, 0), at)..at].sum()
    }

    @add(other.first + at, count)
  }
}

pub fn Spread.add(edit self, level: Int, histories: u32) {
  claim every other: Int {
    @reaching(other) == (old self).reaching(other) + if level >= other { histories } else { 0 }
  }

  if not @first <= level < @first + @counts.size { @widen_to(level) }
  @counts[level - @first] += histories
}

fn Spread.widen_to(edit self, level: Int) {
  claim every other: Int { @reaching(other) == (old self).reaching(other) }

  start = level - level.floor_mod(spread_step)
  if @counts.is_empty() { @first = start }
  if start < @first {
    @counts = List.filled(@first - start, u32(0)) + @counts
    @first = start
  } else {
    @counts.grow_to(start + spread_step - @first, 0)
  }
}

// Returns the highest level that at least `quorum` histories reached.
pub fn Spread.assured(self, quorum: Int) -> Int {
  claim if quorum > 0 { @assures(result, quorum) }

  var reached = 0
  for at, count in reverse @counts {
    reached += count
    if reached >= quorum { return @first + at }
  }

  panic("a quorum is no more than all the histories")
}

// Follows histories exactly, with one in each SIMD lane, and counts them.
part lanes_in_service, proofs/lanes

import cpu/simd512
import ./blocks { Block }
import ./chain { Chain }
import ./crew
import ./history { Sample }
import ./light { LevelRow, Light, in_every_lane, quick_levels_are_right }
import ./plain
import ./rows { LaneCount, Lanes, first_lanes, has_lane, lanes_where, width }
import ./service { Service }
import ./snr { Level }
import ./studies { Outcome, ServiceStudy, Study }
import ./tally { Findings, Kept, Spread, Tally }

// What one core has counted. It's Findings in half the memory.
pub type Counter {
  spans: List<Int> where are_rising(it),  // where a repair is tried
  rate_count: Size,
  needs: List<LevelRow>,    // with a rate in each lane
  earlier: List<LevelRow>,  // each wavelength's worst level before the last day
  runs: List<Run>,          // for each of the spans, and then one with no repair
  ceilings: List<Level>,    // A spread counts any higher level as this. With none, it isn't kept.
  spreads: List<Spread>,
}

data Run {
  qualified: List<[u32; width]>,  // by wavelength and then by row of needs
  level_sum: Int = 0,
}

fn are_rising(spans: [Int]) -> Bool {
  every i in 1..spans.size { spans[i - 1] < spans[i] }
}

// The histories are split into `parts`, which run at the same time. Findings are whole numbers, so
// the split can't change them. Each part keeps its own, so more parts than cores only cost memory.
pub fn study(
  chain: Chain,
  sample: Sample,
  needs: [Level],
  tries_repairs: Bool,
  parts: Int,
) -> Findings {
  proved require parts > 0

  tested claim same as plain.study

  blank = Counter.of_all(chain, first_day_levels(chain), needs, tries_repairs)
  count_all(blank, chain, sample, parts)
}

// Tries a repair in just these spans, which are in rising order. The findings have no spreads.
pub fn study_spans(
  chain: Chain,
  sample: Sample,
  needs: [Level],
  spans: [Int],
  parts: Int,
) -> Findings {
  proved require parts > 0

  count_all(Counter(first_day_levels(chain), needs, spans, ceilings: []), chain, sample, parts)
}

fn count_all(take blank: Counter, chain: Chain, sample: Sample, parts: Int) -> Findings {
  proved require parts > 0

  block_count = blocks.count_in(sample)
  var idle = List.filled(min(parts, block_count) - 1, blank)
  idle.push(blank)
  var finished = crew.share(idle, block_count, (edit counter, number) => {
    counter.add(chain, Block.draw(chain, sample, number))
  })

  var all = finished.pop() else panic("there's a part")
  for counter in take finished { all.merge(counter) }
  all.findings()
}

pub fn Counter.new(earlier: [Level], needs: [Level], spans: [Int], ceilings: [Level]) -> Counter {
  need_rows = needs.chunks(width).map(some_needs => {
    var padded = [i32(0); width]
    for k, need in some_needs { padded[k] = need }
    padded
  })

  blank = Run { qualified: List.filled(earlier.size * need_rows.size, [0; width]) }
  Counter {
    spans,
    rate_count: needs.size,
    needs: need_rows,
    earlier: in_every_lane(earlier),
    runs: List.filled(spans.size + 1, blank),
    ceilings,
    spreads: List.filled(ceilings.size, Spread()),
  }
}

// Returns a counter that keeps whole spreads, and tries a repair in every span or in none.
fn Counter.of_all(chain: Chain, earlier: [Level], needs: [Level], tries_repairs: Bool) -> Counter {
  repair_count = if tries_repairs { chain.stages.size } else { 0 }
  ceilings = List.filled(chain.channel_count, Level(snr.highest))
  Counter(earlier, needs, List.filled_by(repair_count, span => span), ceilings)
}

fn Counter.merge(edit self, other: Counter) {
  for i, run in other.runs { @runs[i].merge(run) }
  for channel, spread in other.spreads { @spreads[channel].merge(spread) }
}

fn Run.merge(edit self, other: Run) {
  @level_sum += other.level_sum
  for i, counts in other.qualified {
    for k in 0..width { @qualified[i][k] += counts[k] }
  }
}

pub fn Counter.findings(take self) -> Findings {
  as_is = @tally_of(@runs[@spans.size])
  repaired = List.filled_by(@spans.size, run => @tally_of(@runs[run]))
  Findings { as_is, repaired, spreads: take @spreads }
}

fn Counter.tally_of(self, counted: Run) -> Tally {
  qualified = List.filled_by(@earlier.size, channel => {
    first = channel * @needs.size
    List.filled_by(@rate_count, rate => Int(counted.qualified[first + rate / width][rate % width]))
  })

  Tally { qualified, level_sum: counted.level_sum }
}

// Returns each wavelength's level when a cable with no log is new.
pub fn first_day_levels(chain: Chain) -> List<Level> {
  var light = Light.launch(chain)
  light.travel(chain, Block.of_one(history.first_day(chain)), 0, chain.stages.size)
  light.levels(unjudged(chain)).map(levels => levels[0])
}

// Returns the worst levels so far, before any day has been judged.
fn unjudged(chain: Chain) -> List<LevelRow> {
  List.filled(chain.channel_count, [snr.highest; width])
}

// The plain version's level for one wavelength in one lane's history, with a repair in that span.
spec fn plain_level(
  chain: Chain,
  block: Block,
  repair: Int,
  earlier: [LevelRow],
  channel: Int,
  lane: Int,
) -> Int {
  require block.wear.size == chain.stages.size, earlier.size == chain.channel_count
  require 0 <= channel < earlier.size, 0 <= lane < width

  wear = plain.with_repair(chain, block.history(lane), repair)
  min(plain.level_at_end(chain, wear, channel), earlier[channel][lane])
}

// Each count has risen by the number of live histories that reach its need, and the sum by all
// their levels.
spec fn Run.has_added(
  self,
  before: Run,
  earlier: [LevelRow],
  needs: [LevelRow],
  chain: Chain,
  block: Block,
  repair: Int,
) -> Bool {
  opaque
  block.wear.size == chain.stages.size
    and earlier.size == chain.channel_count
    and @qualified.size == earlier.size * needs.size
    and before.qualified.size == @qualified.size
    and @level_sum
      == before.level_sum + range_list(0, block.live).sum(
        lane => range_list(0, earlier.size)
          .sum(channel => plain_level(chain, block, repair, earlier, channel, lane))
      )
    and every at in 0..@qualified.size {
      every k in 0..width {
        (channel, need) = (at / needs.size, needs[at % needs.size][k])
        @qualified[at][k]
          == before.qualified[at][k] + range_list(0, block.live)
            .count(lane => plain_level(chain, block, repair, earlier, channel, lane) >= need)
      }
    }
}

// `runs` are this counter's, with the block added to the first `count` of them.
spec fn Counter.has_added(self, runs: [Run], count: Int, chain: Chain, block: Block) -> Bool {
  runs.size == @runs.size and every i in 0..runs.size {
    repair = @spans.get(i) else chain.stages.size
    if i < count {
      runs[i].has_added(@runs[i], @earlier, @needs, chain, block, repair)
    } else {
      identical(runs[i], @runs[i])
    }
  }
}

pub fn Counter.add(edit self, chain: Chain, block: Block) {
  require block.wear.size == chain.stages.size, @earlier.size == chain.channel_count
  require @runs.size == @spans.size + 1
  require @spans.is_empty() or (0 <= @spans[0] and @spans[@spans.size - 1] < chain.stages.size)

  // Each run counts the block's histories as the plain version would, with that run's repair.
  claim if quick_levels_are_right() { (old self).has_added(@runs, @runs.size, chain, block) }

  // A repair changes nothing before its span, so its run branches off from the light as it is
  // there. A branch travels with that light until the next one starts, and then those two go on
  // together.
  end = chain.stages.size
  var light = Light.launch(chain), reached = 0
  prove every i in 0..@spans.size { @spans[0] <= @spans[i] <= @spans[@spans.size - 1] }
  for pair in 0..@spans.size.ceil_div(2) {
    invariant reached == if pair == 0 { 0 } else { @spans.get(2 * pair - 1) else end }
    invariant light.is_at(reached, chain, block, end)
    invariant if quick_levels_are_right() {
      (old self).has_added(@runs, min(2 * pair, @spans.size), chain, block)
    }

    i = 2 * pair
    prove 0 <= reached <= @spans[i] < end
    light.travel(chain, block, reached, @spans[i])
    var first = copy light
    first.cross_repaired(chain, block, @spans[i])
    light.travel(chain, block, @spans[i], @spans[i] + 1)

    reached = @spans.get(i + 1) else end
    prove @spans[i] < reached <= end and (reached < end) == (i + 1 < @spans.size)
    light.travel_with(edit first, chain, block, @spans[i] + 1, reached)
    if reached < end {
      var second = copy light
      second.cross_repaired(chain, block, reached)
      first.travel(chain, block, reached, reached + 1)
      first.travel_with(edit second, chain, block, reached + 1, end)
      _ = @runs[i + 1].add(second, @earlier, @needs, chain, block, proof_only(reached))
    }

    _ = @runs[i].add(first, @earlier, @needs, chain, block, proof_only(@spans[i]))
  }

  light.travel(chain, block, reached, end)
  levels = @runs[@spans.size].add(light, @earlier, @needs, chain, block, proof_only(end))
  for channel, edit spread in @spreads {
    for level in levels[channel][..block.live] { spread.add(min(level, @ceilings[channel]), 1) }
  }
}

// Counts the light at the far end, and returns its levels.
fn Run.add(
  edit self,
  light: Light,
  earlier: [LevelRow],
  needs: [LevelRow],
  chain: Chain,
  block: Block,
  repair: ProofOnly<Int>,
) -> List<LevelRow> {
  require earlier.size == chain.channel_count
  proved require light.is_at(chain.stages.size, chain, block, repair)

  claim if quick_levels_are_right() { @has_added(old self, earlier, needs, chain, block, repair) }
  claim result.size == earlier.size
  claim if quick_levels_are_right() {
    every channel in 0..result.size {
      every lane in 0..width {
        result[channel][lane] == plain_level(chain, block, repair, earlier, channel, lane)
      }
    }
  }

  levels = light.levels(earlier)
  @count(levels, needs, block.live)
  prove if quick_levels_are_right() {
    @has_added(old self, earlier, needs, chain, block, repair)
  } by {
    levels_are_plain(old self, self, light, levels, earlier, needs, chain, block, repair)
  }

  levels
}

simd fn Run.count(edit self, levels: [LevelRow], needs: [LevelRow], live: LaneCount) {
  require @qualified.size == levels.size * needs.size

  claim @has_counted(old self, levels, needs, live)

  simd512.enable()
  var sums = [0; width], at = 0
  for channel, row in levels {
    invariant at == channel * needs.size and @level_sum == old @level_sum
    invariant are_counted(@qualified, old @qualified, at, levels, needs, live)
    invariant every k in 0..width { sums[k] == levels[..channel].sum(row => row[k]) }

    for k in 0..width { sums[k] += row[k] }
    for group, some_needs in needs {
      invariant at == channel * needs.size + group and @level_sum == old @level_sum
      invariant are_counted(@qualified, old @qualified, at, levels, needs, live)

      passed = count_passes(row, some_needs, live)
      var counts = @qualified[at]
      for k in 0..width { counts[k] += passed[k] }
      prove at / needs.size == channel and at % needs.size == group
      @qualified[at] = counts
      at += 1
    }
  }

  @level_sum += sums[..live].sum()
}

// Returns how many of the live levels reach each need.
inline fn count_passes(levels: LevelRow, needs: LevelRow, live: LaneCount) -> [u32; width] {
  claim every k in 0..width { result[k] == passes(levels, needs[k], live) }

  var passed = [u32(0); width]
  for level in levels[..live] {
    for k in 0..width { passed[k] += u32(level >= needs[k]) }
  }

  passed
}

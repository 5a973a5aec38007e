// Follows histories exactly, with one in each SIMD lane, and counts them.
import cpu/simd512
import ./blocks { Block }
import ./chain { Chain }
import ./crew
import ./history { Sample }
import ./light { LevelRow, Light }
import ./plain
import ./rows { LaneCount, first_lanes, lanes_where, width }
import ./snr { Level }
import ./tally { Findings, Spread, Tally }

// What one core has counted. It's Findings in half the memory.
pub type Counter {
  spans: List<Int>,  // where a repair is tried, in rising order
  rate_count: Size,
  needs: List<LevelRow>,  // with a rate in each lane
  when_new: List<Level>,
  // by run, wavelength and rate. The last run is the one with no repair.
  qualified: List<[u32; width]>,
  level_sums: List<Int>,  // by run
  ceilings: List<Level>,  // A spread counts any higher level as this. With none, it isn't kept.
  spreads: List<Spread>,
}

// The histories are split into `parts`, which run at the same time. Findings are whole numbers, so
// the split can't change them. Each part keeps its own, so more parts than cores only cost memory.
pub fn study(
  chain: Chain,
  sample: Sample,
  needs: [Level],
  tries_repairs: Bool,
  parts: Int,
) -> Findings {
  proved require parts > 0

  tested claim same as plain.study

  repair_count = if tries_repairs { chain.stages.size } else { 0 }
  ceilings = List.filled(chain.channel_count, Level(snr.highest))
  count_all(
    Counter(chain, needs, List.filled_by(repair_count, span => span), ceilings),
    chain,
    sample,
    parts,
  )
}

// Tries a repair in just these spans, which are in rising order. The findings have no spreads.
pub fn study_spans(
  chain: Chain,
  sample: Sample,
  needs: [Level],
  spans: [Int],
  parts: Int,
) -> Findings {
  proved require parts > 0

  count_all(Counter(chain, needs, spans, ceilings: []), chain, sample, parts)
}

fn count_all(take blank: Counter, chain: Chain, sample: Sample, parts: Int) -> Findings {
  proved require parts > 0

  block_count = blocks.count_in(sample)
  var idle = List.filled(min(parts, block_count) - 1, blank)
  idle.push(blank)
  var finished = crew.share(idle, block_count, (edit counter, number) => {
    counter.add(chain, Block.draw(chain, sample, number))
  })

  var all = finished.pop() else panic("there's a part")
  for counter in take finished { all.merge(counter) }
  all.findings()
}

pub fn Counter.new(chain: Chain, needs: [Level], spans: [Int], ceilings: [Level]) -> Counter {
  need_rows = needs.chunks(width).map(some_needs => {
    var padded = [i32(0); width]
    for k, need in some_needs { padded[k] = need }
    padded
  })

  runs = spans.size + 1
  Counter {
    spans,
    rate_count: needs.size,
    needs: need_rows,
    when_new: first_day_levels(chain),
    qualified: List.filled(runs * chain.channel_count * need_rows.size, [0; width]),
    level_sums: List.filled(runs, 0),
    ceilings,
    spreads: List.filled(ceilings.size, Spread()),
  }
}

fn Counter.merge(edit self, other: Counter) {
  for i, counts in other.qualified {
    for k in 0..width { @qualified[i][k] += counts[k] }
  }

  for run, sum in other.level_sums { @level_sums[run] += sum }
  for channel, spread in other.spreads { @spreads[channel].merge(spread) }
}

pub fn Counter.findings(take self) -> Findings {
  as_is = @tally_of(@spans.size)
  repaired = List.filled_by(@spans.size, run => @tally_of(run))
  Findings { as_is, repaired, spreads: take @spreads }
}

fn Counter.tally_of(self, run: Int) -> Tally {
  qualified = List.filled_by(@when_new.size, channel => {
    first = (run * @when_new.size + channel) * @needs.size
    List.filled_by(@rate_count, rate => Int(@qualified[first + rate / width][rate % width]))
  })

  Tally { qualified, level_sum: @level_sums[run] }
}

pub fn first_day_levels(chain: Chain) -> List<Level> {
  var light = Light.launch(chain)
  light.travel(chain, Block.of_one(history.first_day(chain)), 0, chain.stages.size)
  light.levels(List.filled(chain.channel_count, snr.highest)).map(levels => levels[0])
}

pub fn Counter.add(edit self, chain: Chain, block: Block) {
  // A repair changes nothing before its span, so its run branches off from the light as it is
  // there. A branch travels with that light until the next one starts, and then those two go on
  // together.
  end = chain.stages.size
  var light = Light.launch(chain), reached = 0
  for i in 0..@spans.size by 2 {
    light.travel(chain, block, reached, @spans[i])
    var first = copy light
    first.cross_repaired(chain, block, @spans[i])
    light.travel(chain, block, @spans[i], @spans[i] + 1)

    reached = @spans.get(i + 1) else end
    light.travel_with(edit first, chain, block, @spans[i] + 1, reached)
    if reached < end {
      var second = copy light
      second.cross_repaired(chain, block, reached)
      first.travel(chain, block, reached, reached + 1)
      first.travel_with(edit second, chain, block, reached + 1, end)
      @count(i + 1, second.levels(@when_new), block.live)
    }

    @count(i, first.levels(@when_new), block.live)
  }

  light.travel(chain, block, reached, end)
  levels = light.levels(@when_new)
  @count(@spans.size, levels, block.live)
  for channel, edit spread in @spreads {
    for level in levels[channel][..block.live] { spread.add(min(level, @ceilings[channel]), 1) }
  }
}

simd fn Counter.count(edit self, run: Int, levels: [LevelRow], live: LaneCount) {
  simd512.enable()
  var sums = [0; width], at = run * levels.size * @needs.size
  for row in levels {
    for k in 0..width { sums[k] += row[k] }
    for needs in @needs {
      var passed = [u32(0); width]
      for level in row[..live] {
        for k in 0..width { passed[k] += u32(level >= needs[k]) }
      }

      var counts = @qualified[at]
      for k in 0..width { counts[k] += passed[k] }
      @qualified[at] = counts
      at += 1
    }
  }

  @level_sums[run] += sums[..live].sum()
}

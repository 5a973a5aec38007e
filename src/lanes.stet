// The fast version of the simulation, which carries one history in each SIMD lane.
import ./blocks { Block }
import ./chain { Chain }
import ./crew
import ./history { Sample }
import ./light { LevelRow, Light }
import ./plain
import ./rows { LaneCount, first_lanes, lanes_where, width }
import ./snr { Level }
import ./tally { Findings, Tally }

// The histories are split into `parts`, which run at the same time. Findings are whole numbers, so
// the split can't change them. Each part keeps its own, so more parts than cores only cost memory.
pub fn study(
  chain: Chain,
  sample: Sample,
  needs: [Level],
  tries_repairs: Bool,
  parts: Int,
) -> Findings {
  proved require parts > 0

  tested claim same as plain.study

  repair_count = if tries_repairs { chain.stages.size } else { 0 }
  study_spans(chain, sample, needs, List.filled_by(repair_count, span => span), parts)
}

// Tries a repair in just these spans, which are in rising order, and has a tally for each.
pub fn study_spans(
  chain: Chain,
  sample: Sample,
  needs: [Level],
  spans: [Int],
  parts: Int,
) -> Findings {
  proved require parts > 0

  when_new = first_day_levels(chain)
  blank = Findings(chain.channel_count, needs.size, spans.size)
  block_count = blocks.count_in(sample)
  var finished = crew.share(
    List.filled(min(parts, block_count), blank),
    block_count,
    (edit findings, number) => {
      study_block(edit findings, chain, Block.draw(chain, sample, number), when_new, needs, spans)
    },
  )

  var all = finished.pop() else panic("there's a part")
  for findings in finished { all.merge(findings) }
  all
}

pub fn first_day_levels(chain: Chain) -> List<Level> {
  var light = Light.launch(chain)
  light.travel(chain, Block.of_one(history.first_day(chain)), 0, chain.stages.size)
  light.levels(List.filled(chain.channel_count, snr.highest)).map(levels => levels[0])
}

pub fn study_block(
  edit findings: Findings,
  chain: Chain,
  block: Block,
  when_new: [Level],
  needs: [Level],
  spans: [Int],
) {
  // A repair changes nothing before its span, so its run branches off from the light as it is
  // there. A branch travels with that light until the next one starts, and then those two go on
  // together.
  end = chain.stages.size
  var light = Light.launch(chain), reached = 0
  for i in 0..spans.size by 2 {
    light.travel(chain, block, reached, spans[i])
    var first = copy light
    first.cross_repaired(chain, block, spans[i])
    light.travel(chain, block, spans[i], spans[i] + 1)

    reached = spans.get(i + 1) else end
    light.travel_with(edit first, chain, block, spans[i] + 1, reached)
    if reached < end {
      var second = copy light
      second.cross_repaired(chain, block, reached)
      first.travel(chain, block, reached, reached + 1)
      first.travel_with(edit second, chain, block, reached + 1, end)
      count(edit findings.repaired[i + 1], second.levels(when_new), block.live, needs)
    }

    count(edit findings.repaired[i], first.levels(when_new), block.live, needs)
  }

  light.travel(chain, block, reached, end)
  levels = light.levels(when_new)
  count(edit findings.as_is, levels, block.live, needs)
  for channel, row in levels {
    for level in row[..block.live] { findings.spreads[channel].add(level, 1) }
  }
}

simd fn count(edit counts: Tally, levels: [LevelRow], live: LaneCount, needs: [Level]) {
  var sums = [0; width]
  for channel, edit qualified in counts.qualified {
    row = copy levels[channel]
    for k in 0..width { sums[k] += row[k] }
    for rate, edit passed in qualified[..needs.size] {
      passed += (lanes_where(k => row[k] >= needs[rate]) & first_lanes(live)).count_ones()
    }
  }

  counts.level_sum += sums[..live].sum()
}

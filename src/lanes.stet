// The fast version of the simulation, which carries one history in each SIMD lane.
import ./blocks { Block }
import ./chain { Chain }
import ./crew
import ./history { Sample }
import ./light { LevelRow, Light }
import ./plain
import ./rows { width }
import ./snr { Level }
import ./tally { Findings, Tally }

// The histories are split into `parts`, which run at the same time. Findings are whole numbers, so
// the split can't change them. Each part keeps its own, so more parts than cores only cost memory.
pub fn study(
  chain: Chain,
  sample: Sample,
  needs: [Level],
  tries_repairs: Bool,
  parts: Int,
) -> Findings {
  proved require parts > 0

  tested claim same as plain.study

  repair_count = if tries_repairs { chain.stages.size } else { 0 }
  study_spans(chain, sample, needs, List.filled_by(repair_count, span => span), parts)
}

// Tries a repair in just these spans, which are in rising order, and has a tally for each.
pub fn study_spans(
  chain: Chain,
  sample: Sample,
  needs: [Level],
  spans: [Int],
  parts: Int,
) -> Findings {
  proved require parts > 0

  when_new = first_day_levels(chain)
  blank = Findings(chain.channel_count, needs.size, spans.size)
  block_count = blocks.count_in(sample)
  var finished = crew.share(
    List.filled(min(parts, block_count), blank),
    block_count,
    (edit findings, number) => {
      study_block(edit findings, chain, Block.draw(chain, sample, number), when_new, needs, spans)
    },
  )

  var all = finished.pop() else panic("there's a part")
  for findings in finished { all.merge(findings) }
  all
}

pub fn first_day_levels(chain: Chain) -> List<Level> {
  var light = Light.launch(chain)
  light.travel(chain, Block.of_one(history.first_day(chain)), 0, chain.stages.size)
  light.levels(List.filled(chain.channel_count, snr.highest)).map(levels => levels[0])
}

pub fn study_block(
  edit findings: Findings,
  chain: Chain,
  block: Block,
  when_new: [Level],
  needs: [Level],
  spans: [Int],
) {
  var light = Light.launch(chain), reached = 0
  for i, span in spans {
    light.travel(chain, block, reached, span)
    reached = span

    // A repair changes nothing before its span, so its run branches off from the light as it is
    // here.
    var branch = copy light
    branch.finish_with_repair(chain, block, span)
    count(edit findings.repaired[i], branch.levels(when_new), block.live, needs)
  }

  light.travel(chain, block, reached, chain.stages.size)
  levels = light.levels(when_new)
  count(edit findings.as_is, levels, block.live, needs)
  for channel, row in levels {
    for level in row[..block.live] { findings.spreads[channel].add(level, 1) }
  }
}

simd fn count(edit counts: Tally, levels: [LevelRow], live: Int, needs: [Level]) {
  require 1 <= live <= width

  live_lanes = (u32(1) << live) - 1
  for channel, row in levels {
    for level in row[..live] { counts.level_sum += level }
    for rate, need in needs {
      var passing: u32 = 0
      for k in 0..width {
        passing |= if row[k] >= need { u32(1) << k } else { 0 }
      }

      counts.qualified[channel][rate] += (passing & live_lanes).count_ones()
    }
  }
}

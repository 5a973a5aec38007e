// Works out the least that each span's tally could be, with one more repair there. The bounds
// settle most repairs. Those that may cost a wavelength its offer are followed exactly, so the
// counts are exact for every rate that needs no more than the offer does.
import ./blocks { Block }
import ./crew
import ./history { Sample }
import ./light { Light, in_every_lane }
import ./model { Model }
import ./repair_bounds { Bounder, Setup }
import ./rows { for_each_lane, lanes_where, width }
import ./snr { Level }
import ./studies { Study }
import ./tally { Tally }

pub type Screening {
  pub readonly level_sums: List<Int>,  // at least, for each span
  pub readonly followed: Int = 0,      // the number of repairs that the bounds left in doubt
  // The histories that miss a rate, by wavelength and rate, and then by span.
  misses: Map<(Int, Int), List<u32>> = Map(),
}

// The number of histories that are known to miss a rate, with one more repair in this span.
pub spec fn Screening.missed(self, channel: Int, rate: Int, span: Int) -> Int {
  misses = @misses.get((channel, rate)) else return 0
  misses.get(span) else 0
}

// One core's share of the histories.
data Part {
  found: Screening,
  bounder: Bounder,
  waiting: Block,  // repaired histories to be followed exactly, once they fill the block
  waiting_spans: [Int; width] = [0; width],
}

pub fn run(asked: Study, model: Model, setup: Setup, sample: Sample, parts: Int) -> Screening {
  proved require parts > 0

  var all = Screening { level_sums: List.filled(model.stage_count, 0) }
  idle = List.filled_by(parts, _ => Part {
    found: all,
    bounder: Bounder(model),
    waiting: Block.empty(asked.chain),
  })

  var finished = crew.share(idle, blocks.count_in(sample), (edit part, number) => {
    part.add(asked, model, setup, Block.draw(asked.chain, sample, number))
  })

  for edit part in finished {
    part.follow_waiting(asked, setup)
    all.merge(part.found)
  }

  all
}

// Returns no more than the tally that a repair in this span would leave.
pub fn Screening.least_tally(self, asked: Study, setup: Setup, span: Int) -> Tally {
  // Misses are only looked for up to the offer's need, so no history is counted for a higher one.
  claim result.qualified.size == setup.offered_needs.size
    and every channel, counts in result.qualified {
      counts.size == asked.needs.size and every rate, need in asked.needs {
        counts[rate]
          == if need > setup.offered_needs[channel] {
            0
          } else {
            asked.sample.size - @missed(channel, rate, span)
          }
      }
    }

  qualified = List.filled_by(setup.offered_needs.size, channel => {
    List.filled_by(asked.needs.size, rate => {
      if asked.needs[rate] > setup.offered_needs[channel] { return 0 }
      misses = @misses.get((channel, rate)) else return asked.sample.size
      asked.sample.size - misses[span]
    })
  })

  Tally { qualified, level_sum: @level_sums[span] }
}

fn Screening.merge(edit self, other: Screening) {
  @followed += other.followed
  for span, sum in other.level_sums { @level_sums[span] += sum }
  for (channel, rate), misses in other.misses {
    for span, count in misses { @add_misses(channel, rate, span, count) }
  }
}

fn Screening.add_misses(edit self, channel: Int, rate: Int, span: Int, count: u32) {
  claim every c: Int {
    every r: Int {
      every s: Int {
        @missed(c, r, s)
          == (old self).missed(c, r, s) + if (c, r, s) == (channel, rate, span) { count } else { 0 }
      }
    }
  }

  span_count = @level_sums.size
  @misses.get_or_insert_by((channel, rate), () => List.filled(span_count, 0))[span] += count
}

// Counts a history as missing each rate that needs more than its level, up to the `offered` need.
fn Screening.add_level(
  edit self,
  channel: Int,
  span: Int,
  level: Level,
  needs: [Level],
  offered: Int,
) {
  claim @has_added_level(old self, channel, span, level, needs, offered)

  for rate, need in needs {
    if level < need <= offered { @add_misses(channel, rate, span, 1) }
  }
}

spec fn Screening.has_added_level(
  self,
  before: Screening,
  channel: Int,
  span: Int,
  level: Int,
  needs: [Level],
  offered: Int,
) -> Bool {
  every c: Int {
    every r: Int {
      every s: Int {
        is_miss =
          c == channel and s == span and needs.get(r) is some(need) and level < need <= offered
        @missed(c, r, s) == before.missed(c, r, s) + if is_miss { 1 } else { 0 }
      }
    }
  }
}

fn Part.add(edit self, asked: Study, model: Model, setup: Setup, block: Block) {
  @bounder.bound(model, setup, block)
  for span, stage in asked.chain.stages {
    outlook = @bounder.outlooks[span]
    @found.level_sums[span] += outlook.level_sum
    for_each_lane(block.live_lanes() & ~outlook.settled, lane => {
      free = @waiting.live
      @waiting.add_lane(block, lane)
      @waiting.wear[span].transmission[free] *= stage.worst_repair
      @waiting_spans[free] = span
      if @waiting.live == width { @follow_waiting(asked, setup) }
    })
  }
}

simd fn Part.follow_waiting(edit self, asked: Study, setup: Setup) {
  var light = Light.launch(asked.chain), sums = [0; width]
  light.travel(asked.chain, @waiting, 0, asked.chain.stages.size)
  for channel, levels in light.levels(in_every_lane(setup.when_new)) {
    for k in 0..width { sums[k] += levels[k] }

    offered = setup.offered_needs[channel]
    for_each_lane(lanes_where(k => levels[k] < offered) & @waiting.live_lanes(), k => {
      @found.add_level(channel, @waiting_spans[k], levels[k], asked.needs, offered)
    })
  }

  for k in 0..@waiting.live { @found.level_sums[@waiting_spans[k]] += sums[k] }
  @found.followed += @waiting.live
  @waiting.live = 0
}

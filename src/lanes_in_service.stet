// Follows the histories of a cable in service through every judged day, with one in each SIMD lane.
//
// Estimates aren't used. They bound one day's levels against a cap that all histories share, and
// here each history has its own, which takes a run for every earlier day to find.
part of lanes

// What one core has counted.
type ServiceCounter {
  at_end: Counter,  // of the last day, as it is and with each repair
  kept: List<Run>,  // for each judged day, of the worst levels up to and including it
  every_contract: Int = 0,
}

// A running contract, as the level that a wavelength has to keep.
data Promise { channel: Size, need: Level, judged_to: Size }

// The histories are split into `parts`, as in `study`.
pub fn outcome_in_service(in_service: ServiceStudy, parts: Int) -> Outcome {
  proved require parts > 0

  ServiceStudy { service, days, study: asked } = in_service
  promises = promises_of(service, asked.needs)
  block_count = blocks.count_in(asked.sample)
  idle = List.filled_by(min(parts, block_count), _ => ServiceCounter(asked, days.size))
  var finished = crew.share(idle, block_count, (edit counter, number) => {
    counter.add(asked.chain, days.map(day => Block.draw(day, asked.sample, number)), promises)
  })

  var all = finished.pop() else panic("there's a part")
  for counter in take finished { all.merge(counter) }

  to_day = all.kept.map(run => all.at_end.tally_of(run).qualified)
  kept = Kept { to_day, every_contract: all.every_contract }
  in_service.outcome((take all.at_end).findings(), kept)
}

fn promises_of(service: Service, needs: [Level]) -> List<Promise> {
  var promises = List<Promise>()
  for channel, sold in service.contracts {
    contract = sold else continue
    promises.push(Promise { channel, need: needs[contract.rate], judged_to: contract.judged_to })
  }

  promises
}

fn ServiceCounter.new(asked: Study, day_count: Size) -> ServiceCounter {
  // Each history has its own earlier levels, which `add` finds.
  earlier = List.filled(asked.chain.channel_count, Level(snr.highest))
  at_end = Counter.of_all(asked.chain, earlier, asked.needs, tries_repairs: asked.span_count > 0)
  kept = List.filled(day_count, at_end.runs[0])
  ServiceCounter { at_end, kept }
}

fn ServiceCounter.merge(edit self, other: ServiceCounter) {
  @at_end.merge(other.at_end)
  for day, run in other.kept { @kept[day].merge(run) }
  @every_contract += other.every_contract
}

// `days` has the same block of histories, as it stands on each judged day.
fn ServiceCounter.add(edit self, chain: Chain, days: [Block], promises: [Promise]) {
  require days.size == @kept.size, days.size > 0
  require every promise in promises { promise.channel < chain.channel_count }
  require every block in days { block.wear.size == chain.stages.size }

  // Each day counts the histories that reach a need on that day and on every earlier one.
  claim if quick_levels_are_right() {
    every day in 0..days.size {
      @kept[day].has_kept((old @kept)[day], old @at_end.needs, chain, days, day)
    }
  }

  // The last day and its repairs are counted against the worst of all the days before it.
  claim if quick_levels_are_right() { are_worst(@at_end.earlier, chain, days, days.size - 1) }

  claim if quick_levels_are_right() {
    @every_contract
      == old @every_contract + range_list(0, days[0].live)
        .count(lane => are_all_kept(promises, chain, days, days.size, lane))
  }

  var worst = unjudged(chain), holding = days[0].live_lanes()
  for day in 0..days.size {
    invariant if quick_levels_are_right() and day == days.size {
      are_worst(@at_end.earlier, chain, days, day - 1)
    }

    invariant if quick_levels_are_right() {
      every lane in 0..width {
        has_lane(holding, lane)
          == (lane < days[0].live and are_all_kept(promises, chain, days, day, lane))
      }
    }

    if day == days.size - 1 { @at_end.earlier = worst }
    worst = @kept[day].add_day(worst, @at_end.needs, chain, days, day)
    holding = still_holding(holding, promises, worst, day)
  }

  @every_contract += count_lanes(holding, days[0].live)
  @at_end.add(chain, days[days.size - 1])
}

// Counts the worst levels up to and including this day, and returns them.
fn Run.add_day(
  edit self,
  earlier: [LevelRow],
  needs: [LevelRow],
  chain: Chain,
  days: [Block],
  day: Size,
) -> List<LevelRow> {
  require day < days.size, earlier.size == chain.channel_count
  proved require every block in days { block.wear.size == chain.stages.size }
  proved require if quick_levels_are_right() { are_worst(earlier, chain, days, day) }

  claim result.size == earlier.size
  claim if quick_levels_are_right() { are_worst(result, chain, days, day + 1) }
  claim if quick_levels_are_right() { @has_kept(old self, needs, chain, days, day) }

  end = chain.stages.size
  var light = Light.launch(chain)
  light.travel(chain, days[day], 0, end)
  @add(light, earlier, needs, chain, days[day], proof_only(end))
}

// Returns the lanes of `holding` that have kept each promise that ends on this day.
fn still_holding(holding: Lanes, promises: [Promise], worst: [LevelRow], day: Size) -> Lanes {
  proved require every promise in promises { promise.channel < worst.size }

  claim every lane in 0..width {
    has_lane(result, lane)
      == (has_lane(holding, lane) and every promise in promises {
        if promise.judged_to == day { worst[promise.channel][lane] >= promise.need }
      })
  }

  var left = holding
  for promise in promises {
    if promise.judged_to == day {
      left &= lanes_where(k => worst[promise.channel][k] >= promise.need)
    }
  }

  left
}

fn count_lanes(set: Lanes, live: LaneCount) -> Int {
  claim result == range_list(0, live).count(lane => has_lane(set, lane))

  var count = 0
  for lane in 0..live {
    if (u64(set) >> lane) & 1 == 1 { count += 1 }
  }

  count
}

// The plain version's worst level for one wavelength in one lane's history, over the first `count`
// days.
spec fn worst_level(chain: Chain, days: [Block], count: Int, channel: Int, lane: Int) -> Int {
  require 0 <= count <= days.size, 0 <= channel < chain.channel_count, 0 <= lane < width
  require every block in days { block.wear.size == chain.stages.size }
  decreases count

  if count == 0 { return snr.highest }
  level = plain.level_at_end(chain, days[count - 1].history(lane), channel)
  min(level, worst_level(chain, days, count - 1, channel, lane))
}

spec fn are_worst(levels: [LevelRow], chain: Chain, days: [Block], count: Int) -> Bool {
  require 0 <= count <= days.size, every block in days { block.wear.size == chain.stages.size }

  levels.size == chain.channel_count and every channel in 0..levels.size {
    every lane in 0..width {
      levels[channel][lane] == worst_level(chain, days, count, channel, lane)
    }
  }
}

// Each count has risen by the number of live histories whose worst level to this day reaches its
// need.
spec fn Run.has_kept(
  self,
  before: Run,
  needs: [LevelRow],
  chain: Chain,
  days: [Block],
  day: Int,
) -> Bool {
  opaque

  require 0 <= day < days.size, every block in days { block.wear.size == chain.stages.size }

  @qualified.size == chain.channel_count * needs.size
    and before.qualified.size == @qualified.size
    and every at in 0..@qualified.size {
      every k in 0..width {
        (channel, need) = (at / needs.size, needs[at % needs.size][k])
        @qualified[at][k]
          == before.qualified[at][k] + range_list(0, days[day].live)
            .count(lane => worst_level(chain, days, day + 1, channel, lane) >= need)
      }
    }
}

// One lane's history keeps each promise that ends in the first `count` days, for all of its term.
spec fn are_all_kept(
  promises: [Promise],
  chain: Chain,
  days: [Block],
  count: Int,
  lane: Int,
) -> Bool {
  require 0 <= count <= days.size, 0 <= lane < width
  require every block in days { block.wear.size == chain.stages.size }

  every promise in promises {
    if promise.judged_to < count {
      promise.channel < chain.channel_count
        and worst_level(chain, days, promise.judged_to + 1, promise.channel, lane) >= promise.need
    }
  }
}

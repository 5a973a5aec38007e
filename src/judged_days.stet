// Follows the histories of a cable in service through every judged day, with one in each SIMD lane.
//
// Estimates aren't used. They bound one day's levels against a cap that all histories share, and
// here each history has its own, which takes a run for every earlier day to find.
part of lanes

// What one core has counted.
type ServiceCounter {
  last_day: Counter,
  kept: List<Run>,  // for each judged day, of the worst levels up to and including it
  every_contract: Int = 0,
}

// A running contract, as the level that a wavelength has to keep.
data Promise { channel: Size, need: Level, last_day: Size }

// The histories are split into `parts`, as in `study`.
pub fn outcome_in_service(asked: Study, service: Service, parts: Int) -> Outcome {
  proved require parts > 0

  days = asked.chain.on_judged_days(service)
  promises = promises_of(service, asked.needs)
  block_count = blocks.count_in(asked.sample)
  idle = List.filled_by(min(parts, block_count), _ => ServiceCounter(asked, days.size))
  var finished = crew.share(idle, block_count, (edit counter, number) => {
    counter.add(asked.chain, days.map(day => Block.draw(day, asked.sample, number)), promises)
  })

  var all = finished.pop() else panic("there's a part")
  for counter in take finished { all.merge(counter) }

  to_day = all.kept.map(run => all.last_day.tally_of(run).qualified)
  kept = Kept { to_day, every_contract: all.every_contract }
  Outcome { ..asked.outcome((take all.last_day).findings()), kept }
}

fn promises_of(service: Service, needs: [Level]) -> List<Promise> {
  var promises = List<Promise>()
  for channel, sold in service.contracts {
    contract = sold else continue
    promises.push(Promise { channel, need: needs[contract.rate], last_day: contract.last_day })
  }

  promises
}

fn ServiceCounter.new(asked: Study, day_count: Size) -> ServiceCounter {
  last_day = Counter.of_all(asked.chain, asked.needs, tries_repairs: asked.span_count > 0)
  kept = List.filled(day_count, last_day.runs[0])
  ServiceCounter { last_day, kept }
}

fn ServiceCounter.merge(edit self, other: ServiceCounter) {
  @last_day.merge(other.last_day)
  for day, run in other.kept { @kept[day].merge(run) }
  @every_contract += other.every_contract
}

// `days` has the same block of histories, as it stands on each judged day.
fn ServiceCounter.add(edit self, chain: Chain, days: [Block], promises: [Promise]) {
  end = chain.stages.size
  var worst = unjudged(chain), holding = days[0].live_lanes()
  for day, block in days {
    if day == days.size - 1 { @last_day.earlier = worst }

    var light = Light.launch(chain)
    light.travel(chain, block, 0, end)
    worst = @kept[day].add(light, worst, @last_day.needs, chain, block, proof_only(end))
    for promise in promises {
      if promise.last_day == day {
        holding &= lanes_where(k => worst[promise.channel][k] >= promise.need)
      }
    }
  }

  @every_contract += holding.count_ones()
  @last_day.add(chain, days[days.size - 1])
}

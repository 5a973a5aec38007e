// Finds the spans where another repair would hurt most. It bounds the hurt in every span, and then
// only follows a repair through every history if its span could still make the list.
//
// Until the end, a Hurt's `lost_levels` is measured from 0, which doesn't change the order.
import parallel
import ./blocks { Block }
import ./history { Sample }
import ./lanes
import ./model { Model }
import ./plan { Plan }
import ./repair_bounds { Bounder, Setup, no_need }
import ./risk { Hurt }
import ./rows { for_each_lane, width }
import ./studies { Study }
import ./tally { Tally }

// This many histories are both bounded and followed, to see how loose the bounds are.
pub const pilot_size = 64

// Each span has a tally on each core, so this limits their memory.
const spans_at_once = 12

// What the bounds show of a sample.
data Screening {
  level_sums: List<Int>,  // at least, for each span, of the histories that aren't in doubt
  in_doubt: List<u32>,  // the numbers of those where a repair may take a wavelength below its offer
}

pub fn worst(asked: Study, model: Model, promised: Plan, parts: Int) -> List<Hurt> {
  proved require parts > 0

  needs = offered_needs(asked, promised)
  setup = Setup(asked.chain, model, lanes.first_day_levels(asked.chain), needs)
  pilot = Sample { ..asked.sample, size: min(pilot_size, asked.sample.size) }
  screened_pilot = screen(asked, model, setup, pilot, parts)
  if 3 * screened_pilot.in_doubt.size > 2 * pilot.size {
    return asked.outcome(lanes.study(asked.chain, asked.sample, asked.needs, true, parts)).worst
  }

  slacks = slacks_of(asked, screened_pilot, pilot, parts)
  screened = screen(asked, model, setup, asked.sample, parts)
  var hurts = most_hurts(asked, promised, needs, screened, parts)

  // Once the worst are all exact, the others are no worse than their bounds, so can't displace
  // them.
  var exact = Set<Int>(), level_sum = 0
  loop {
    listed = risk.worst(hurts, asked.span_count)
    if listed.all(hurt => exact.has(hurt.span)) {
      return listed.map(hurt => Hurt { ..hurt, lost_levels: level_sum + hurt.lost_levels })
    }

    spans = next_spans(hurts, exact, slacks, listed.size)
    found = lanes.study_spans(asked.chain, asked.sample, asked.needs, spans, parts)
    level_sum = found.as_is.level_sum
    for i, span in spans {
      hurts[span] = hurt_of(asked, promised, span, found.repaired[i])
    }

    exact.extend(spans)
  }
}

// Returns the level that each wavelength needs for the rate that it's offered.
fn offered_needs(asked: Study, promised: Plan) -> List<Int> {
  promised.offers.map(offer => {
    score = offer else return no_need
    rate = asked.terms.rates.find(score.rate) else panic("an offer is one of the rates")
    Int(asked.needs[rate])
  })
}

fn screen(asked: Study, model: Model, setup: Setup, sample: Sample, parts: Int) -> Screening {
  proved require parts > 0

  screenings = parallel.filled_by(parts, index => {
    var bounder = Bounder(model), in_doubt = List<u32>()
    for number in index..blocks.count_in(sample) by parts {
      block = Block.draw(asked.chain, sample, number)
      settled = bounder.add(model, setup, block)
      for_each_lane(
        block.live_lanes() & ~settled,
        lane => in_doubt.push(u32(number * width + lane)),
      )
    }

    Screening { level_sums: bounder.level_sums, in_doubt }
  })

  Screening {
    level_sums: List.filled_by(
      model.stage_count,
      span => screenings.sum(it => it.level_sums[span]),
    ),
    in_doubt: screenings.flat_map(it => it.in_doubt),
  }
}

// Returns the most that a repair could hurt in each span. Only the histories in doubt can cost a
// wavelength its offer, so those are followed exactly.
fn most_hurts(
  asked: Study,
  promised: Plan,
  needs: [Int],
  screened: Screening,
  parts: Int,
) -> List<Hurt> {
  proved require parts > 0

  settled = asked.sample.size - screened.in_doubt.size
  map_repairs(asked, screened.in_doubt, parts, (span, take least) => {
    least.level_sum += screened.level_sums[span]
    for channel, edit counts in least.qualified {
      for rate, need in asked.needs {
        if need <= needs[channel] { counts[rate] += settled }
      }
    }

    hurt_of(asked, promised, span, least)
  })
}

// Returns a guess at how far each span's bound is from its true sum of levels.
fn slacks_of(asked: Study, screened: Screening, pilot: Sample, parts: Int) -> List<Size> {
  proved require parts > 0

  settled = List.filled_by(pilot.size, n => u32(n)).filter(n => not screened.in_doubt.has(n))
  map_repairs(asked, settled, parts, (span, take found) => {
    (found.level_sum - screened.level_sums[span]) * asked.sample.size / settled.size
  })
}

// Follows these histories with a repair in each span, and returns what `keep` makes of each tally.
fn map_repairs<T>(
  asked: Study,
  numbers: [u32],
  parts: Int,
  keep: fn(Int, take Tally) -> T,
) -> List<T> {
  proved require parts > 0

  var kept = List<T>()
  every_span = List.filled_by(asked.chain.stages.size, span => span)
  for spans in every_span.chunks(spans_at_once) {
    found =
      lanes.study_histories(asked.chain, asked.sample.seed, numbers, asked.needs, spans, parts)
    for counts in take found.repaired { kept.push(keep(kept.size, counts)) }
  }

  kept
}

fn hurt_of(asked: Study, promised: Plan, span: Int, repaired: Tally) -> Hurt {
  lost_gbps = promised.capacity_gbps - Plan(asked.terms, repaired.qualified).capacity_gbps
  Hurt { span, lost_gbps, lost_levels: -repaired.level_sum }
}

// Returns the spans whose bounds are as bad as the last on the list is likely to be, in order. A
// wrong guess only costs another round.
fn next_spans(hurts: [Hurt], exact: Set<Int>, slacks: [Size], count: Size) -> List<Int> {
  likely = hurts.map(hurt => {
    slack = if exact.has(hurt.span) { 0 } else { slacks[hurt.span] * 11 / 10 }
    Hurt { ..hurt, lost_levels: hurt.lost_levels - slack }
  })

  last = risk.worst(likely, count)[count - 1]
  rivals = hurts.filter(hurt => not exact.has(hurt.span) and rank(hurt) <= rank(last))
  rivals.map(hurt => hurt.span)
}

fn rank(hurt: Hurt) -> (Int, Int, Int) { (-hurt.lost_gbps, -hurt.lost_levels, hurt.span) }

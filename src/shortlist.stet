// Finds the spans where another repair would hurt most. It bounds the hurt in every span, and then
// only follows a repair through every history if its span could still make the list.
import ./history { Sample }
import ./lanes
import ./model { Model }
import ./plan { Plan, Terms }
import ./ranking { Ranking }
import ./repair_bounds { Setup, no_need }
import ./risk { Cost, Hurt }
import ./screen { Screening }
import ./studies { Study }
import ./tally { Tally }

// One history in 64, and up to this many, is both bounded and followed, to see how loose the bounds
// are.
const largest_pilot = 64

pub fn worst(asked: Study, model: Model, promised: Plan, parts: Int) -> List<Cost> {
  proved require parts > 0

  offered_needs = needs_of_offers(asked, promised)
  setup = Setup(asked.chain, model, lanes.first_day_levels(asked.chain), offered_needs)
  pilot = Sample { ..asked.sample, size: min(largest_pilot, asked.sample.size.ceil_div(64)) }
  screened_pilot = screen.run(asked, model, setup, pilot, parts)

  // A repair that's in doubt is followed from the launch, which costs twice what branching off
  // does.
  if 4 * screened_pilot.followed > pilot.size * model.stage_count {
    return asked.outcome(lanes.study(asked.chain, asked.sample, asked.needs, true, parts)).worst
  }

  bounds = most_hurts(asked, model, setup, promised, parts)
  slack = slack_of(asked, screened_pilot, pilot, risk.worst(bounds, asked.span_count), parts)

  var ranked = Ranking(bounds), level_sum = 0
  loop {
    if ranked.worst(asked.span_count) is some(listed) { return risk.costs(listed, level_sum) }

    spans = ranked.next_spans(slack, asked.span_count)
    found = lanes.study_spans(asked.chain, asked.sample, asked.needs, spans, parts)
    level_sum = found.as_is.level_sum
    for i, span in spans {
      ranked.record(hurt_of(asked.terms, promised, span, found.repaired[i]))
    }
  }
}

// Returns the level that each wavelength needs for the rate that it's offered.
fn needs_of_offers(asked: Study, promised: Plan) -> List<Int> {
  promised.offers.map(offer => {
    score = offer else return no_need
    rate = asked.terms.rates.find(score.rate) else panic("an offer is one of the rates")
    Int(asked.needs[rate])
  })
}

// Returns the most that a repair could hurt in each span.
fn most_hurts(asked: Study, model: Model, setup: Setup, promised: Plan, parts: Int) -> List<Hurt> {
  proved require parts > 0

  screened = screen.run(asked, model, setup, asked.sample, parts)
  List.filled_by(model.stage_count, span => {
    hurt_of(asked.terms, promised, span, screened.least_tally(asked, setup, span))
  })
}

// Returns a guess at how far a leading span's bound may be from its true sum of levels.
fn slack_of(asked: Study, screened: Screening, pilot: Sample, leaders: [Hurt], parts: Int) -> Size {
  proved require parts > 0

  spans = leaders.map(hurt => hurt.span).sorted()
  var widest = 0
  for i, counts in lanes.study_spans(asked.chain, pilot, [], spans, parts).repaired {
    widest = max(widest, counts.level_sum - screened.level_sums[spans[i]])
  }

  widest * asked.sample.size.ceil_div(pilot.size)
}

fn hurt_of(terms: Terms, promised: Plan, span: Int, repaired: Tally) -> Hurt {
  lost_gbps = promised.capacity_gbps - Plan(terms, repaired.qualified).capacity_gbps
  Hurt { span, lost_gbps, levels_left: repaired.level_sum }
}

// This is why the least that a tally could be gives the most that its repair could hurt.
pub proof fn a_lower_tally_hurts_no_less(
  terms: Terms,
  promised: Plan,
  span: Int,
  least: Tally,
  actual: Tally,
) {
  require plan.are_counts(terms, least.qualified), plan.are_counts(terms, actual.qualified)
  require plan.are_at_most(least.qualified, actual.qualified), least.level_sum <= actual.level_sum

  claim if hurt_of(terms, promised, span, least) returns bound {
    if hurt_of(terms, promised, span, actual) returns hurt { not risk.comes_before(hurt, bound) }
  }

  plan.lower_counts_give_no_more(terms, least.qualified, actual.qualified)
}

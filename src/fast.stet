// The fast way to a study's outcome, which is meant to be the plain version's to the last digit.
// For a cable with no log, it saves time on work that can't change that:
// - Each history is first estimated, with bounds that allow for every rounding going the wrong way
//   (model, estimate). It's followed exactly if those leave a count in doubt, or it may be one of
//   the worst few (survey).
// - One more pass bounds what a repair could cost in every span (repair_bounds, screen). Only the
//   spans that could still make the list are tried in every history (shortlist, ranking).
//
// The bounds were derived by hand and aren't proved. The claims in survey, screen, shortlist and
// ranking suppose that they hold.
import ./cable { Cable }
import ./history { Sample }
import ./lanes
import ./model
import ./plain
import ./plan { Plan }
import ./service { Service }
import ./shortlist
import ./studies { Outcome, ServiceStudy, SpanCount, Study }
import ./survey

// The work is split into `parts`, which run at the same time.
pub fn outcome(
  described: Cable,
  sample: Sample,
  span_count: SpanCount,
  service: Service?,
  parts: Int,
) -> Outcome {
  proved require parts > 0

  tested claim same as plain.outcome

  if service is some(logged) {
    return lanes.outcome_in_service(ServiceStudy(described, sample, span_count, logged), parts)
  }

  asked = Study(described, sample, span_count)
  by_estimates(asked, parts) else follow_all(asked, tries_repairs: span_count > 0, parts: parts)
}

fn follow_all(asked: Study, tries_repairs: Bool, parts: Int) -> Outcome {
  proved require parts > 0

  asked.outcome(lanes.study(asked.chain, asked.sample, asked.needs, tries_repairs, parts))
}

// Returns none if estimates can't be made, or would save no time.
fn by_estimates(asked: Study, parts: Int) -> Outcome? {
  proved require parts > 0

  // The model takes as long to make as a few histories for each span take to follow, and an
  // estimate's cost grows with the square of the spans.
  spans = asked.chain.stages.size
  surveys = asked.sample.size >= 20 * spans and spans <= 8 * asked.chain.channel_count

  // Bounding every repair costs about as much as following ten, so it has to rule out many more.
  shortlists = asked.sample.size >= 200 and asked.span_count <= (spans - 10) / 2
  if not (if asked.span_count == 0 { surveys } else { shortlists }) { return none }

  tables = try model.of(asked.chain)
  surveyed = if surveys { survey.run(asked, tables, parts) } else { none }
  var found = surveyed else follow_all(asked, tries_repairs: false, parts: parts)
  if asked.span_count > 0 {
    found.worst = shortlist.worst(asked, tables, Plan(asked.terms, found.qualified), parts)
  }

  found
}

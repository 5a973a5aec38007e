// The fast way to a study's outcome.
import ./cable { Cable }
import ./history { Sample }
import ./lanes
import ./model
import ./plain
import ./plan { Plan }
import ./service { Service }
import ./shortlist
import ./studies { Outcome, ServiceStudy, SpanCount, Study }
import ./survey

// The work is split into `parts`, which run at the same time.
pub fn outcome(
  described: Cable,
  sample: Sample,
  span_count: SpanCount,
  service: Service?,
  parts: Int,
) -> Outcome {
  proved require parts > 0

  tested claim same as plain.outcome

  if service is some(logged) {
    return lanes.outcome_in_service(ServiceStudy(described, sample, span_count, logged), parts)
  }

  asked = Study(described, sample, span_count)
  by_estimates(asked, parts) else follow_all(asked, tries_repairs: span_count > 0, parts: parts)
}

fn follow_all(asked: Study, tries_repairs: Bool, parts: Int) -> Outcome {
  proved require parts > 0

  asked.outcome(lanes.study(asked.chain, asked.sample, asked.needs, tries_repairs, parts))
}

// Returns none if estimates can't be made, or would save no time.
fn by_estimates(asked: Study, parts: Int) -> Outcome? {
  proved require parts > 0

  // The model takes as long to make as a few histories for each span take to follow, and an
  // estimate's cost grows with the square of the spans.
  spans = asked.chain.stages.size
  surveys = asked.sample.size >= 20 * spans and spans <= 8 * asked.chain.channel_count

  // Bounding every repair costs about as much as following ten, so it has to rule out many more.
  shortlists = asked.sample.size >= 200 and asked.span_count <= (spans - 10) / 2
  if not (if asked.span_count == 0 { surveys } else { shortlists }) { return none }

  tables = try model.of(asked.chain)
  surveyed = if surveys { survey.run(asked, tables, parts) } else { none }
  var found = surveyed else follow_all(asked, tries_repairs: false, parts: parts)
  if asked.span_count > 0 {
    found.worst = shortlist.worst(asked, tables, Plan(asked.terms, found.qualified), parts)
  }

  found
}

// The fast way to a study's outcome.
import ./cable { Cable }
import ./history { Sample }
import ./lanes
import ./plain
import ./studies { Outcome, SpanCount, Study }
import ./model
import ./survey

// The work is split into `parts`, which run at the same time.
pub fn outcome(described: Cable, sample: Sample, span_count: SpanCount, parts: Int) -> Outcome {
  proved require parts > 0

  tested claim same as plain.outcome

  asked = Study(described, sample, span_count)
  if span_count == 0 and is_worth_surveying(asked) and model.of(asked.chain) is some(tables) {
    if survey.run(asked, tables, parts) is some(found) { return found }
  }

  asked.outcome(lanes.study(asked.chain, sample, asked.needs, span_count > 0, parts))
}

// The model takes as long to make as a few histories for each span take to follow. An estimate's
// cost grows with the square of the spans.
fn is_worth_surveying(asked: Study) -> Bool {
  spans = asked.chain.stages.size
  asked.sample.size >= 20 * spans and spans <= 8 * asked.chain.channel_count
}

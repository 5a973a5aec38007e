// The fast way to a study's outcome.
import ./cable { Cable }
import ./history { Sample }
import ./lanes
import ./plain
import ./studies { Outcome, SpanCount, Study }

// The work is split into `parts`, which run at the same time.
pub fn outcome(described: Cable, sample: Sample, span_count: SpanCount, parts: Int) -> Outcome {
  proved require parts > 0

  tested claim same as plain.outcome

  asked = Study(described, sample, span_count)
  asked.outcome(lanes.study(asked.chain, sample, asked.needs, span_count > 0, parts))
}

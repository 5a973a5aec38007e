// What a study asks, and as much of the answer as a report shows.
import ./cable { Cable }
import ./chain { Chain }
import ./history { Sample }
import ./plan { Terms }
import ./risk { Cost }
import ./service { Service }
import ./snr { Level }
import ./tally { Findings, Kept }

pub type SpanCount = Int where 0 <= it

pub data Study {
  chain: Chain,  // to the cable's last day
  sample: Sample,
  terms: Terms,
  needs: List<Level>,     // for each rate
  span_count: SpanCount,  // how many spans to list
}

// A study of a cable in service, whose histories are judged on more days.
pub data ServiceStudy {
  service: Service,
  days: List<Chain>,  // to each judged day
  study: Study,       // of the last of those
}

pub data Outcome {
  qualified: List<List<Int>>,  // the number of histories, by wavelength and then by rate
  assured: List<Int>,  // the level that each wavelength reached in the required share of them
  worst: List<Cost>,  // the spans where another repair would hurt most, in order
  in_service: InService? = none,
}

// A log, and how many histories keep each rate to each of its judged days.
pub data InService { service: Service, kept: Kept }

pub fn Study.new(described: Cable, sample: Sample, span_count: SpanCount) -> Study {
  study_of(chain.of(described), described, sample, span_count)
}

pub fn ServiceStudy.new(
  described: Cable,
  sample: Sample,
  span_count: SpanCount,
  service: Service,
) -> ServiceStudy {
  days = chain.on_judged_days(described, service)
  study = study_of(days[days.size - 1], described, sample, span_count)
  ServiceStudy { service, days, study }
}

fn study_of(take built: Chain, described: Cable, sample: Sample, span_count: SpanCount) -> Study {
  terms = Terms(described, sample.size)
  Study { chain: built, sample, terms, needs: tally.needs_of(described), span_count }
}

pub fn Study.outcome(self, findings: Findings) -> Outcome {
  claim result.qualified == findings.as_is.qualified
  claim result.assured.size == findings.spreads.size and every channel, spread in findings.spreads {
    spread.assures(result.assured[channel], @terms.quorum())
  }

  worst = risk.worst(risk.hurts(@terms, findings), @span_count)
  Outcome {
    qualified: findings.as_is.qualified,
    assured: findings.spreads.map(spread => spread.assured(@terms.quorum())),
    worst: risk.costs(worst, findings.as_is.level_sum),
  }
}

// `findings` are those of the last day.
pub fn ServiceStudy.outcome(self, findings: Findings, take kept: Kept) -> Outcome {
  Outcome { ..@study.outcome(findings), in_service: InService { service: @service, kept } }
}

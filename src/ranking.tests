import random

// Small numbers make many ties, among the hurts and between a hurt and another's bound.
test "whatever the bounds and the slack, each round follows a new span until the list is right" (
  seed: Int,
) {
  var rng = random.new(seed)
  truth = List.filled_by(rng.between(1, 12), span => {
    Hurt { span, lost_gbps: rng.between(-1, 1), levels_left: rng.between(-2, 2) }
  })

  var ranking = Ranking(truth.map(hurt => Hurt {
    ..hurt,
    lost_gbps: hurt.lost_gbps + rng.below(2),
    levels_left: hurt.levels_left - rng.below(3),
  }))

  count = rng.below(truth.size + 2)
  slack = rng.below(4)
  while ranking.worst(count) is none {
    spans = ranking.next_spans(slack, count)
    expect not spans.is_empty()
    for span in spans { ranking.record(truth[span]) }
  }

  expect ranking.worst(count) == risk.worst(truth, count)
}

// Counts the histories as they are, with no more repairs. An estimate settles most of them: it
// shows which side of each rate's need they're on, and that they aren't among the few worst, which
// decide the assured level. The rest are followed exactly.
import cpu/simd512
import ./blocks { Block }
import ./crew
import ./estimate { Estimate, impurity_at }
import ./history { Sample }
import ./lanes { Counter }
import ./model { Model }
import ./rows { Lanes, for_each_lane, lanes_where, width }
import ./snr { Level }
import ./studies { Outcome, Study }
import ./tally { Findings }

// What an estimate has to decide about one wavelength.
data Question {
  floor: Int,      // A history that may be below this level is followed exactly.
  ceiling: Level,  // One that's above the floor is counted as this, to keep the spreads small.
  floor_impurity: F32,
  above_floor_impurity: F32,
  contests: List<Contest>,
}

// A rate whose need is above the floor, but was met on the first day.
data Contest { rate: Int, impurity: F32 }

// One core's share of the histories.
data Part {
  exact: Counter,
  waiting: Block,  // histories to be followed exactly, once they fill the block
  estimate: Estimate,
  seen: Int = 0,
  settled: Int = 0,
  // For each wavelength in turn, these have those that are known to be at its floor, and then those
  // that win each contest: as lanes of the last block, and as counts of the settled histories.
  answers: List<Lanes>,
  counts: List<u32>,
}

// Returns an outcome that lists no spans, or none if the first histories gave a false idea of where
// the assured levels are, which is very rare.
pub fn run(asked: Study, model: Model, parts: Int) -> Outcome? {
  proved require parts > 0

  pilot_blocks = min(blocks.count_in(asked.sample), asked.sample.size.isqrt().ceil_div(2))
  pilot = Sample { ..asked.sample, size: min(pilot_blocks * width, asked.sample.size) }
  first = lanes.study(asked.chain, pilot, asked.needs, false, parts)

  // Aim five standard deviations above where the assured level is expected.
  expected = F64(pilot.size) * (1.0 - F64(asked.terms.quorum()) / F64(asked.sample.size))
  place = (expected + 5.0 * expected.sqrt() + 8.0).to_int_clamped(0, pilot.size - 1)
  floors = first.spreads.map(spread => spread.assured(pilot.size - place))
  finish(asked, model, floors, first, pilot_blocks, parts)
}

// `found` has the findings from the blocks before `first_block`.
fn finish(
  asked: Study,
  model: Model,
  floors: [Int],
  take found: Findings,
  first_block: Int,
  parts: Int,
) -> Outcome? {
  proved require parts > 0

  when_new = lanes.first_day_levels(asked.chain)
  questions = List.filled_by(floors.size, c => Question(floors[c], when_new[c], asked.needs))
  idle = List.filled_by(parts, _ => Part(asked, model, questions))
  finished = crew.share(idle, blocks.count_in(asked.sample) - first_block, (edit part, i) => {
    block = Block.draw(asked.chain, asked.sample, first_block + i)
    part.add(asked, model, questions, block)
  })

  for part in take finished { found.merge(part.findings(asked, questions)) }
  outcome = asked.outcome(found)

  // The spreads are exact below the floor, and all the other histories reached it. So an assured
  // level that isn't above the floor is the true one.
  for channel, floor in floors {
    if outcome.assured[channel] > floor { return none }
  }

  outcome
}

fn Question.new(floor: Int, when_new: Level, needs: [Level]) -> Question {
  var contests = List<Contest>()
  for rate, need in needs {
    if floor < need <= when_new { contests.push(Contest { rate, impurity: impurity_at(need) }) }
  }

  Question {
    floor,
    ceiling: i32(min(floor + 1, when_new)),
    floor_impurity: if floor == snr.lowest { F32.infinity() } else { impurity_at(floor) },
    above_floor_impurity: impurity_at(floor + 1),
    contests,
  }
}

fn Part.new(asked: Study, model: Model, questions: [Question]) -> Part {
  answer_count = questions.sum(question => 1 + question.contests.size)
  Part {
    exact: Counter(
      asked.chain,
      asked.needs,
      spans: [],
      ceilings: questions.map(question => question.ceiling),
    ),
    waiting: Block.empty(asked.chain),
    estimate: Estimate(model),
    answers: List.filled(answer_count, 0),
    counts: List.filled(answer_count, 0),
  }
}

fn Part.add(edit self, asked: Study, model: Model, questions: [Question], block: Block) {
  // Estimates only pay if they settle about half of the histories.
  is_paying = @seen < 16 * width or 2 * @settled >= @seen
  settled = if is_paying { @settle(model, questions, block) } else { 0 }
  @seen += block.live
  for_each_lane(block.live_lanes() & ~settled, lane => {
    @waiting.add_lane(block, lane)
    if @waiting.live == width { @follow_waiting(asked) }
  })
}

fn Part.follow_waiting(edit self, asked: Study) {
  if @waiting.live > 0 { @exact.add(asked.chain, @waiting) }

  @waiting.live = 0
}

// Counts the histories whose estimates answer every question, and returns their lanes.
simd fn Part.settle(edit self, model: Model, questions: [Question], block: Block) -> Lanes {
  simd512.enable()
  @estimate.follow(model, block)
  trust = @estimate.trust(model, 1.0)
  var settled = trust.lanes & block.live_lanes(), at = 0
  for channel, question in questions {
    impurity = @estimate.impurity(model, trust, channel)
    settled &= lanes_where(k => impurity.high[k] <= question.floor_impurity)
    @answers[at] = lanes_where(k => impurity.low[k] > question.above_floor_impurity)
    at += 1
    for contest in question.contests {
      winners = lanes_where(k => impurity.high[k] <= contest.impurity)
      settled &= winners | lanes_where(k => impurity.low[k] > contest.impurity)
      @answers[at] = winners
      at += 1
    }
  }

  for i, answer in @answers { @counts[i] += u32((answer & settled).count_ones()) }
  @settled += settled.count_ones()
  settled
}

// Returns the findings from all of the part's histories, with no sum of levels. In the spreads, a
// settled history that isn't known to be at the floor is at the ceiling.
fn Part.findings(take self, asked: Study, questions: [Question]) -> Findings {
  @follow_waiting(asked)
  var all = @exact.findings(), at = 0
  for channel, question in questions {
    all.spreads[channel].add(question.floor, @counts[at])
    all.spreads[channel].add(question.ceiling, u32(@settled) - @counts[at])
    at += 1
    for contest in question.contests {
      all.as_is.qualified[channel][contest.rate] += @counts[at]
      at += 1
    }

    for rate, need in asked.needs {
      if need <= question.floor { all.as_is.qualified[channel][rate] += @settled }
    }
  }

  all
}

// Counts the histories as they are, with no more repairs. An estimate settles most of them: it
// shows which side of each rate's need they're on, and that they aren't among the few worst, which
// decide the assured level. The rest are followed exactly.
import cpu/simd512
import ./blocks { Block }
import ./crew
import ./estimate { Bounds, Estimate, impurity_at }
import ./history { Sample }
import ./lanes { Counter }
import ./model { Model }
import ./rows { Lane, Lanes, Row, for_each_lane, has_lane, lanes_where, width }
import ./snr { Level }
import ./studies { Outcome, Study }
import ./tally { Findings, Spread }

// What an estimate has to decide about one wavelength.
type Question {
  floor: Int,      // A history that may be below this level is followed exactly.
  ceiling: Level,  // One that's above the floor is counted as this, to keep the spreads small.
  when_new: Level,
  floor_impurity: F32,
  above_floor_impurity: F32,
  contests: List<Contest>,
}
  claim @ceiling == min(@floor + 1, @when_new)
  claim @floor == snr.lowest or identical(@floor_impurity, impurity_at(@floor))
  claim identical(@above_floor_impurity, impurity_at(@floor + 1))
  claim every contest in @contests {
    @floor < contest.need <= @when_new and identical(contest.impurity, impurity_at(contest.need))
  }

// A rate whose need is above the floor, but was met on the first day.
data Contest { rate: Int, need: Level, impurity: F32 }

// One core's share of the histories.
data Part {
  exact: Counter,
  waiting: Block,  // histories to be followed exactly, once they fill the block
  estimate: Estimate,
  seen: Int = 0,
  settled: Int = 0,
  // For each wavelength in turn, these have those that are known to be at its floor, and then those
  // that win each contest: as lanes of the last block, and as counts of the settled histories.
  answers: List<Lanes>,
  counts: List<u32>,
}

// Returns an outcome that lists no spans, or none if the first histories gave a false idea of where
// the assured levels are, which is very rare.
pub fn run(asked: Study, model: Model, parts: Int) -> Outcome? {
  proved require parts > 0

  pilot_blocks = min(blocks.count_in(asked.sample), asked.sample.size.isqrt().ceil_div(2))
  pilot = Sample { ..asked.sample, size: min(pilot_blocks * width, asked.sample.size) }
  first = lanes.study(asked.chain, pilot, asked.needs, false, parts)

  // Aim five standard deviations above where the assured level is expected.
  expected = F64(pilot.size) * (1.0 - F64(asked.terms.quorum()) / F64(asked.sample.size))
  place = (expected + 5.0 * expected.sqrt() + 8.0).to_int_clamped(0, pilot.size - 1)
  floors = first.spreads.map(spread => spread.assured(pilot.size - place))
  finish(asked, model, floors, first, pilot_blocks, parts)
}

// `found` has the findings from the blocks before `first_block`.
fn finish(
  asked: Study,
  model: Model,
  floors: [Int],
  take found: Findings,
  first_block: Int,
  parts: Int,
) -> Outcome? {
  proved require parts > 0

  when_new = lanes.first_day_levels(asked.chain)
  questions = List.filled_by(floors.size, c => Question(floors[c], when_new[c], asked.needs))
  idle = List.filled_by(parts, _ => Part(asked, model, questions))
  finished = crew.share(idle, blocks.count_in(asked.sample) - first_block, (edit part, i) => {
    block = Block.draw(asked.chain, asked.sample, first_block + i)
    part.add(asked, model, questions, block)
  })

  for part in take finished { found.merge(part.findings(asked, questions)) }
  outcome_of(asked, found, floors)
}

// `counted` is exact below the floor. It may have a history too high that's really at the floor,
// but has none at the floor that's really above it.
spec fn stands_in_for(counted: Spread, truth: Spread, floor: Int) -> Bool {
  counted.reaching(floor + 1) >= truth.reaching(floor + 1) and every level: Int {
    if level <= floor { counted.reaching(level) == truth.reaching(level) }
  }
}

// Returns none unless every assured level is the true one, as it is if it isn't above its floor.
fn outcome_of(asked: Study, found: Findings, floors: [Int]) -> Outcome? {
  require floors.size == found.spreads.size

  claim (result is none) == any channel in 0..floors.size {
    found.spreads[channel].reaching(floors[channel] + 1) >= asked.terms.quorum()
  }

  claim if result is some(outcome) {
    outcome.qualified == found.as_is.qualified
      and outcome.assured.size == floors.size
      and every channel, floor in floors {
        every truth: Spread {
          if stands_in_for(found.spreads[channel], truth, floor) {
            truth.assures(outcome.assured[channel], asked.terms.quorum())
          }
        }
      }
  }

  outcome = asked.outcome(found)
  for channel, floor in floors {
    if outcome.assured[channel] > floor { return none }
  }

  outcome
}

fn Question.new(floor: Int, when_new: Level, needs: [Level]) -> Question {
  claim result.floor == floor and result.when_new == when_new

  // Every other rate is met by any history that reaches the floor, or else by none at all.
  claim every rate, need in needs {
    result.contests.count(contest => contest.rate == rate)
      == if floor < need <= when_new { 1 } else { 0 }
  }

  claim every contest in result.contests { needs.get(contest.rate) == contest.need }

  var contests = List<Contest>()
  for rate, need in needs {
    if floor < need <= when_new {
      contests.push(Contest { rate, need, impurity: impurity_at(need) })
    }
  }

  Question {
    floor,
    ceiling: i32(min(floor + 1, when_new)),
    when_new,
    floor_impurity: if floor == snr.lowest { F32.infinity() } else { impurity_at(floor) },
    above_floor_impurity: impurity_at(floor + 1),
    contests,
  }
}

// These bounds on the impurity are right for a last day's SNR of `level`, which isn't clamped.
spec fn are_true_bounds(low: F32, high: F32, level: Int) -> Bool {
  every other: Int {
    (level >= other or not (high <= impurity_at(other)))
      and (level < other or not (low > impurity_at(other)))
  }
}

// The answers in lane `k` are right for a history whose last day's SNR is `last_level`.
spec fn Question.is_answered(self, answers: [Lanes], k: Lane, last_level: Int) -> Bool {
  level = min(max(last_level, snr.lowest), @when_new)
  answers.size == 1 + @contests.size
    and level >= @floor
    and (level == @floor or not has_lane(answers[0], k))
    and every i, contest in @contests { has_lane(answers[1 + i], k) == (level >= contest.need) }
}

// Returns the lanes that these bounds settle. `answers` gets those that are known to be at the
// floor, and then those that win each contest.
inline fn Question.answer(self, impurity: Bounds, edit answers: [Lanes]) -> Lanes {
  require answers.size == 1 + @contests.size

  claim every k in 0..width {
    every level: Int {
      if has_lane(result, k)
          and snr.lowest <= @floor <= @when_new
          and are_true_bounds(impurity.low[k], impurity.high[k], level) {
        @is_answered(answers, k, level)
      }
    }
  }

  var settled = lanes_up_to(impurity.high, @floor_impurity)
  answers[0] = lanes_above(impurity.low, @above_floor_impurity)
  for i, contest in @contests {
    invariant every k in 0..width {
      has_lane(answers[0], k) == (impurity.low[k] > @above_floor_impurity)
        and if has_lane(settled, k) {
          impurity.high[k] <= @floor_impurity and every j in 0..i {
            has_lane(answers[1 + j], k) == (impurity.high[k] <= @contests[j].impurity)
              and (has_lane(answers[1 + j], k) or impurity.low[k] > @contests[j].impurity)
          }
        }
    }

    winners = lanes_up_to(impurity.high, contest.impurity)
    settled &= winners | lanes_above(impurity.low, contest.impurity)
    answers[1 + i] = winners
  }

  settled
}

inline fn lanes_up_to(values: Row, limit: F32) -> Lanes {
  claim every k in 0..width { has_lane(result, k) == (values[k] <= limit) }

  lanes_where(k => values[k] <= limit)
}

inline fn lanes_above(values: Row, limit: F32) -> Lanes {
  claim every k in 0..width { has_lane(result, k) == (values[k] > limit) }

  lanes_where(k => values[k] > limit)
}

fn Part.new(asked: Study, model: Model, questions: [Question]) -> Part {
  answer_count = questions.sum(question => 1 + question.contests.size)
  Part {
    exact: Counter(
      questions.map(question => question.when_new),
      asked.needs,
      spans: [],
      ceilings: questions.map(question => question.ceiling),
    ),
    waiting: Block.empty(asked.chain),
    estimate: Estimate(model),
    answers: List.filled(answer_count, 0),
    counts: List.filled(answer_count, 0),
  }
}

fn Part.add(edit self, asked: Study, model: Model, questions: [Question], block: Block) {
  // Estimates only pay if they settle about half of the histories.
  is_paying = @seen < 16 * width or 2 * @settled >= @seen
  settled = if is_paying { @settle(model, questions, block) } else { 0 }
  @seen += block.live
  for_each_lane(block.live_lanes() & ~settled, lane => {
    @waiting.add_lane(block, lane)
    if @waiting.live == width { @follow_waiting(asked) }
  })
}

fn Part.follow_waiting(edit self, asked: Study) {
  if @waiting.live > 0 { @exact.add(asked.chain, @waiting) }

  @waiting.live = 0
}

// Counts the histories whose estimates answer every question, and returns their lanes.
simd fn Part.settle(edit self, model: Model, questions: [Question], block: Block) -> Lanes {
  simd512.enable()
  @estimate.follow(model, block)
  trust = @estimate.trust(model, 1.0)
  var settled = trust.lanes & block.live_lanes(), at = 0
  for channel, question in questions {
    impurity = @estimate.impurity(model, trust, channel)
    next = at + 1 + question.contests.size
    settled &= question.answer(impurity, edit @answers[at..next])
    at = next
  }

  for i, answer in @answers { @counts[i] += u32((answer & settled).count_ones()) }
  @settled += settled.count_ones()
  settled
}

// Returns the findings from all of the part's histories, with no sum of levels. In the spreads, a
// settled history that isn't known to be at the floor is at the ceiling.
fn Part.findings(take self, asked: Study, questions: [Question]) -> Findings {
  @follow_waiting(asked)
  var all = @exact.findings(), at = 0
  for channel, question in questions {
    all.spreads[channel].add(question.floor, @counts[at])
    all.spreads[channel].add(question.ceiling, u32(@settled) - @counts[at])
    at += 1
    for contest in question.contests {
      all.as_is.qualified[channel][contest.rate] += @counts[at]
      at += 1
    }

    for rate, need in asked.needs {
      if need <= question.floor { all.as_is.qualified[channel][rate] += @settled }
    }
  }

  all
}

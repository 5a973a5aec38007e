// Ranks the spans while most of their hurts are only known by their bounds.
import ./risk { Hurt, comes_before, is_by_span, is_worst }

// For each span, what a repair costs if that's `exact`, and otherwise the most that it could.
pub type Ranking { hurts: List<Hurt>, exact: Set<Int> }
  claim is_by_span(@hurts)

// `truth` has what each repair really costs, and no bound understates it.
pub spec fn are_bounds(bounds: [Hurt], truth: [Hurt]) -> Bool {
  truth.size == bounds.size
    and is_by_span(truth)
    and every span in 0..truth.size { not comes_before(truth[span], bounds[span]) }
}

pub spec fn Ranking.is_true_to(self, truth: [Hurt]) -> Bool {
  are_bounds(@hurts, truth) and every span in 0..truth.size {
    if @exact.has(span) { @hurts[span] == truth[span] }
  }
}

pub fn Ranking.new(take bounds: List<Hurt>) -> Ranking {
  proved require is_by_span(bounds)

  claim every truth: List<Hurt> {
    if are_bounds(old bounds, truth) { result.is_true_to(truth) }
  }

  Ranking { hurts: bounds, exact: Set() }
}

// Replaces a span's bound with what its repair really costs.
pub fn Ranking.record(edit self, hurt: Hurt) {
  require 0 <= hurt.span < @hurts.size

  claim every span: Int {
    @exact.has(span) == (span == hurt.span or (old @exact).has(span))
  }

  claim every truth: List<Hurt> {
    if (old self).is_true_to(truth) and hurt == truth[hurt.span] { @is_true_to(truth) }
  }

  // The bounds aren't proved, so one that's seen to be wrong casts doubt on all the others.
  if rank(hurt) < rank(@hurts[hurt.span]) { panic("no repair hurts more than its bound") }
  @hurts[hurt.span] = hurt
  @exact.add(hurt.span)
}

// Returns the `count` worst spans, or none if more repairs have to be followed first.
pub fn Ranking.worst(self, count: Size) -> List<Hurt>? {
  // It's the list that following every repair would give.
  claim every truth: List<Hurt> {
    if @is_true_to(truth) and result is some(listed) { is_worst(listed, truth, count) }
  }

  // Once the worst are all exact, the others are no worse than their bounds, so can't displace
  // them.
  listed = risk.worst(@hurts, count)
  if listed.all(hurt => @exact.has(hurt.span)) { listed } else { none }
}

// Returns the spans whose bounds are as bad as the last on the list is likely to be, in order, if
// bounds leave about `slack` levels too few. A wrong guess only costs another round.
pub fn Ranking.next_spans(self, slack: Size, count: Size) -> List<Int> {
  claim every span in result { 0 <= span < @hurts.size and not @exact.has(span) }
  claim every i in 1..result.size { result[i - 1] < result[i] }

  // Until the list is known, each round follows a new span, so the rounds come to an end.
  claim if @worst(count) is none { not result.is_empty() }

  likely = @hurts.map(hurt => {
    if @exact.has(hurt.span) {
      hurt
    } else {
      Hurt { ..hurt, levels_left: hurt.levels_left + slack }
    }
  })

  leaders = risk.worst(likely, count)
  last = leaders.last() else return []
  rivals = @hurts.filter(hurt => not @exact.has(hurt.span) and rank(hurt) <= rank(last))

  // With no rivals, the likely leaders would all be exact, and would be the list.
  prove if rivals.is_empty() { @worst(count) is not none } by {
    prove every hurt in leaders { hurt == last or comes_before(hurt, last) }

    prove is_worst(leaders, @hurts, count)
    risk.only_one_list_is_worst(leaders, risk.worst(@hurts, count), @hurts, count)
  }

  rivals.map(hurt => hurt.span)
}

fn rank(hurt: Hurt) -> (Int, Int, Int) { (-hurt.lost_gbps, hurt.levels_left, hurt.span) }

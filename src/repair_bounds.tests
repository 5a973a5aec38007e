import ./history { Sample }
import ./light { Light }
import ./samples { chain_of, pacific }
import /test/cables { long_cable, random_cable }
import ./lanes

// Compares one history's bounds with its exact levels, after a repair in each span. Returns the
// most by which a sum of levels was above its bound, or none if the history was left in doubt.
fn check_bounds(source: Str, seed: Int, longest_wake: Size = 32) -> Int? {
  built = chain_of(source)
  tables = try model.of(built)

  // Where scrambling dominates, the first day is the worst, and would hide a bound that's too high.
  when_new =
    each(lanes.first_day_levels(built), List.filled(built.channel_count, Level(snr.highest)))
  block = Block.draw(built, Sample { seed, size: 1 }, 0)
  exact = List.filled_by(built.stages.size, span => {
    var repaired = Light.launch(built)
    repaired.travel(built, block, 0, span)
    repaired.cross_repaired(built, block, span)
    repaired.travel(built, block, span + 1, built.stages.size)
    repaired.levels(when_new).map(levels => Int(levels[0]))
  })

  var bounder = Bounder(tables)
  no_needs = List.filled(built.channel_count, no_need)
  setup = Setup { ..Setup(built, tables, when_new, no_needs), longest_wake }

  // A need that a repair just misses has to leave it in doubt.
  for channel in 0..built.channel_count {
    var needs = copy no_needs
    needs[channel] = exact[(seed ^ channel).floor_mod(exact.size)][channel] + 1
    bounder.bound(tables, Setup { ..setup, needs }, block)
    for span, verdict in bounder.verdicts {
      expect verdict.settled == 0 or exact[span][channel] >= needs[channel]
    }
  }

  bounder.bound(tables, setup, block)
  if bounder.verdicts.any(verdict => verdict.settled == 0) { return none }
  gaps = List.filled_by(exact.size, span => exact[span].sum() - bounder.verdicts[span].level_sum)
  expect gaps.all(gap => gap >= 0)
  gaps.max()
}

test "no repair does more harm than its bound, on a short cable" (seed: Int, is_wild: Bool) {
  _ = check_bounds(random_cable(seed, is_wild), seed)
}

test "no repair does more harm than its bound, on a long cable" (seed: Int) {
  _ = check_bounds(long_cable(seed), seed, longest_wake: each(1, 3, 32))
}

test "on a real cable, the bounds are within 0.004 dB on average" {
  set_time_limit(120s)
  expect check_bounds(pacific, 1) is some(gap) and gap <= 48
}

import ./history
import ./light { LevelRow, Light }
import ./samples { pacific, strait }
import ./trials { Trial, trial_of }
import /test/cables { long_cable, random_cable, varied_cable }
import ./lanes
import ./unlucky

fn repaired_levels(built: Chain, block: Block, span: Int, when_new: [Level]) -> List<LevelRow> {
  var repaired = Light.launch(built)
  repaired.travel(built, block, 0, span)
  repaired.cross_repaired(built, block, span)
  repaired.travel(built, block, span + 1, built.stages.size)
  repaired.levels(light.in_every_lane(when_new))
}

// Compares one history's bounds with its exact levels, after a repair in each span. Returns the
// most by which a sum of levels was above its bound, or none if the history was left in doubt.
fn check_bounds(source: Str, seed: Int, longest_wake: Size = 32) -> Int? {
  Trial { built, tables, block, .. } = try trial_of(source, seed, histories: 1)

  // Where scrambling dominates, the first day is the worst, and would hide a bound that's too high.
  when_new =
    each(lanes.first_day_levels(built), List.filled(built.channel_count, Level(snr.highest)))
  exact = List.filled_by(built.stages.size, span => {
    repaired_levels(built, block, span, when_new).map(levels => Int(levels[0]))
  })

  var bounder = Bounder(tables)
  no_needs = List.filled(built.channel_count, no_need)
  setup = Setup { ..Setup(built, tables, when_new, no_needs), longest_wake }

  // A need that a repair just misses has to leave it in doubt.
  for channel in 0..built.channel_count {
    var offered_needs = copy no_needs
    offered_needs[channel] = exact[(seed ^ channel).floor_mod(exact.size)][channel] + 1
    bounder.bound(tables, Setup { ..setup, offered_needs }, block)
    for span, outlook in bounder.outlooks {
      expect outlook.settled == 0 or exact[span][channel] >= offered_needs[channel]
    }
  }

  bounder.bound(tables, setup, block)
  if bounder.outlooks.any(outlook => outlook.settled == 0) { return none }
  gaps = List.filled_by(exact.size, span => exact[span].sum() - bounder.outlooks[span].level_sum)
  expect gaps.all(gap => gap >= 0)
  gaps.max()
}

test "no repair does more harm than its bound, on a short cable" (seed: Int, is_wild: Bool) {
  _ = check_bounds(random_cable(seed, is_wild), seed)
}

test "no repair does more harm than its bound, on a long cable" (seed: Int) {
  _ = check_bounds(long_cable(seed), seed, longest_wake: each(1, 3, 32))
}

test "no repair does more harm than its bound, with any curves" (seed: Int, wavelengths: u8) {
  _ = check_bounds(varied_cable(seed, 1 + Int(wavelengths) % 12, spans: 8), seed)
}

test "on a real cable, the bounds are within 0.004 dB on average" {
  set_time_limit(120s)
  expect check_bounds(pacific, 1) is some(gap) and gap <= 48
}

// Levels are added up 128 wavelengths at a time. Here each is capped by its first day's, which is
// far below any repair's, so the bound is the exact sum.
test "the bounds count every wavelength of a wide cable" {
  wavelengths = each(127, 128, 129, 256, 257)
  source = strait
    .replace(
      `"count": 6, "first_thz": 192, "spacing_ghz": 600, "symbol_rate_gbd": 95`,
      "\"count\": {wavelengths}, \"first_thz\": 192, \"spacing_ghz\": 10, \"symbol_rate_gbd\": 10",
    )
    .replace(`"limit_dbm": 10`, `"limit_dbm": 26`)
  Trial { built, tables, block, .. } =
    trial_of(source, 1, histories: 3) else panic("it has a model")
  lowest_cap = each(-500, 500)
  when_new = List.filled_by(wavelengths, channel => Level(lowest_cap + channel))
  var bounder = Bounder(tables)
  bounder.bound(tables, Setup(built, tables, when_new, List.filled(wavelengths, no_need)), block)
  for span, outlook in bounder.outlooks {
    exact = repaired_levels(built, block, span, when_new).sum(levels => Int(levels[..3].sum()))
    expect outlook.settled == 0b111
    expect outlook.level_sum == exact
  }
}

// A level is too coarse to show whether a wake allows for its own rounding. So this takes the
// estimate as true, follows each repair from it in 64-bit floats, and compares stage by stage.
fn expect_wakes_hold(source: Str, seed: Int, longest_wake: Size) {
  Trial { built, tables, estimate, .. } = trial_of(source, seed) else return
  setup = Setup { ..Setup(built, tables, [], []), longest_wake }
  var bounder = Bounder { ..Bounder(tables), estimate }
  trusted = estimate.trust(tables, setup.most_dimming).lanes
  bounder.find_wakes(setup, trusted)

  rows.for_each_lane(trusted & 0b111, k => {
    for span, stage in built.stages {
      expect_wake_holds(bounder, tables, span, stage.worst_repair, k)
      expect_shares_hold(bounder, tables, setup, span, k)
    }
  })
}

// A wake needs to know what share of the power so far an amplifier's extra noise is, at any later
// amplifier.
fn expect_shares_hold(bounder: Bounder, tables: Model, setup: Setup, from: Int, k: Int) {
  dimness = bounder.estimate.carriers[..from + 1].map(carrier => F64(carrier.dimness[k]))
  ((least_mix, most_mix), shares) = (setup.mix_ranges[from], bounder.shares[from])
  for at in from..tables.stage_count {
    mixes = tables.mixes[at / run_size].map(mix => F64(mix[at % run_size]))
    share = mixes[from] / (1.0 + List.filled_by(from + 1, i => mixes[i] * dimness[i]).sum())
    expect F64(least_mix * shares.low[k]) <= share <= F64(most_mix * shares.high[k])
  }
}

fn expect_wake_holds(bounder: Bounder, tables: Model, span: Int, repair: F32, k: Int) {
  (wake, carriers) = (bounder.wakes[span], bounder.estimate.carriers)
  dimness = carriers.map(carrier => F64(carrier.dimness[k]))
  var repaired = copy dimness, factor = 1.0 / F64(repair)
  for at in span..carriers.size {
    step = if at - span < wake.step_count {
      bounder.steps[wake.first_step + at - span]
    } else {
      Step { more_dimness: zeros, less_square: zeros }
    }

    expect (factor - 1.0) * dimness[at]
      <= F64(wake.noise_rise[k]) * dimness[at] + F64(step.more_dimness[k])

    // The repaired span is sent the same light as before, and the later ones less. Working out a
    // correction rounds twice, which `tangent_of` allows for along with the sum of the squares.
    if at > span {
      square = F64(carriers[at].sent_square[k])
      correction = F64(step.less_square[k]) * (1.0 - 2.0 * F64(model.rounding))
      expect square / (factor * factor) <= F64(wake.square_factor[k]) * square - correction
    }

    repaired[at] *= factor
    limit = F64(carriers[at].limit_dimness[k])
    repaired_limit = limit * total_power(tables, repaired, at) / total_power(tables, dimness, at)
    factor = max(repaired[at], repaired_limit) / max(dimness[at], limit)
  }
}

// Returns the power at an amplifier, per unit of carrier.
fn total_power(tables: Model, dimness: [F64], at: Int) -> F64 {
  mixes = tables.mixes[at / run_size]
  1.0 + List.filled_by(at + 1, from => F64(mixes[from][at % run_size]) * dimness[from]).sum()
}

test "a wake allows for its rounding, on a long cable" (seed: Int) {
  expect_wakes_hold(long_cable(seed), seed, longest_wake: each(1, 3, 32))
}

test "a wake allows for its rounding, with any curves" (seed: Int, wavelengths: u8) {
  expect_wakes_hold(varied_cable(seed, 1 + Int(wavelengths), spans: 12), seed, longest_wake: 32)
}

// Checks the first wavelength in one history. Returns false if it's in doubt, or lost.
fn check_unlucky_tangent(source: Str, seed: Int) -> Bool {
  Trial { built, tables, estimate, .. } = trial_of(source, seed, histories: 1) else return false
  dimming = Setup(built, tables, [], []).most_dimming
  trust = estimate.trust(tables, dimming)
  tangent = tangent_of(estimate, tables, trust, dimming, 0)
  if trust.lanes & 1 == 0 or tangent.per_noise[0] == 0.0 { return false }

  // A bound is rounded to the nearest level. Taking a repair's cost off it first rounds twice more.
  highest = tangent.level[0].nextafter(1e5).nextafter(1e5)
  impurity = unlucky.impurity(built, history.draw(built, seed, 0), 0, unlucky.each_luck())
  expect F64(highest) + 0.5 <= -1000.0 * impurity.log10()
  true
}

test "a tangent starts below the level, even if every rounding goes the wrong way" {
  expect check_unlucky_tangent(unlucky.worst_cable(), 1)
}

test "a tangent starts below the level with the worst rounding, on a short cable or a long one" (
  seed: Int,
  is_long: Bool,
) {
  _ = check_unlucky_tangent(
    if is_long { long_cable(seed) } else { random_cable(seed, false) },
    seed,
  )
}

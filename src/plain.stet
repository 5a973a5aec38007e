// The plain version of the simulation, which follows one history at a time. It defines the answers.
import ./cable { Cable }
import ./chain { Band, Chain, Stage }
import ./history { Sample, Wear }
import ./power_limit { Wave, hold_to_limit }
import ./service { Service }
import ./snr { Level }
import ./studies { Outcome, ServiceStudy, SpanCount, Study }
import ./tally { Findings, Kept, Tally }

pub fn outcome(
  described: Cable,
  sample: Sample,
  span_count: SpanCount,
  service: Service?,
) -> Outcome {
  if service is some(logged) {
    return outcome_in_service(ServiceStudy(described, sample, span_count, logged))
  }

  asked = Study(described, sample, span_count)
  asked.outcome(study(asked.chain, sample, asked.needs, tries_repairs: span_count > 0))
}

// Counts the histories in which each wavelength reaches each of the levels in `needs`. With
// `tries_repairs`, it counts them again for each span, with one more repair there.
pub fn study(chain: Chain, sample: Sample, needs: [Level], tries_repairs: Bool) -> Findings {
  repair_count = if tries_repairs { chain.stages.size } else { 0 }
  var findings = Findings(chain.channel_count, needs.size, repair_count)
  when_new = follow(chain, history.first_day(chain))
  for number in 0..sample.size {
    count_last_day(edit findings, chain, history.draw(chain, sample.seed, number), when_new, needs)
  }

  findings
}

pub fn outcome_in_service(in_service: ServiceStudy) -> Outcome {
  ServiceStudy { service, days, study: asked } = in_service
  (chain, sample, needs) = (asked.chain, asked.sample, asked.needs)
  repair_count = if asked.span_count > 0 { chain.stages.size } else { 0 }
  var findings = Findings(chain.channel_count, needs.size, repair_count)
  var kept = List.filled(days.size, Tally(chain.channel_count, needs.size)), every_contract = 0
  for number in 0..sample.size {
    var worst = List.filled(chain.channel_count, Level(snr.highest)), is_holding = true
    for day, aged in days {
      wear = history.draw(aged, sample.seed, number)
      if day == days.size - 1 { count_last_day(edit findings, chain, wear, worst, needs) }

      worst = worse_of(worst, follow(chain, wear))
      count(edit kept[day], worst, needs)
      for channel, sold in service.contracts {
        contract = sold else continue
        if day <= contract.judged_to and worst[channel] < needs[contract.rate] {
          is_holding = false
        }
      }
    }

    if is_holding { every_contract += 1 }
  }

  to_day = kept.map(counts => counts.qualified)
  in_service.outcome(findings, Kept { to_day, every_contract })
}

// Counts a history that ends with this wear, and whose worst levels until then were `earlier`.
fn count_last_day(
  edit findings: Findings,
  chain: Chain,
  wear: [Wear],
  earlier: [Level],
  needs: [Level],
) {
  levels = worse_of(earlier, follow(chain, wear))
  count(edit findings.as_is, levels, needs)
  for channel, level in levels { findings.spreads[channel].add(level, 1) }

  for span, edit counts in findings.repaired {
    count(edit counts, worse_of(earlier, follow(chain, repair(chain, wear, span))), needs)
  }
}

fn repair(chain: Chain, wear: [Wear], span: Int) -> List<Wear> {
  require wear.size == chain.stages.size, 0 <= span < wear.size

  claim identical(result, with_repair(chain, wear, span))

  var repaired = copy wear
  repaired[span].transmission *= chain.stages[span].worst_repair
  repaired
}

// A rate has to work on every judged day. An earlier one can be the worse where nonlinear noise
// dominates, since fading amplifiers then help.
fn worse_of(earlier: [Level], later: [Level]) -> List<Level> {
  List.filled_by(earlier.size, channel => min(earlier[channel], later[channel]))
}

fn count(edit counts: Tally, levels: [Level], needs: [Level]) {
  for channel, level in levels {
    counts.level_sum += level
    for rate, need in needs {
      if level >= need { counts.qualified[channel][rate] += 1 }
    }
  }
}

// Returns each wavelength's SNR at the far end of the cable.
fn follow(chain: Chain, wear: [Wear]) -> List<Level> {
  claim result.size == chain.channel_count
  claim every channel, level in result { level == level_at_end(chain, wear, channel) }

  light_at_end(chain, wear).map(wave => level_of(wave.signal / wave.noise))
}

pub spec fn level_at_end(chain: Chain, wear: [Wear], channel: Int) -> Int {
  require wear.size == chain.stages.size, 0 <= channel < chain.channel_count

  wave = light_at(chain, wear, wear.size)[channel]
  level_of(wave.signal / wave.noise)
}

fn light_at_end(chain: Chain, wear: [Wear]) -> List<Wave> {
  require wear.size == chain.stages.size

  claim identical(result, light_at(chain, wear, wear.size))

  var light = List.filled(chain.channel_count, Wave { signal: chain.launch_mw, noise: 0.0 })
  for at, stage in chain.stages {
    invariant identical(light, light_at(chain, wear, at))

    amplified = List.filled_by(light.size, channel => {
      cross(light[channel], stage.bands[channel], wear[at].transmission, stage.nonlinearity)
    })

    light = hold_to_limit(amplified, wear[at].limit_mw)
  }

  light
}

// A history with one more repair in this span, or with none if that's past the last.
pub spec fn with_repair(chain: Chain, wear: [Wear], span: Int) -> [Wear] {
  require wear.size == chain.stages.size

  claim result.size == wear.size

  if not 0 <= span < wear.size { return wear }
  transmission = wear[span].transmission * chain.stages[span].worst_repair
  wear.with_item_at(span, Wear { ..wear[span], transmission })
}

pub proof fn later_wear_changes_nothing(chain: Chain, a: [Wear], b: [Wear], at: Int) {
  require 0 <= at <= a.size, a.size == chain.stages.size, b.size == a.size
  require every span in 0..at { identical(a[span], b[span]) }
  decreases at

  claim identical(light_at(chain, a, at), light_at(chain, b, at))

  if at > 0 { later_wear_changes_nothing(chain, a, b, at - 1) }
}

// The light that enters span `at`, which the amplifier before it put out.
pub spec fn light_at(chain: Chain, wear: [Wear], at: Int) -> [Wave] {
  require 0 <= at <= wear.size, wear.size == chain.stages.size
  decreases at

  claim result.size == chain.channel_count

  if at == 0 { return launched(chain) }
  after_stage(light_at(chain, wear, at - 1), chain.stages[at - 1], wear[at - 1])
}

pub spec fn launched(chain: Chain) -> [Wave] {
  range_list(0, chain.channel_count).map(_ => Wave { signal: chain.launch_mw, noise: 0.0 })
}

pub spec fn after_stage(light: [Wave], stage: Stage, wear: Wear) -> [Wave] {
  require light.size == stage.bands.size <= 100_000

  power_limit.held(at_full_gain(light, stage, wear.transmission), wear.limit_mw)
}

pub spec fn at_full_gain(light: [Wave], stage: Stage, transmission: F32) -> [Wave] {
  require light.size == stage.bands.size

  range_list(0, light.size)
    .map(channel => cross(light[channel], stage.bands[channel], transmission, stage.nonlinearity))
}

// Takes a wave through a stage's filter, its fiber and its amplifier at full gain.
pub fn cross(wave: Wave, band: Band, transmission: F32, nonlinearity: F32) -> Wave {
  signal = wave.signal * band.filter
  noise = wave.noise * band.filter

  // Nonlinearity scrambles some of the signal into noise, and adds no power.
  power = signal + noise
  share = nonlinearity * power * power
  scrambled = signal * if share < 1.0 { share } else { 1.0 }

  net_gain = transmission * band.gain
  amplified = (signal - scrambled) * net_gain
  Wave {
    signal: if amplified < snr.faintest_mw { 0.0 } else { amplified },
    noise: (noise + scrambled) * net_gain + band.noise_mw,
  }
}

pub fn level_of(ratio: F32) -> Level {
  hundredths = 1000.0 * ratio.log10()
  i32(hundredths.floor().to_int_clamped(snr.lowest, snr.highest))
}

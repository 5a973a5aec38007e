// The plain version as it would be if all its roundings were as large as they can be, and none
// canceled another. No real cable is known to come near that, but the bounds have to allow for it.
import ./chain { Chain }
import ./history { Wear }
import ./light

// The factor by which each kind of operation is off.
pub data Luck {
  signal: F64,  // on the signal of the wavelength that's measured
  noise: F64,   // on its noise
  others: F64,  // on the other wavelengths
  total: F64,   // on the power that an amplifier finds it has to hold back
}

// Returns each of the 16 kinds of luck in turn.
pub fn each_luck() -> Luck {
  Luck { signal: off(), noise: off(), others: off(), total: off() }
}

fn off() -> F64 { 1.0 + each(-1.0, 1.0) / F64(1 << 24) }

// Returns a wavelength's noise over its signal at the far end. The steps are those of `plain.cross`
// and `power_limit.hold_to_limit`, with a factor for each rounding.
pub fn impurity(built: Chain, wear: [Wear], channel: Int, luck: Luck) -> F64 {
  count = built.channel_count
  offs = List.filled_by(count, c => {
    if c == channel { (luck.signal, luck.noise) } else { (luck.others, luck.others) }
  })

  var signals = List.filled(count, F64(built.launch_mw)), noises = List.filled(count, 0.0)
  for at, stage in built.stages {
    var wanted = 0.0
    for c, band in stage.bands {
      (s, n) = offs[c]
      if band.filter != 1.0 {
        signals[c] *= F64(band.filter) * s
        noises[c] *= F64(band.filter) * n
      }

      power = (signals[c] + noises[c]) * n
      share = F64(stage.nonlinearity) * power * n * power * n
      scrambled = if share < 1.0 { signals[c] * share * n } else { signals[c] }
      net_gain = F64(wear[at].transmission) * F64(band.gain) * s
      signals[c] = (signals[c] - scrambled) * s * net_gain * s
      noises[c] = ((noises[c] + scrambled) * n * net_gain * n + F64(band.noise_mw)) * n
      wanted = (wanted + (signals[c] + noises[c]) * luck.total) * luck.total
    }

    ceiling = F64(wear[at].limit_mw) * F64(light.headroom(count)) / luck.total
    if wanted > ceiling {
      squeeze = ceiling / wanted / luck.total
      for c, (s, n) in offs {
        signals[c] *= squeeze * s
        noises[c] *= squeeze * n
      }
    }
  }

  noises[channel] / signals[channel] * luck.noise
}

// Returns the file of a cable on which the first wavelength can drift furthest. It has a sliver of
// the power, so the second one sets every squeeze, and nearly half of that one is noise from the
// first amplifier. Its own noise comes from the last amplifier, after all the drift.
pub fn worst_cable() -> Text {
  amplifiers = [("first", 0, 20), ("middle", 0, 0), ("last", 20, 20)].map(((name, low, high)) => """
    "{name}": \{
      "gain_db": [[193, 50]],
      "noise_figure_db": [[192, {low}], [192.001, {high}]],
      "limit_dbm": 30, "fade_db_per_year": \{"low": 0, "high": 0}
    }
    """)
  spans = [span(0.0, "middle", `"lopsided"`), span(78.3, "first", "null")]
    + List.filled(900, span(0.0, "middle", "null"))
    + [span(55.0, "last", `"lopsided"`)]
  """
    \{
      "name": "Worst", "life_years": 25, "required_percent": 99, "margin_db": 0,
      "rates": [\{"gbps": 100, "snr_db": 0}],
      "channels": \{
        "count": 2, "first_thz": 192, "spacing_ghz": 1, "symbol_rate_gbd": 1, "launch_dbm": 20
      },
      "fiber": \{"aging_db_per_km_year": \{"low": 0, "high": 0}, "nonlinear_snr_db": 200},
      "amplifiers": \{{amplifiers.join(", ")}},
      "filters": \{"lopsided": \{"loss_db": [[192, 20], [192.001, 0]]}},
      "seabeds": \{"calm": \{"repairs_per_1000_km_year": 0, "repair_db": \{"low": 0, "high": 0}}},
      "spans": [{spans.join(", ")}]
    }
    """
}

fn span(loss_db: F64, amplifier: Str, filter: Str) -> Text {
  """
    \{
      "name": "s", "km": 0, "loss_db": {loss_db}, "seabed": "calm", "amplifier": "{amplifier}",
      "filter": {filter}
    }
    """
}

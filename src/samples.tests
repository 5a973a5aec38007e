// Cable files that several modules' tests share.
import random
import ./cable
import ./chain { Chain }

pub const strait: Str = embed "../examples/strait.json"
pub const pacific: Str = embed "../examples/pacific.json"

// Returns the Strait's file with each place that has `from` changed.
pub fn strait_with(from: Str, to: Str) -> Text {
  expect strait.contains(from)
  strait.replace(from, to)
}

pub fn chain_of(source: Str) -> Chain { chain.of(cable.read(source)) }

// Returns the file of a small random cable. A wild one uses the whole range of every quantity,
// and favors the ends. The others could be built, so their SNRs are near what their rates need.
pub fn random_cable(seed: Int, is_wild: Bool) -> Text {
  var dice = Dice { rng: random.new(seed), is_wild }
  amplifiers = ["a", "b"].map(name => """
    "{name}": \{
      "gain_db": {dice.curve((12, 16), (0, 50))},
      "noise_figure_db": {dice.curve((4, 9), (0, 20))},
      "limit_dbm": {dice.number((-5, 8), (-10, 40))},
      "fade_db_per_year": {dice.range((0, 0.05), (0, 1))}
    }
    """)
  spans = List.filled_by(dice.rng.between(1, 7), i => """
    \{
      "name": "span {i}", "seabed": "bed", "amplifier": "{if dice.rng.chance(0.5) { "a" } else { "b" }}",
      "km": {dice.number((40, 90), (0, 1000))}, "loss_db": {dice.number((9, 15), (0, 100))},
      "filter": {if dice.rng.chance(0.3) { `"f"` } else { "null" }}
    }
    """)

  """
    \{
      "name": "Random", "life_years": {dice.number((5, 30), (0, 100))},
      "required_percent": {dice.rng.between(1, 100)}, "margin_db": {dice.rng.between(0, 2)},
      "rates": [{[24, 14, 20, 17, 22].map(db => "\{\"gbps\": {db * 25}, \"snr_db\": {db}}").join(", ")}],
      "channels": \{
        "count": {dice.rng.between(1, 5)}, "first_thz": 192, "spacing_ghz": 1000,
        "symbol_rate_gbd": {dice.number((30, 130), (1, 1000))},
        "launch_dbm": {dice.number((-5, 3), (-30, 30))}
      },
      "fiber": \{
        "aging_db_per_km_year": {dice.range((0, 0.0005), (0, 1))},
        "nonlinear_snr_db": {dice.number((28, 45), (0, 200))}
      },
      "amplifiers": \{{amplifiers.join(", ")}},
      "filters": \{"f": \{"loss_db": {dice.curve((0, 3), (0, 60))}}},
      "seabeds": \{"bed": \{
        "repairs_per_1000_km_year": {dice.number((0, 1), (0, 100))},
        "repair_db": {dice.range((0, 3), (0, 100))}
      }},
      "spans": [{spans.join(", ")}]
    }
    """
}

// Returns the file of a random cable of up to 40 spans, whose gains about make up for its losses.
// Its amplifiers may be saturated or starved, its gain flat or lopsided, and its spans all alike.
pub fn long_cable(seed: Int) -> Text {
  var dice = Dice { rng: random.new(seed), is_wild: false }
  gain_db = 12.0 + dice.one_of([0, 0.5, 1, 2, 4])
  ripple_db = dice.one_of([0, 0.1, 0.3, 1])
  spread_db = dice.one_of([0, 0.5, 2])
  amplifiers = ["a", "b"].map(name => """
    "{name}": \{
      "gain_db": {dice.curve((gain_db, gain_db + ripple_db), (0, 50))},
      "noise_figure_db": {dice.curve((4, dice.one_of([6, 18])), (0, 20))},
      "limit_dbm": {dice.one_of([5, 6, 6, 8, 20])},
      "fade_db_per_year": {dice.range((0, 0.04), (0, 1))}
    }
    """)
  spans = List.filled_by(dice.rng.between(10, 40), i => """
    \{
      "name": "span {i}", "seabed": "{if dice.rng.chance(0.7) { "deep" } else { "shelf" }}",
      "amplifier": "{if dice.rng.chance(0.5) { "a" } else { "b" }}", "km": 70,
      "loss_db": {dice.number((11.5 - spread_db, 11.5 + spread_db), (0, 100))},
      "filter": {if i % 7 == 6 { `"f"` } else { "null" }}
    }
    """)
  rates = List.filled_by(24, i => "\{\"gbps\": {100 + 25 * (i ^ 1)}, \"snr_db\": {i + 1}}")

  """
    \{
      "name": "Long", "life_years": {dice.one_of([0, 10, 25, 25, 25])}, "margin_db": 0.5,
      "required_percent": {dice.one_of([50, 90, 99, 99, 99.9, 100])}, "rates": [{rates.join(", ")}],
      "channels": \{
        "count": {dice.rng.between(1, 9)}, "first_thz": 192, "spacing_ghz": 500,
        "symbol_rate_gbd": {dice.number((30, 130), (1, 1000))},
        "launch_dbm": {dice.number((-5, 1), (-30, 30))}
      },
      "fiber": \{
        "aging_db_per_km_year": {dice.range((0, 0.0003), (0, 1))},
        "nonlinear_snr_db": {dice.one_of([24, 30, 34, 38, 200])}
      },
      "amplifiers": \{{amplifiers.join(", ")}},
      "filters": \{"f": \{"loss_db": {dice.curve((0, 2), (0, 60))}}},
      "seabeds": \{
        "shelf": \{"repairs_per_1000_km_year": 0.3, "repair_db": {dice.range((0, 1), (0, 100))}},
        "deep": \{"repairs_per_1000_km_year": 0.03, "repair_db": {dice.range((0, dice.one_of([0, 3, 3, 10])), (0, 100))}}
      },
      "spans": [{spans.join(", ")}]
    }
    """
}

type Dice { rng: random.Rng, is_wild: Bool }

fn Dice.one_of(edit self, choices: [F64]) -> F64 { choices[@rng.below(choices.size)] }

fn Dice.number(edit self, usual: (F64, F64), allowed: (F64, F64)) -> F64 {
  if @is_wild and @rng.chance(0.3) {
    return if @rng.chance(0.5) { allowed.0 } else { allowed.1 }
  }

  (low, high) = if @is_wild and @rng.chance(0.3) { allowed } else { usual }
  (low + (high - low) * @rng.float()).round_to(if high < 0.1 { 6 } else { 2 })
}

fn Dice.range(edit self, usual: (F64, F64), allowed: (F64, F64)) -> Text {
  ends = [@number(usual, allowed), @number(usual, allowed)]
  (low, high) = if ends[0] < ends[1] { (ends[0], ends[1]) } else { (ends[1], ends[0]) }
  "\{\"low\": {low}, \"high\": {high}}"
}

fn Dice.curve(edit self, usual: (F64, F64), allowed: (F64, F64)) -> Text {
  "[[192, {@number(usual, allowed)}], [196, {@number(usual, allowed)}]]"
}

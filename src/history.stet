// Random histories: what age and repairs have done to each span by a chain's `to_year`.
import random { Rng }
import ./cable { Range }
import ./chain { Chain, Stage, from_db }

pub type HistoryCount = Int where 1 <= it <= 1_000_000_000

// The histories of a study. Each depends only on the seed and its number, so it's the same
// whichever lane or core it's given to.
pub data Sample { seed: Int, size: HistoryCount }

// One span's state at the end of a history.
pub data Wear {
  transmission: F32,  // the share of the light that gets through the fiber and its splices
  limit_mw: F32,      // the most that the faded amplifier can put out
}

// Returns each span's state before any wear. Without a log, that's where every history starts.
pub fn first_day(chain: Chain) -> List<Wear> {
  chain.stages.map(stage => Wear {
    transmission: F32(from_db(-stage.loss_db)),
    limit_mw: F32(from_db(stage.limit_dbm)),
  })
}

// Returns the wear on each span in the history with this number.
pub fn draw(chain: Chain, seed: Int, number: Int) -> List<Wear> {
  claim result.size == chain.stages.size

  var rng = random.stream(seed, number)

  // The whole cable is one kind of fiber, so it all ages alike. A rate for each span would average
  // out over a long chain, and hide the risk.
  aging_db_per_km = within(chain.aging_db_per_km_year, edit rng) * chain.to_year

  var history = List<Wear>()
  for stage in chain.stages {
    // With a generator for each span, an edit to one span leaves the others' histories alone, and a
    // later day only adds to the repairs of an earlier one.
    history.push(draw_span(chain, stage, aging_db_per_km, rng.next()))
  }

  history
}

pub fn draw_span(chain: Chain, stage: Stage, aging_db_per_km: F64, seed: u64) -> Wear {
  var rng = random.new(seed)
  fade_db = within(stage.fade_db_per_year, edit rng) * chain.to_year
  splices_db = repairs_db(stage, chain.logged_to_year, edit rng)
  Wear {
    transmission: F32(from_db(-(stage.loss_db + aging_db_per_km * stage.km + splices_db))),
    limit_mw: F32(from_db(stage.limit_dbm - fade_db)),
  }
}

// Returns the total loss of a span's repairs, which come as a Poisson process.
fn repairs_db(stage: Stage, logged_to_year: F64, edit rng: Rng) -> F64 {
  today = stage.expected_by(logged_to_year)
  var total_db = 0.0, elapsed = wait(edit rng)
  while elapsed < stage.expected_repairs {
    // One that the log replaces is still drawn, so that the later ones are the new cable's.
    repair_db = within(stage.seabed.repair_db, edit rng)
    if elapsed >= today { total_db += repair_db }
    elapsed += wait(edit rng)
  }

  total_db
}

// Returns the time until the next repair, in units of the mean time between repairs.
fn wait(edit rng: Rng) -> F64 { -(1.0 - rng.float()).ln() }

fn within(range: Range, edit rng: Rng) -> F64 { range.low + (range.high - range.low) * rng.float() }

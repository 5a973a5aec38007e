// Draws a block of histories at once, one in each SIMD lane. They're `history.draw`'s to the last
// bit, so change the two together.
import hint
import cpu/simd512
import ./cable { Range }
import ./chain { Chain, Stage, from_db }
import ./history { Sample, Wear }
import ./rows { Lane, Lanes, Row, for_each_lane, lanes_where, row, width, zeros }

type Words = [u64; width]
type WideRow = [F64; width]

pub data Wears { transmission: Row, limit_mw: Row }

// Up to `width` histories. The lanes from `live` on hold others, which aren't counted.
pub data Block { wear: List<Wears>, live: Int where 0 <= it <= width }

// A span that may have been repaired in one lane's history, and the seed of its generator there.
data Suspect { span: Int, lane: Lane, seed: u64 }

pub fn count_in(sample: Sample) -> Int { sample.size.ceil_div(width) }

pub fn Block.of_one(one: [Wear]) -> Block {
  wear =
    one.map(it => Wears { transmission: [it.transmission; width], limit_mw: [it.limit_mw; width] })
  Block { wear, live: 1 }
}

pub fn Block.empty(chain: Chain) -> Block {
  Block { ..Block.of_one(history.first_day(chain)), live: 0 }
}

pub fn Block.live_lanes(self) -> Lanes { u16((1 << @live) - 1) }

// Adds a copy of the history in one lane of another block.
pub fn Block.add_lane(edit self, other: Block, lane: Lane) {
  require @live < width, other.wear.size == @wear.size

  free = @live
  for span, edit wear in @wear {
    wear.transmission[free] = other.wear[span].transmission[lane]
    wear.limit_mw[free] = other.wear[span].limit_mw[lane]
  }

  @live += 1
}

// Returns the block of the sample's histories that has this number.
pub simd fn Block.draw(chain: Chain, sample: Sample, number: Int) -> Block {
  simd512.enable()
  first = number * width
  var rng = Generators.streams(sample.seed, first)
  var aging_db_per_km = rng.floats()
  for k in 0..width {
    aging_db_per_km[k] = within(chain.aging_db_per_km_year, aging_db_per_km[k]) * chain.life_years
  }

  // Few spans are ever repaired, so this draws each as if it weren't, and notes those that may be.
  var wear = List<Wears>(), suspects = List<Suspect>()
  wear.reserve(chain.stages.size)
  for span, stage in chain.stages {
    seeds = rng.next()
    var span_rng = Generators(seeds)
    fades = span_rng.floats()
    waits = span_rng.floats()
    wear.push(Wears {
      transmission: factors(k => -(stage.loss_db + aging_db_per_km[k] * stage.km)),
      limit_mw: factors(
        k => stage.limit_dbm - within(stage.fade_db_per_year, fades[k]) * chain.life_years
      ),
    })

    // The wait for the first repair is -ln(1 - x), which is never less than x.
    expected = expected_repairs(stage, chain.life_years)
    for_each_lane(lanes_where(k => waits[k] < expected), lane => {
      suspects.push(Suspect { span, lane, seed: seeds[lane] })
    })
  }

  for group in suspects.chunks(width) { add_repairs(edit wear, chain, group, aging_db_per_km) }
  Block { wear, live: min(width, sample.size - first) }
}

// Draws the repairs of up to `width` suspects, with one in each lane.
simd fn add_repairs(
  edit wear: [Wears],
  chain: Chain,
  suspects: [Suspect],
  aging_db_per_km: WideRow,
) {
  require suspects.size <= width

  simd512.enable()
  var seeds = [u64(0); width], expected = [0.0; width], fiber_db = [0.0; width]
  var low_db = [0.0; width], high_db = [0.0; width]
  for k, suspect in suspects {
    stage = chain.stages[suspect.span]
    seeds[k] = suspect.seed
    expected[k] = expected_repairs(stage, chain.life_years)
    fiber_db[k] = stage.loss_db + aging_db_per_km[suspect.lane] * stage.km
    (low_db[k], high_db[k]) = (stage.seabed.repair_db.low, stage.seabed.repair_db.high)
  }

  var rng = Generators(seeds), elapsed = [0.0; width], splices_db = [0.0; width]
  _ = rng.next()  // That was the amplifier's fade.
  loop {
    waits = rng.floats()
    for k in 0..width { elapsed[k] -= (1.0 - waits[k]).ln() }
    if lanes_where(k => elapsed[k] < expected[k]) == 0 { break }

    sizes = rng.floats()
    for k in 0..width {
      repair_db = low_db[k] + (high_db[k] - low_db[k]) * sizes[k]
      splices_db[k] += if elapsed[k] < expected[k] { repair_db } else { 0.0 }
    }
  }

  transmission = factors(k => -(fiber_db[k] + splices_db[k]))
  for k, suspect in suspects {
    wear[suspect.span].transmission[suspect.lane] = transmission[k]
  }
}

fn expected_repairs(stage: Stage, years: F64) -> F64 {
  stage.seabed.repairs_per_1000_km_year * stage.km / 1000.0 * years
}

inline fn within(range: Range, part: F64) -> F64 { range.low + (range.high - range.low) * part }

const doublings_per_db = (10.0).log2() / 10.0

// The series of 2^x, which is right to a part in 1e11 from -0.5 to 0.5.
const series_terms = 10
const series: List<F64> = List.filled_by(series_terms, n => (2.0).ln().powi(n) / F64(n + 1).gamma())
const series_error = 2e-11

// Adding this rounds a number to a whole one, and leaves that in the low bits.
const rounder = F64(3 << 51)

// Returns `F32(from_db(db(k)))` in each lane, for up to 300 dB. A short series is near enough to
// say which F32 that is, unless the answer is almost halfway between two.
inline fn factors(db: fn(Lane) -> F64) -> Row {
  var below = zeros, above = zeros, all_db = [0.0; width]
  for k in 0..width {
    all_db[k] = db(k)
    unlimited = all_db[k] * doublings_per_db
    doublings = if unlimited > -200.0 { unlimited } else { -200.0 }  // That's already 0 as an F32.
    shifted = doublings + rounder
    fraction = doublings - (shifted - rounder)
    var sum = series[series_terms - 1]
    for n in reverse 0..series_terms - 1 { sum = sum.mul_add(fraction, series[n]) }
    factor = sum * F64.from_bits((shifted.bits() +% 1023) <<% 52)
    below[k] = F32(factor * (1.0 - series_error))
    above[k] = F32(factor * (1.0 + series_error))
  }

  if lanes_where(k => below[k] != above[k]) == 0 { below } else { slow_factors(all_db) }
}

simd fn slow_factors(db: WideRow) -> Row {
  hint.no_inline()
  row(k => F32(from_db(db[k])))
}

// A `random.Rng` in each lane: xoshiro256**, seeded by SplitMix64.
type Generators { a: Words, b: Words, c: Words, d: Words }

const golden_gamma: u64 = 0x9e37_79b9_7f4a_7c15

inline fn Generators.new(seeds: Words) -> Generators {
  Generators {
    a: split_mix(seeds, 1),
    b: split_mix(seeds, 2),
    c: split_mix(seeds, 3),
    d: split_mix(seeds, 4),
  }
}

// Returns `random.stream(seed, first + k)` in each lane k.
inline fn Generators.streams(seed: Int, first: Int) -> Generators {
  var seeds = [u64(0); width]
  for k in 0..width {
    seeds[k] = u64.wrap(seed) +% u64(first + k) *% 4 *% golden_gamma
  }

  Generators(seeds)
}

inline fn split_mix(seeds: Words, step: u64) -> Words {
  var mixed = seeds
  for k in 0..width {
    var x = seeds[k] +% step *% golden_gamma
    x = (x ^ (x >> 30)) *% 0xbf58_476d_1ce4_e5b9
    x = (x ^ (x >> 27)) *% 0x94d0_49bb_1331_11eb
    mixed[k] = x ^ (x >> 31)
  }

  mixed
}

inline fn Generators.next(edit self) -> Words {
  var drawn = [u64(0); width]
  for k in 0..width {
    (a, b, c, d) = (@a[k], @b[k], @c[k] ^ @a[k], @d[k] ^ @b[k])
    drawn[k] = (b *% 5).rotate_left(7) *% 9
    (@a[k], @b[k], @c[k], @d[k]) = (a ^ d, b ^ c, c ^ (b <<% 17), d.rotate_left(45))
  }

  drawn
}

inline fn Generators.floats(edit self) -> WideRow {
  drawn = @next()
  var parts = [0.0; width]
  for k in 0..width { parts[k] = F64(drawn[k] >> 11) * (F64.epsilon() / 2.0) }
  parts
}

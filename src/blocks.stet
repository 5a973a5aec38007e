// Draws a block of histories at once, one in each SIMD lane. They're `history.draw`'s to the last
// bit, so change the two together.
import cpu/simd512
import ./chain { Chain }
import ./history { Sample, Wear }
import ./rows {
  Lane, LaneCount, Lanes, Row, first_lanes, for_each_bit, for_each_lane, lanes_where, width, zeros,
}

type Words = [u64; width]
type WideRow = [F64; width]

pub data Wears { transmission: Row, limit_mw: Row }

// Up to `width` histories. The lanes from `live` on hold others, which aren't counted.
pub data Block { wear: List<Wears>, live: LaneCount }

// A span in one lane's history.
data Place { span: Size, lane: Lane }

// A set of places, with a bit for each.
type Places { words: List<u64> }

const spans_per_word = 64 / width

pub spec fn Wears.lane(self, k: Int) -> Wear {
  require 0 <= k < width

  Wear { transmission: @transmission[k], limit_mw: @limit_mw[k] }
}

pub spec fn Block.history(self, k: Int) -> [Wear] {
  require 0 <= k < width

  @wear.map(wear => wear.lane(k))
}

// These ranges follow from those of a cable file, and the proofs about the light rely on them.
pub inline fn Wears.check_ranges(self) {
  claim @has_ranges()

  in_range = lanes_where(
    k => (0.0 <= @transmission[k])
      & (@transmission[k] <= 1.0)
      & (1e-16 <= @limit_mw[k])
      & (@limit_mw[k] <= 2e4)
  )

  if in_range != first_lanes(width) { panic("wear is within the ranges of a cable file") }
}

pub spec fn Wears.has_ranges(self) -> Bool {
  every k in 0..width {
    0.0 <= @transmission[k] <= 1.0 and 1e-16 <= @limit_mw[k] <= 2e4
  }
}

pub fn count_in(sample: Sample) -> Int { sample.size.ceil_div(width) }

pub fn Block.of_one(one: [Wear]) -> Block {
  wear =
    one.map(it => Wears { transmission: [it.transmission; width], limit_mw: [it.limit_mw; width] })
  Block { wear, live: 1 }
}

pub fn Block.empty(chain: Chain) -> Block {
  Block { ..Block.of_one(history.first_day(chain)), live: 0 }
}

pub fn Block.live_lanes(self) -> Lanes { first_lanes(@live) }

// Adds a copy of the history in one lane of another block.
pub fn Block.add_lane(edit self, other: Block, lane: Lane) {
  require @live < width, other.wear.size == @wear.size

  free = @live
  for span, edit wear in @wear {
    wear.transmission[free] = other.wear[span].transmission[lane]
    wear.limit_mw[free] = other.wear[span].limit_mw[lane]
  }

  @live += 1
}

// Returns the block of the sample's histories that has this number.
pub simd fn Block.draw(chain: Chain, sample: Sample, number: Int) -> Block {
  simd512.enable()
  first = number * width
  var rng = Generators.streams(sample.seed, first)
  aging = chain.aging_db_per_km_year
  var aging_db_per_km = rng.floats()
  for k in 0..width {
    aging_db_per_km[k] = (aging.low + (aging.high - aging.low) * aging_db_per_km[k]) * chain.to_year
  }

  // Few spans are ever repaired, so this draws each as if it weren't, and notes those that may be.
  // With no branch or call in the loop, it all stays in registers.
  count = chain.stages.size
  var wear = List.filled(count, Wears { transmission: zeros, limit_mw: zeros })
  var seeds = List.filled(count, [u64(0); width])
  var repaired = Places(count), unsure = Places(count)
  for span, stage in chain.stages {
    span_seeds = rng.next()
    var span_rng = Generators(span_seeds)
    fades = span_rng.floats()
    waits = span_rng.floats()
    (loss, km) = (stage.loss_db * -doublings_per_db, stage.km * -doublings_per_db)
    transmission = powers_of_two(k => aging_db_per_km[k].mul_add(km, loss))
    fade = stage.fade_db_per_year
    highest = (stage.limit_dbm - fade.low * chain.to_year) * doublings_per_db
    range = (fade.low - fade.high) * chain.to_year * doublings_per_db
    limit_mw = powers_of_two(k => fades[k].mul_add(range, highest))
    wear[span] = Wears { transmission: transmission.values, limit_mw: limit_mw.values }
    seeds[span] = span_seeds

    // The wait for the first repair is -ln(1 - x), which is never less than x.
    repaired.add(span, lanes_where(k => waits[k] < stage.expected_repairs))
    unsure.add(span, transmission.unsure | limit_mw.unsure)
  }

  for group in repaired.list().chunks(width) {
    for_each_lane(add_repairs(edit wear, chain, group, seeds, aging_db_per_km), k => {
      unsure.add(group[k].span, u16(1) << group[k].lane)
    })
  }

  for Place { span, lane } in unsure.list() {
    one = history.draw_span(chain, chain.stages[span], aging_db_per_km[lane], seeds[span][lane])
    (wear[span].transmission[lane], wear[span].limit_mw[lane]) = (one.transmission, one.limit_mw)
  }

  Block { wear, live: min(width, sample.size - first) }
}

// The plain version adds up waits of -ln(1 - x), until they reach the number of repairs that's
// expected. This multiplies the 1 - x instead, from e to the power of that number down to 1. For up
// to `most_expected` repairs, the two agree unless the product comes this near to 1.
const unsure_margin = 1e-6
const most_expected = 50.0

// Draws the repairs in up to `width` places, one in each lane. Returns the lanes that it's unsure
// of.
simd fn add_repairs(
  edit wear: [Wears],
  chain: Chain,
  places: [Place],
  all_seeds: [Words],
  aging_db_per_km: WideRow,
) -> Lanes {
  require places.size <= width

  simd512.enable()
  var seeds = [u64(0); width], expected = [0.0; width], fiber_db = [0.0; width]
  var low_db = [0.0; width], high_db = [0.0; width]
  for k, place in places {
    stage = chain.stages[place.span]
    seeds[k] = all_seeds[place.span][place.lane]
    expected[k] = stage.expected_repairs
    fiber_db[k] = stage.loss_db + aging_db_per_km[place.lane] * stage.km
    (low_db[k], high_db[k]) = (stage.seabed.repair_db.low, stage.seabed.repair_db.high)
  }

  var unsure = lanes_where(k => expected[k] > most_expected), left = [0.0; width]
  for k in 0..width {
    left[k] = if expected[k] > most_expected { 0.0 } else { expected[k].exp() }
  }

  // A second product says which repairs come before today. A new cable doesn't pay for it.
  has_past = chain.logged_to_year > 0.0
  var until_today = [0.0; width]
  if has_past {
    for k, place in places {
      until_today[k] = chain.stages[place.span].expected_by(chain.logged_to_year).exp()
    }
  }

  var rng = Generators(seeds), splices_db = [0.0; width]
  _ = rng.next()  // That was the amplifier's fade.
  loop {
    waits = rng.floats()
    for k in 0..width { left[k] *= 1.0 - waits[k] }
    unsure |= lanes_where(k => (left[k] - 1.0).abs() < unsure_margin)
    if lanes_where(k => left[k] > 1.0) == 0 { break }

    sizes = rng.floats()
    for k in 0..width {
      repair_db = low_db[k] + (high_db[k] - low_db[k]) * sizes[k]
      splices_db[k] += if left[k] > 1.0 { repair_db } else { 0.0 }
    }

    if has_past {
      for k in 0..width {
        until_today[k] *= 1.0 - waits[k]
        splices_db[k] = if until_today[k] > 1.0 { 0.0 } else { splices_db[k] }
      }

      unsure |= lanes_where(k => (until_today[k] - 1.0).abs() < unsure_margin)
    }
  }

  transmission = powers_of_two(k => (fiber_db[k] + splices_db[k]) * -doublings_per_db)
  for k, place in places {
    wear[place.span].transmission[place.lane] = transmission.values[k]
  }

  (unsure | transmission.unsure) & first_lanes(places.size)
}

fn Places.new(span_count: Size) -> Places {
  Places { words: List.filled(span_count.ceil_div(spans_per_word), 0) }
}

inline fn Places.add(edit self, span: Size, lanes: Lanes) {
  @words[span / spans_per_word] |= u64(lanes) << (span % spans_per_word * width)
}

simd fn Places.list(self) -> List<Place> {
  var places = List<Place>()
  places.reserve(@words.sum(bits => bits.count_ones()))
  for word, bits in @words {
    for_each_bit(bits, bit => {
      places.push(Place { span: word * spans_per_word + bit / width, lane: bit % width })
    })
  }

  places
}

const doublings_per_db = (10.0).log2() / 10.0

// The series of 2^x is right to a part in 1e11 from -0.5 to 0.5. This one is always a little low.
const series_terms = 10
const series_error = 2e-11

const series: List<F64> = List.filled_by(series_terms, n => {
  (1.0 - series_error) * (2.0).ln().powi(n) / F64(n + 1).gamma()
})

// Adding this rounds a number to a whole one, and leaves that in the low bits as an F64's exponent.
const rounder = F64((3 << 51) + 1023)

data Powers { values: Row, unsure: Lanes }

// Returns the F32 that's nearest to each power of two, for exponents up to 100. A short series is
// enough to say which that is, unless the answer is almost halfway between two.
inline fn powers_of_two(exponent: fn(Lane) -> F64) -> Powers {
  var below = zeros, above = zeros
  for k in 0..width {
    unlimited = exponent(k)
    doublings = if unlimited > -200.0 { unlimited } else { -200.0 }  // That's already 0 as an F32.
    shifted = doublings + rounder
    fraction = doublings - (shifted - rounder)
    var sum = series[series_terms - 1]
    for n in reverse 0..series_terms - 1 { sum = sum.mul_add(fraction, series[n]) }
    power = sum * F64.from_bits(shifted.bits() <<% 52)
    below[k] = F32(power)
    above[k] = F32(power * (1.0 + 2.0 * series_error))
  }

  Powers { values: below, unsure: lanes_where(k => below[k] != above[k]) }
}

// A `random.Rng` in each lane: xoshiro256**, seeded by SplitMix64.
type Generators { a: Words, b: Words, c: Words, d: Words }

const golden_gamma: u64 = 0x9e37_79b9_7f4a_7c15

inline fn Generators.new(seeds: Words) -> Generators {
  Generators {
    a: split_mix(seeds, 1),
    b: split_mix(seeds, 2),
    c: split_mix(seeds, 3),
    d: split_mix(seeds, 4),
  }
}

// Returns `random.stream(seed, first + k)` in each lane k.
inline fn Generators.streams(seed: Int, first: Int) -> Generators {
  var seeds = [u64(0); width]
  for k in 0..width {
    seeds[k] = u64.wrap(seed) +% u64(first + k) *% 4 *% golden_gamma
  }

  Generators(seeds)
}

inline fn split_mix(seeds: Words, step: u64) -> Words {
  var mixed = seeds
  for k in 0..width {
    var x = seeds[k] +% step *% golden_gamma
    x = (x ^ (x >> 30)) *% 0xbf58_476d_1ce4_e5b9
    x = (x ^ (x >> 27)) *% 0x94d0_49bb_1331_11eb
    mixed[k] = x ^ (x >> 31)
  }

  mixed
}

inline fn Generators.next(edit self) -> Words {
  var drawn = [u64(0); width]
  for k in 0..width {
    (a, b, c, d) = (@a[k], @b[k], @c[k] ^ @a[k], @d[k] ^ @b[k])
    drawn[k] = (b *% 5).rotate_left(7) *% 9
    (@a[k], @b[k], @c[k], @d[k]) = (a ^ d, b ^ c, c ^ (b <<% 17), d.rotate_left(45))
  }

  drawn
}

inline fn Generators.floats(edit self) -> WideRow {
  drawn = @next()
  var parts = [0.0; width]
  for k in 0..width { parts[k] = F64(drawn[k] >> 11) * (F64.epsilon() / 2.0) }
  parts
}

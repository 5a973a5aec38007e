// The proofs about levels suppose `light.quick_levels_are_right`. This tries it on every F32 from
// -30 to 60 dB, and on some of the others, which all count as the lowest level or the highest. With
// --all it tries every F32, as slow/every_ratio.sh does.
import parallel
import /src/light

const batch_size = 1 << 20

fn mistakes_in(batch: Int, tries_all: Bool) -> Int {
  (first, end) = (batch * batch_size, (batch + 1) * batch_size)
  is_in_range = end > F32(1e-3).bits() and first <= F32(1e6).bits()
  var mistakes = 0, bits = first
  while bits < end {
    if not light.quick_level_is_right(F32.from_bits(u32(bits))) { mistakes += 1 }
    bits += if tries_all or is_in_range { 1 } else { 1009 }
  }

  mistakes
}

fn main() -> u8 {
  tries_all = Env.args().any(arg => arg == "--all")
  batch_count = (1 << 32) / batch_size
  mistakes = parallel.filled_by(batch_count, batch => mistakes_in(batch, tries_all)).sum()
  if mistakes == 0 { return 0 }
  Log.line("{mistakes} ratios get the wrong level")
  1
}

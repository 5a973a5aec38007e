// Rows of numbers, with one number from each history of a block. In a `simd fn`, a row is a vector.
import masks { Lane16 }

pub const width = 16

pub type Lane = Lane16
pub type LaneCount = Int where 0 <= it <= width
pub type Row = [F32; width]

// A set of lanes, with a bit for each.
pub type Lanes = u16

pub const zeros: Row = [0.0; width]
pub const ones: Row = [1.0; width]

pub inline fn row(value: fn(Lane) -> F32) -> Row {
  var values = zeros
  for k in 0..width { values[k] = value(k) }
  values
}

pub inline fn lanes_where(test: fn(Lane) -> Bool) -> Lanes { masks.bitmask_x16(test) }

pub spec fn has_lane(set: Lanes, k: Lane) -> Bool { (u64(set) >> k) & 1 == 1 }

pub inline fn first_lanes(count: LaneCount) -> Lanes { u16((1 << count) - 1) }

pub inline fn for_each_lane(lanes: Lanes, visit: fn(Lane)) {
  for_each_bit(lanes, bit => visit(bit))
}

pub inline fn for_each_bit(bits: u64, visit: fn(masks.Lane64)) {
  var left = bits
  while left != 0 {
    visit(masks.first_set_bit(left))
    left = masks.clear_first_set_bit(left)
  }
}

// Each of these is one instruction.
pub inline fn lesser(a: F32, b: F32) -> F32 {
  if a < b { a } else { b }
}

pub inline fn greater(a: F32, b: F32) -> F32 {
  if a > b { a } else { b }
}

// Packs a choice's value and its tag into one float, its key, for a sheet in each lane. A tag is
// the number that picks.stet gives a choice. The higher key has the higher value in millionths, or
// the same value and the higher tag.
part proofs/keys

import ./endings { forbidden }
import ./lanes { Lane, Lanes, lanes, zeros }
import ./points { Millionths, millionths, rounded }

// From this up to twice as much, floats are whole numbers, and their low bits are the number's.
const lowest_key = F64(1 << 52)
const lowest_bits: u64 = 0x4330_0000_0000_0000

pub type Tags = [u32; lanes]

pub type Shift = Int where 0 <= it <= 31

// A key is lowest_key + ((millionths - low) << shift) + tag.
pub type Packing {
  // This is lowest_key - low.
  offset: Lanes,
  pub readonly shift: Shift,
  low: ProofOnly<[Millionths; lanes]>,
  high: ProofOnly<[Millionths; lanes]>,
}
  claim every k in 0..lanes { is_range(@low[k], @high[k], @offset[k], @shift) }

spec fn is_range(low: Int, high: Int, offset: F64, shift: Shift) -> Bool {
  -(1 << 51) < low <= high < 1 << 51
    and identical(offset, F64((1 << 52) - low))
    and height(F64(high), offset) < 1 << (52 - shift)
}

pub spec fn Packing.has_room(self, lane: Lane, value: Millionths, tag: u32) -> Bool {
  @low[lane] < value <= @high[lane] and tag < 1 << @shift
}

// Makes room for tags of `shift` bits, and for values from a point under the floor to a point
// over the ceiling. Returns none if those are too far apart, which takes millions of points.
pub inline fn Packing.between(floor: Lanes, ceiling: Lanes, shift: Shift) -> Packing? {
  claim if result is some(packing) {
    packing.shift == shift and every k in 0..lanes {
      packing.low[k] == millionths(floor[k]) - 1_000_000
        and packing.high[k] == millionths(ceiling[k]) + 1_000_000
    }
  }

  var offset = zeros, low = [0; lanes], high = [0; lanes]
  for k in 0..lanes {
    invariant every lane in 0..k {
      is_range(low[lane], high[lane], offset[lane], shift)
        and low[lane] == millionths(floor[lane]) - 1_000_000
        and high[lane] == millionths(ceiling[lane]) + 1_000_000
    }

    (low[k], high[k]) = (millionths(floor[k]) - 1_000_000, millionths(ceiling[k]) + 1_000_000)
    if not (-(1 << 51) < low[k] <= high[k] < 1 << 51) { return none }
    offset[k] = F64((1 << 52) - low[k])
    if height(F64(high[k]), offset[k]) >= u64(1) << (52 - shift) { return none }
  }

  Packing { offset, shift, low: proof_only(low), high: proof_only(high) }
}

pub inline fn Packing.keys(self, values: Lanes, tag: u32) -> Lanes {
  claim every k in 0..lanes { identical(result[k], @key(k, values[k], tag)) }

  var keys = zeros
  for k in 0..lanes { keys[k] = @key(k, values[k], tag) }
  keys
}

pub inline fn Packing.tags(self, keys: Lanes) -> Tags {
  claim every k in 0..lanes { result[k] == @tag(keys[k]) }

  var tags = [u32(0); lanes]
  for k in 0..lanes { tags[k] = @tag(keys[k]) }
  tags
}

pub inline fn Packing.key(self, lane: Lane, value: F64, tag: u32) -> F64 {
  F64.from_bits(pack(height(rounded(value), @offset[lane]), @shift, tag))
}

pub inline fn Packing.tag(self, key: F64) -> u32 { u32.wrap(key.bits()) & ((u32(1) << @shift) - 1) }

// How far a rounded value is above the packing's low end, or 0 if it isn't.
inline fn height(whole: F64, offset: F64) -> u64 {
  raised = whole + offset
  (if raised > lowest_key { raised } else { lowest_key }).bits() -% lowest_bits
}

inline fn pack(above: u64, shift: Shift, tag: u32) -> u64 { (above <<% shift) | lowest_bits | tag }

pub proof fn keys_are_in_order(
  packing: Packing,
  lane: Lane,
  a: F64,
  a_tag: u32,
  b: F64,
  b_tag: u32,
) {
  require a.abs() < 2e9, packing.has_room(lane, millionths(a), a_tag)
  require b.abs() < 2e9, packing.has_room(lane, millionths(b), b_tag)
  claim (packing.key(lane, a, a_tag) > packing.key(lane, b, b_tag))
    == ((millionths(a), a_tag) > (millionths(b), b_tag))
  claim packing.tag(packing.key(lane, a, a_tag)) == a_tag

  // A filled box never wins.
  claim packing.key(lane, a, a_tag) > packing.key(lane, forbidden, b_tag)

  (low, high, offset) = (packing.low[lane], packing.high[lane], packing.offset[lane])
  (of_a, of_b) = (millionths(a), millionths(b))
  heights_are_in_order(low, of_a, of_b)
  heights_are_in_order(low, of_b, of_a)
  heights_are_in_order(low, of_a, high)
  heights_are_in_order(low, of_b, high)
  (above_a, above_b) = (height(rounded(a), offset), height(rounded(b), offset))
  prove above_a == height(F64(of_a), offset) and above_b == height(F64(of_b), offset)
  prove height(rounded(forbidden), offset) == 0
  packed_in_order(packing.shift, above_a, a_tag, above_b, b_tag)
  packed_in_order(packing.shift, above_a, a_tag, 0, b_tag)
}

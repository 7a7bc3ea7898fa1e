// The steps of a turn are the same for every sheet, so several sheets are worked on side by side,
// one in each lane of a vector.

// With 8, a turn of six ordinary dice nearly fits in the processor's fastest cache.
pub const lanes = 8

// A number for each of the sheets.
pub type Lanes = [F64; lanes]

pub const zeros: Lanes = [0.0; lanes]

pub inline fn raise(edit best: Lanes, other: Lanes) {
  for k in 0..lanes {
    best[k] = if best[k] > other[k] { best[k] } else { other[k] }
  }
}

pub inline fn add(edit sum: Lanes, other: Lanes) {
  for k in 0..lanes { sum[k] += other[k] }
}

pub inline fn times(factor: F64, other: Lanes) -> Lanes {
  var product = zeros
  for k in 0..lanes { product[k] = factor * other[k] }
  product
}

pub inline fn add_times(edit sum: Lanes, factor: F64, other: Lanes) {
  for k in 0..lanes { sum[k] = factor.mul_add(other[k], sum[k]) }
}

pub inline fn is_any_above(a: Lanes, b: Lanes) -> Bool {
  var above: u8 = 0
  for k in 0..lanes {
    above |= if a[k] > b[k] { u8(1) << k } else { 0 }
  }

  above != 0
}

pub fn sum_of(numbers: Lanes) -> F64 {
  var sum = 0.0
  for number in numbers { sum += number }
  sum
}

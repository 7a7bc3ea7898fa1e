// The steps of a turn are the same for every sheet, so several sheets are worked on side by side,
// one in each lane of a vector.

// With 8, a turn of six ordinary dice nearly fits in the processor's fastest cache.
pub const lanes = 8

pub type Lane = Int where 0 <= it < lanes

// A number for each of the sheets.
pub type Lanes = [F64; lanes]

pub const zeros: Lanes = [0.0; lanes]

pub inline fn raise(edit best: Lanes, other: Lanes) {
  for k in 0..lanes {
    best[k] = if best[k] > other[k] { best[k] } else { other[k] }
  }
}

pub inline fn add(edit sum: Lanes, other: Lanes) {
  for k in 0..lanes { sum[k] += other[k] }
}

pub inline fn times(factor: F64, other: Lanes) -> Lanes {
  var product = zeros
  for k in 0..lanes { product[k] = factor * other[k] }
  product
}

pub inline fn add_times(edit sum: Lanes, factor: F64, other: Lanes) {
  claim every k in 0..lanes { identical(sum[k], factor.mul_add(other[k], (old sum)[k])) }

  for k in 0..lanes { sum[k] = factor.mul_add(other[k], sum[k]) }
}

pub inline fn add_where(edit sum: Lanes, other: Lanes, is_added: fn(Lane) -> Bool) {
  for k in 0..lanes {
    sum[k] = if is_added(k) { sum[k] + other[k] } else { sum[k] }
  }
}

pub inline fn any_lane(test: fn(Lane) -> Bool) -> Bool {
  var found: u8 = 0
  for k in 0..lanes {
    found |= if test(k) { u8(1) << k } else { 0 }
  }

  found != 0
}

pub inline fn is_any_above(a: Lanes, b: Lanes) -> Bool { any_lane(k => a[k] > b[k]) }

pub fn sum_of(numbers: Lanes) -> F64 {
  var sum = 0.0
  for number in numbers { sum += number }
  sum
}

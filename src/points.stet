// Expected scores, as the coach compares and prints them.

// Millionths of a point. Rounding to these makes choices tie when only the order of a float sum
// would tell them apart, and lets costs add up exactly.
pub type Millionths = Int

// Noise can still split a tie that's just where the rounding turns. Dice often give exactly half a
// millionth, so it turns a little before that, at a number which no game favors.
const near_half = 0.500618034

// This is a whole number, but it stays a float so that vector code can use it.
pub inline fn rounded(points: F64) -> F64 { (points * 1e6 + near_half).floor() }

pub fn millionths(points: F64) -> Millionths {
  claim if points.abs() <= 2e9 {
    F64(result) == rounded(points) and (F64(result) - points * 1e6).abs() <= 1.0
  }

  claim if points.abs() <= 1e6 { (F64(result) - points * 1e6).abs() <= 0.501 }

  rounded(points).to_int() else panic("a table value is out of range")
}

// Dice often give short decimals. Any sum that's within 1e-10 of one with up to nine places is
// rounded as that number would be, so two such sums tie.
pub proof fn noise_breaks_no_tie(points: F64, billionths: Int) {
  require 0 <= billionths <= 100_000 * 1_000_000_000, points.abs() <= 2e5
  require (points * 1e9 - F64(billionths)).abs() <= 0.1
  claim millionths(points) == (billionths + 500) / 1000
}

pub fn exactly(points: Int) -> Millionths { points * 1_000_000 }

pub fn average_cost(costs: [Millionths]) -> Millionths {
  require costs.size > 0, costs.all(cost => cost >= 0)
  claim never panics
  claim result == costs.sum() / costs.size

  var total: i128 = 0
  for cost in costs { total += cost }
  Int(total / costs.size)
}

// Gives two decimal places, and rounds a half away from zero.
pub fn show(value: Millionths) -> Text {
  hundredths = (value.abs() + 5000) / 10_000
  sign = if value < 0 and hundredths > 0 { "-" } else { "" }
  "{sign}{hundredths / 100}.{(hundredths % 100).zero_pad(2)}"
}

expect millionths(0.1 + 0.2) == millionths(0.3)
expect show(exactly(7)) == "7.00" and show(1_005_000) == "1.01" and show(1_004_999) == "1.00"
expect show(-250_000) == "-0.25" and show(-4999) == "0.00"

// Lemmas about steps and stages.
part of needs

proof fn factor_divides(factor: Int, divisor: Int, number: Int) {
  claim if divides(factor, divisor) and divides(divisor, number) { divides(factor, number) }
}

proof fn factor_divides_all(factor: Int, divisor: Int, numbers: [Int]) {
  claim if divides(factor, divisor) and divides_all(divisor, numbers) {
    divides_all(factor, numbers)
  }

  if divides(factor, divisor) and divides_all(divisor, numbers) {
    prove every number in numbers { divides(factor, number) } by {
      factor_divides(factor, divisor, number)
    }
  }
}

pub proof fn other_boxes_keep_the_stage(boxes: BoxSet, a: BoxSet, b: BoxSet) {
  require a & boxes == b & boxes
  decreases boxes
  claim stage_of(boxes, a) == stage_of(boxes, b)

  if boxes != 0 { other_boxes_keep_the_stage(boxes & u32(boxes - 1), a, b) }
}

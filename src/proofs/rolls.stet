// Why adding each die to each smaller handful counts every roll once.
part of rolls

// The part of `ways_ending` that's counted before this face is added to the handful with this
// number.
spec fn ways_so_far(sides: [Int], handful: [u8], faces: Int, number: Int, next_face: Int) -> Int {
  if faces <= 0 or faces > handful.size or faces > sides.size { return 0 }
  face = faces - 1
  earlier = ways_so_far(sides, handful, face, number, next_face)
  if handful[face] == 0 { return earlier }
  smaller = without_die(handful, face)
  is_done = number_of(smaller) < number or (number_of(smaller) == number and face < next_face)
  earlier + if is_done { sides[face] * ways(sides, smaller) } else { 0 }
}

spec fn are_partial(
  counts: [Int],
  handfuls: [Handful],
  sides: [Int],
  number: Int,
  face: Int,
) -> Bool {
  counts.size == handfuls.size and every at, handful in handfuls {
    counts[at] == ways_so_far(sides, handful, sides.size, number, face)
  }
}

proof fn first_and_last(sides: [Int], handful: [u8], faces: Int) {
  require 0 <= faces <= handful.size, handful.size == sides.size

  spec dice = dice_count(handful)
  claim ways_so_far(sides, handful, faces, start_of(sides.size, dice - 1), 0) == 0
  claim ways_so_far(sides, handful, faces, start_of(sides.size, dice), 0)
    == ways_ending(sides, handful, faces)

  if faces > 0 {
    first_and_last(sides, handful, faces - 1)
    if handful[faces - 1] > 0 {
      fewer_dice_come_first(without_die(handful, faces - 1), dice - 1)
    }
  }
}

proof fn one_more_face(sides: [Int], handful: [u8], faces: Int, smaller: [u8], face: Int) {
  require 0 <= faces <= sides.size,
    0 <= face < sides.size,
    handful.size == sides.size,
    smaller.size == sides.size
  claim ways_so_far(sides, handful, faces, number_of(smaller), face + 1)
    == ways_so_far(sides, handful, faces, number_of(smaller), face)
      + if face < faces and adds_die(smaller, face, handful) {
        sides[face] * ways(sides, smaller)
      } else {
        0
      }

  if faces > 0 {
    one_more_face(sides, handful, faces - 1, smaller, face)
    if face == faces - 1 and handful[face] > 0 {
      numbers_differ(smaller, without_die(handful, face))
    }
  }
}

proof fn chances_add_up(chances: [F64], sides: [Int], faces: Int) {
  require are_chances(chances, sides), 0 <= faces <= sides.size <= 1000, 1 <= sides.sum() <= 1 << 53
  claim 0 <= sides[..faces].sum() <= sides.sum()
  claim (float_sum(chances[..faces]) - F64(sides[..faces].sum()) / F64(sides.sum())).abs()
    <= F64(faces) * 1e-15

  if faces > 0 {
    chances_add_up(chances, sides, faces - 1)
    one_more_chance(
      float_sum(chances[..faces - 1]),
      faces,
      sides[..faces - 1].sum(),
      sides[faces - 1],
      sides.sum(),
    )
  }
}

proof fn one_more_chance(sum: F64, faces: Int, before: Int, count: Int, all: Int) {
  require 1 <= faces <= 1000, 0 <= before, 0 <= count, before + count <= all, 1 <= all <= 1 << 53
  require (sum - F64(before) / F64(all)).abs() <= F64(faces - 1) * 1e-15
  claim (sum + F64(count) / F64(all) - F64(before + count) / F64(all)).abs() <= F64(faces) * 1e-15
}

test "a face that's on two sides is counted twice in each roll" {
  expect roll_counts(Numbering(2, 3), [2, 1], 3) == [8, 12, 6, 1]
}

test "the counts match a tally of every ordered roll" {
  sides: List<Int> = each([1], [1, 1], [1, 1, 1, 1], [3, 1, 2])
  dice = each(0..=4)
  numbering = Numbering(sides.size, 4)
  var face_on_side = List<Int>()
  for face, count in sides { face_on_side.grow_by(count, face) }

  var tally = List.filled(numbering.handfuls.size, 0)
  for roll in 0..face_on_side.size.pow(dice) {
    var handful = List.filled(sides.size, u8(0))
    for die in 0..dice {
      handful[face_on_side[roll / face_on_side.size.pow(die) % face_on_side.size]] += 1
    }

    tally[numbering.number(handful)] += 1
  }

  expect roll_counts(numbering, sides, dice)
    == tally[numbering.starts[dice]..numbering.starts[dice + 1]]
}

test "the rolls of 62 coins, which is the most, add up to 2^62" {
  expect roll_counts(Numbering(2, 62), [1, 1], 62).sum() == 1 << 62
}

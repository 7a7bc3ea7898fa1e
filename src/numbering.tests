test "the hands of two dice with three faces are numbered in order" {
  numbering = Numbering(3, 2)
  expect numbering.starts == [0, 1, 4, 10]
  expect numbering.hands() == [[2, 0, 0], [1, 1, 0], [0, 2, 0], [1, 0, 1], [0, 1, 1], [0, 0, 2]]
}

test "five ordinary dice make 252 hands, and 462 handfuls" {
  numbering = Numbering(6, 5)
  expect numbering.hands().size == 252 and numbering.handfuls.size == 462
}

test "each handful has its own number, among those of its size" {
  numbering = Numbering(each(1..=6), each(1..=5))
  for number, handful in numbering.handfuls {
    expect numbering.number(handful) == number
    expect numbering.starts[dice_in(handful)] <= number < numbering.starts[dice_in(handful) + 1]
  }
}

test "the links add a die, and take one away" {
  numbering = Numbering(each(1..=5), each(1..=4))
  var smaller = List.filled_by(numbering.handfuls.size, _ => List<u32>())
  for number in 0..numbering.first_hand() {
    for face in 0..numbering.faces {
      var expected = copy numbering.handfuls[number]
      expected[face] += 1
      larger = numbering.larger[number * numbering.faces + face]
      expect numbering.handfuls[larger] == expected
      smaller[larger].push(u32(number))
    }
  }

  for number, expected in smaller {
    starts = numbering.smaller_starts
    expect numbering.smaller[starts[number]..starts[number + 1]].sorted() == expected
  }
}

test "too many handfuls don't fit" {
  expect fits(6, 26) and not fits(6, 27)
  expect fits(max_handfuls - 1, 1) and not fits(max_handfuls, 1)
  expect not fits(1 << 56, 62)
}

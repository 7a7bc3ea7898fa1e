import ./samples

test "the choices are the open boxes, and each keep but the whole hand while there's a reroll" {
  sheet = Sheet { filled: 0b0_1111_1111_1101, needed: 0 }
  position = Position { sheet, hand: [0, 0, 4, 0, 0, 1], rerolls: 0 }
  expect position.choices(samples.classic()) == [:score(1), :score(12)]

  choices = Position { ..position, rerolls: 1 }.choices(samples.classic())
  expect choices.size == 2 + 9
  expect choices.has(:keep([0, 0, 0, 0, 0, 0])) and not choices.has(:keep(position.hand))
}

// Each of these is a list of chances in 256ths, with the shift that each is for.
type Draw = List<(u8, u8)>

fn of_draw(draw: Draw) -> Distribution {
  zero = Distribution.always_zero()
  mix(draw.map(((chance, shift)) => Part { chance: F64(chance) / 256.0, shift, rest: zero }))
}

// These chances are exact as floats. Some are 0, like one that's too small for a float.
test "a mix has each sum that can be drawn, with its chance" (draws: List<(u8, u8, Draw)>) {
  var expected = Map<Int, F64>()
  for (chance, shift, draw) in draws {
    for (inner_chance, inner_shift) in draw {
      expected.get_or_insert(Int(shift) + inner_shift, 0.0) += F64(chance) * F64(inner_chance)
        / 65536.0
    }
  }

  rests = draws.map(draw => of_draw(draw.2))
  mixed = mix(List.filled_by(draws.size, at => Part {
    chance: F64(draws[at].0) / 256.0,
    shift: draws[at].1,
    rest: rests[at],
  }))

  numbers = expected.keys().sorted()
  expect mixed.numbers() == numbers
  expect mixed.chances == numbers.map(number => expected.get(number) else 0.0)
}

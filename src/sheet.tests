import ./samples

test "the bonus is paid once, by the box that reaches its target" {
  game = samples.classic()
  sheet = Sheet { filled: 0b11_1000, needed: 3 }
  expect Sheet.blank(game) == Sheet { filled: 0, needed: 63 }
  expect sheet.fill(game, 0, 2) == (Sheet { filled: 0b11_1001, needed: 1 }, 0)
  expect sheet.fill(game, 0, each(3, 4)) == (Sheet { filled: 0b11_1001, needed: 0 }, 35)
  expect sheet.fill(game, 6, 30) == (Sheet { filled: 0b111_1000, needed: 3 }, 0)
  expect Sheet { ..sheet, needed: 0 }.fill(game, 0, 4).1 == 0
}

import random
import ./asking
import ./forecast { forecast }
import ./samples
import ./setup { Setup }
import ./solver { solve }

// `ways` has true if something happens in some game, and false if it doesn't in some game.
fn expect_honest(percent: Str, ways: Set<Bool>) {
  expect (percent == "0.00%") == not ways.has(true)
  expect (percent == "100.00%") == not ways.has(false)
}

// Follows the advice to every sheet that it can lead to, with no chances and no shared slots.
fn check_certainties(game: Game) {
  solution = solve(Setup(game))
  var sheets = Set.of([Sheet.blank(game)]), sacrificed = List.filled(game.boxes.size, Set<Bool>())
  for _ in game.boxes {
    for sheet in replace(edit sheets, Set()) {
      for (box, points) in asking.possible_endings(solution, sheet) {
        sheets.add(sheet.fill(game, box, points).0)
        sacrificed[box].add(points == 0)
      }
    }
  }

  answer = boxes(game, forecast(solution), threshold: 100)
  lines = answer.lines()
  named = (answer.cut_text(" or more: ").1 else "").trim().split_text(", ")
  for box, ways in sacrificed {
    expect_honest(lines[1 + box].words().list()[2], ways)
    expect named.has(game.boxes[box].name) == not ways.has(false)
  }

  earned = Set.of(sheets.keys().map(sheet => sheet.needed == 0))
  expect_honest(lines[lines.size - 2].words().list()[7], earned)
}

test "boxes calls something impossible or certain just when it is, with loaded dice" (seed: u32) {
  set_time_limit(120s)
  var rng = random.new(seed)
  check_certainties(samples.loaded(edit rng))
}

test "boxes calls something impossible or certain just when it is, with fair dice" (seed: u32) {
  set_time_limit(120s)
  var rng = random.new(seed)
  game = if each(true, false) { samples.long(edit rng, 4) } else { samples.uneven(edit rng) }
  check_certainties(game)
}

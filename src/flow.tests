import ./asking
import ./game { Game }
import ./samples
import ./solver { solve }
import ./stepwise { Stepwise }

test "a turn ends as it would by following the advice" (small: samples.Small, draws: [u8; 3]) {
  solution = solve(Setup(small.game()))
  setup = solution.setup
  unfinished = solution.layout.sheets(solution.layout.layers[1], solution.layout.size())
  sheets = draws.map(draw => unfinished[Int(draw) % unfinished.size])
  var flow = Flow(setup)
  flow.follow(solution, unfinished.last_items(lanes))  // This must leave no trace.
  flow.follow(solution, sheets)
  for lane, sheet in sheets {
    expected = asking.endings(solution, sheet)
    for box in 0..setup.game.boxes.size {
      for at, points in setup.outcomes.scores(box) {
        chance = flow.chance(setup, lane, setup.outcomes.starts[box] + at)
        expect (chance - (expected.get((box, points)) else 0.0)).abs() < 1e-12
      }
    }
  }
}

fn check_first_turn(game: Game) {
  solution = solve(Setup(game))
  setup = solution.setup
  var flow = Flow(setup), stepwise = Stepwise(game)
  flow.follow(solution, [Sheet.blank(game)])
  expected = stepwise.endings(Sheet.blank(game))
  for box in 0..game.boxes.size {
    for at, points in setup.outcomes.scores(box) {
      chance = flow.chance(setup, 0, setup.outcomes.starts[box] + at)
      expect (chance - (expected.get((box, points)) else 0.0)).abs() < 1e-12
    }
  }
}

test "a turn ends as the stepwise solver's does" (wide: samples.Wide, shape: u8) {
  check_first_turn(wide.game(samples.shapes[Int(shape) % samples.shapes.size]))
}

test "it does so for dice of every shape" {
  check_first_turn(samples.wide.game(samples.shapes[each(0..samples.shapes.size)]))
}

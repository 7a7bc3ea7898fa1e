import ./asking
import ./samples
import ./solver { solve }

test "a turn ends as it would by following the advice" (small: samples.Small, draws: [u8; 3]) {
  solution = solve(Setup(small.game()))
  setup = solution.setup
  unfinished = setup.layout.sheets(setup.layout.layers[1], setup.layout.size())
  sheets = draws.map(draw => unfinished[Int(draw) % unfinished.size])
  var flow = Flow(setup)
  flow.follow(setup, solution.table, unfinished.last_items(lanes))  // This must leave no trace.
  flow.follow(setup, solution.table, sheets)
  for lane, sheet in sheets {
    expected = asking.endings(solution, sheet)
    for box in 0..setup.game.boxes.size {
      for at, points in setup.outcomes.scores(box) {
        chance = flow.chance(setup, lane, setup.outcomes.starts[box] + at)
        expect (chance - (expected.get((box, points)) else 0.0)).abs() < 1e-12
      }
    }
  }
}

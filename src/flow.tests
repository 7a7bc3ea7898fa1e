import random
import ./asking
import ./game { Game }
import ./game_file
import ./samples
import ./solver { Solution, solve }
import ./stepwise { Stepwise }

fn Flow.play(edit self, solution: Solution, sheets: [Sheet]) {
  @follow(solution.setup, solution.layout, solution.table, sheets, [1.0; lanes])
}

// Checks the chance of each box and score, for the sheet in this lane. `expected` has just the
// endings that can happen.
fn Flow.expect_endings(self, setup: Setup, lane: Int, expected: Map<(Int, Int), F64>) {
  for box in 0..setup.game.boxes.size {
    for at, points in setup.outcomes.scores(box) {
      chance = @chances_of(setup, setup.outcomes.starts[box] + at)[lane]
      expect (chance - (expected.get((box, points)) else 0.0)).abs() < 1e-12
      expect (chance > 0.0) == expected.has((box, points))
    }
  }
}

test "a turn ends as it would by following the advice" (small: samples.Small, draws: [u8; 3]) {
  solution = solve(Setup(small.game()))
  setup = solution.setup
  unfinished = solution.layout.sheets(solution.layout.layers[1], solution.layout.size())
  sheets = draws.map(draw => unfinished[Int(draw) % unfinished.size])
  var flow = Flow(setup)
  flow.play(solution, unfinished.last_items(lanes))  // This must leave no trace.
  flow.play(solution, sheets)
  for lane, sheet in sheets {
    flow.expect_endings(setup, lane, asking.endings(solution, sheet))
  }
}

test "a turn ends as the advice has it from any dice, with any rerolls left" (seed: u32) {
  var rng = random.new(seed)
  game = samples.long(edit rng, 3 + rng.below(2))
  solution = solve(Setup(game))
  setup = solution.setup
  position =
    samples.any_position(edit rng, game, samples.any_sheet(edit rng, game, 1 + rng.below(3)))
  var flow = Flow(setup)
  flow.play(solution, [Sheet.blank(game)])  // This must leave no trace.
  flow.follow_from(setup, solution.layout, solution.table, position)
  flow.expect_endings(setup, 0, asking.endings_from(solution, position))
}

fn check_first_turn(game: Game) {
  solution = solve(Setup(game))
  setup = solution.setup
  var flow = Flow(setup), stepwise = Stepwise(game)
  flow.play(solution, [Sheet.blank(game)])
  var expected = stepwise.endings(Sheet.blank(game))
  expected.retain((_, chance) => chance > 0.0)  // It also lists hands that are never held.
  flow.expect_endings(setup, 0, expected)
}

test "a turn ends as the stepwise solver's does" (wide: samples.Wide, shape: u8) {
  check_first_turn(wide.game(samples.shapes[Int(shape) % samples.shapes.size]))
}

test "a turn ends as the stepwise solver's does, for dice of every shape" {
  check_first_turn(samples.wide.game(samples.shapes[each(0..samples.shapes.size)]))
}

// The keys for 4 dice have room for these values, and those for 40 dice don't.
test "a turn ends as the stepwise solver's does, with values too far apart to pack into keys" {
  dice = each(4, 40)
  check_first_turn(
    game_file.parse(
      "dice {dice}\nfaces a b\nrerolls 2\nbox a 1000000 per a\nbox b 1000000 per b\n"
        + "box c 3 if alike 4\nbonus 7 if c reach 3"
    )
  )
}

// The chance that no die ever shows a 1 is as low as 2^-6262.
test "an ending that can happen has a chance, however many rerolls it takes" {
  set_time_limit(120s)
  (dice, faces) = each((62, "0 1"), (6, "0 {"1 ".repeat(999)}"))
  rerolls = each(7, 8, 16, 23, 100)
  game = game_file.parse("dice {dice}\nfaces {faces}\nrerolls {rerolls}\nbox heads sum")
  solution = solve(Setup(game))
  var flow = Flow(solution.setup)
  flow.play(solution, [Sheet.blank(game)])
  for heads in 0..=dice { expect flow.chances_of(solution.setup, heads)[0] > 0.0 }
}

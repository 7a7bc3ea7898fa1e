import random
import ./game { Game }
import ./game_file
import ./plain { Plain }
import ./samples
import ./stepwise { Stepwise }

fn expected_score(text: Str) -> F64 {
  game = game_file.parse(text)
  solve(Setup(game)).value(Sheet.blank(game))
}

test "small games have the values that were worked out by hand" {
  die = "faces 1 2 3 4 5 6\n"
  expect expected_score("{die}dice 1\nrerolls 0\nbox a sum") == 3.5
  expect expected_score("{die}dice 1\nrerolls 1\nbox a sum").to_fixed(9) == "4.250000000"

  // Each die is worth 14/3 with two rerolls.
  expect expected_score("{die}dice 5\nrerolls 2\nbox a sum").to_fixed(9) == "23.333333333"

  // The chance of five alike in three rolls is 347,897 in 7,558,272.
  expect expected_score("{die}dice 5\nrerolls 2\nbox a 1000000 if alike 5").to_fixed(6)
    == (1e6 * 347_897.0 / 7_558_272.0).to_fixed(6)

  // Half of all rolls earn the bonus.
  expect expected_score("{die}dice 1\nrerolls 0\nbox a sum\nbonus 10 if a reach 4") == 8.5

  // So do half of these, since 100 is short of the target.
  expect expected_score("faces a b\ndice 3\nrerolls 0\nbox a 100 per a\nbonus 10 if a reach 101")
    == 155.0
}

test "every sheet has the plain solver's value" (small: samples.Small, choices: [u8; 4]) {
  game = small.game()
  solution = solve(Setup(game))
  var plain = Plain(game), card = plain.blank(), sheet = Sheet.blank(game)
  for turn in 0..game.boxes.size {
    value = F64(plain.total(card)) + solution.value(sheet)
    expect (value - plain.final_score(card)).abs() < 1e-9

    // Go on to a sheet with one more box filled.
    box = (turn + Int(choices[0])) % game.boxes.size
    scores = solution.setup.outcomes.scores(box)
    points = scores[Int(choices[turn]) % scores.size]
    card[box] = points
    sheet = sheet.fill(game, box, points).0
  }

  expect solution.value(sheet) == 0.0
}

test "dice of every shape have the stepwise solver's value" (wide: samples.Wide, shape: u8) {
  game = wide.game(samples.shapes[Int(shape) % samples.shapes.size])
  var stepwise = Stepwise(game)
  blank = Sheet.blank(game)
  expect (solve(Setup(game)).value(blank) - stepwise.value(blank)).abs() < 1e-9
}

// Compares every sheet that can follow this one, whether or not it has a slot to itself.
fn check_sheets_from(game: Game, first: Sheet, solution: Solution) {
  var stepwise = Stepwise(game)
  tolerance = 1e-12 * (1.0 + stepwise.value(first))
  for sheet, value in stepwise.known { expect (solution.value(sheet) - value).abs() < tolerance }
}

test "every sheet of a longer game has the stepwise solver's value" (seed: u32) {
  set_time_limit(120s)
  var rng = random.new(seed)
  game = samples.long(edit rng, 5 + rng.below(3))
  check_sheets_from(game, Sheet.blank(game), solve(Setup(game)))
}

test "every sheet of a table that starts partway has the stepwise solver's value" (seed: u32) {
  set_time_limit(120s)
  var rng = random.new(seed)
  game = samples.long(edit rng, 6 + rng.below(11))
  first = samples.any_sheet(edit rng, game, 1 + rng.below(6))
  check_sheets_from(game, first, solve_from(Setup(game), first))
}

test "the last sheets of a full-size game have the stepwise solver's value" {
  set_time_limit(120s)
  game = [samples.classic(), samples.caravan(), samples.grand()][each(0..3)]
  var rng = random.new(each(0..6))
  first = samples.any_sheet(edit rng, game, 4)
  check_sheets_from(game, first, solve_from(Setup(game), first))
}

test "every sheet has the stepwise solver's value, with the most rerolls and the highest target" {
  game = game_file.parse(
    "dice 2\nfaces a b c c\nrerolls 100\nbox a 333333 per a\nbox b 333334 if only b\n"
      + "box c 1 per c\nbox d 7 if run 2\nbonus 1000000 if a b c reach 1000000"
  )
  check_sheets_from(game, Sheet.blank(game), solve(Setup(game)))
}

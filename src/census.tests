import random
import ./game { Game }
import ./needs { Needs }
import ./numbering { Numbering }
import ./outcomes { Outcomes }
import ./samples
import ./sheet { Sheet }

fn check_count(game: Game, first: Sheet) {
  outcomes = Outcomes(game, Numbering(game.faces.size, game.dice).hands())
  listed = Needs(game, outcomes, first).stages.sum(stage => Int(stage.size))
  scale = Scale(game, outcomes, first)
  expect count_needs(scale, limit: listed) == listed
  for limit in [listed - 1, listed / 2] { expect count_needs(scale, limit) > limit }
}

test "the count is that of the needs that are listed" (small: samples.Small) {
  game = small.game()
  check_count(game, Sheet.blank(game))
}

test "so it is where the scores are far apart" (seed: u32) {
  var rng = random.new(seed)
  game = samples.uneven(edit rng)
  check_count(game, Sheet.blank(game))
}

test "and in a longer game, from any first sheet" (seed: u32) {
  var rng = random.new(seed)
  game = samples.long(edit rng, 8 + rng.below(3))
  check_count(game, samples.any_sheet(edit rng, game, 1 + rng.below(game.boxes.size)))
}

test "and in the full-size games" {
  game = [samples.classic(), samples.caravan(), samples.grand()][each(0..3)]
  check_count(game, Sheet.blank(game))
}

import random
import ./game { Game }
import ./needs { Needs }
import ./numbering { Numbering }
import ./outcomes { Outcomes }
import ./samples
import ./sheet { Sheet }

fn check_count(game: Game, first: Sheet) {
  outcomes = Outcomes(game, Numbering(game.faces.size, game.dice).hands())
  listed = Needs(game, outcomes, first).stages.sum(stage => Int(stage.size))
  scale = Scale(game, outcomes, first)
  expect count_needs(scale, limit: listed) == listed
  for limit in [listed - 1, listed / 2] { expect count_needs(scale, limit) > limit }
}

test "the census counts the needs that are listed, in a small game" (small: samples.Small) {
  game = small.game()
  check_count(game, Sheet.blank(game))
}

test "the census counts the needs that are listed, where scores are far apart" (seed: u32) {
  var rng = random.new(seed)
  game = samples.uneven(edit rng)
  check_count(game, Sheet.blank(game))
}

test "the census counts the needs that are listed, from any sheet of a longer game" (seed: u32) {
  var rng = random.new(seed)
  game = samples.long(edit rng, 8 + rng.below(3))
  check_count(game, samples.any_sheet(edit rng, game, 1 + rng.below(game.boxes.size)))
}

test "the census counts the needs that are listed, in the full-size games" {
  game = [samples.classic(), samples.caravan(), samples.grand()][each(0..3)]
  check_count(game, Sheet.blank(game))
}

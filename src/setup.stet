// A game, with all that's worked out about it before it's solved.
import ./blocks { Blocks }
import ./game { Game }
import ./layout { count_states }
import ./numbering { Numbering }
import ./outcomes { Outcomes }
import ./rolls { are_counts, roll_counts }
import ./scorers { Scorers }

pub type Setup {
  pub readonly game: Game,
  pub readonly numbering: Numbering,
  pub readonly blocks: Blocks,
  pub readonly outcomes: Outcomes,
  pub readonly scorers: Scorers,
  pub readonly states: Size,

  // How many of the possible rolls of all the dice give each hand.
  pub readonly hand_counts: List<Int>,
  pub readonly possible_rolls: Int,

  // The same counts by place, with 0 for each keep.
  pub readonly weights: List<F64>,
}
  claim @numbering.faces == @game.faces.size and @numbering.dice == @game.dice
  claim @numbering.is_right()
  claim @outcomes.is_ordered(@game.boxes.size)
  claim @outcomes.has_scores(@game, @numbering.hands(), @game.boxes.size)
  claim are_counts(@hand_counts, @numbering, @game.sides(), @game.dice)
  claim @hand_counts.sum() == @possible_rolls

pub fn Setup.new(take game: Game) -> Setup {
  claim if succeeds {
    result.possible_rolls == game.faces.sum(face => face.sides).power(game.dice)
  }

  numbering = Numbering(game.faces.size, game.dice)
  outcomes = Outcomes(game, numbering.hands())
  states = count_states(game, outcomes)
  sides = game.sides()
  all_sides = sides.sum()
  hand_counts = roll_counts(numbering, sides, game.dice)
  face_chances = sides.map(count => F64(count) / F64(all_sides))
  blocks = Blocks(numbering, face_chances)
  var weights = List.filled(blocks.places.size, 0.0)
  for hand, count in hand_counts {
    weights[blocks.places[numbering.first_hand() + hand]] = F64(count)
  }

  Setup {
    weights,
    scorers: Scorers(outcomes, blocks.places, numbering.first_hand()),
    blocks,
    possible_rolls: all_sides.pow(game.dice),
    game,
    numbering,
    outcomes,
    states,
    hand_counts,
  }
}

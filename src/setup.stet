// A game, with all that's worked out about it before it's solved.
import ./blocks { Blocks }
import ./game { Game }
import ./layout { check_size }
import ./numbering { Numbering }
import ./outcomes { Outcomes }
import ./rolls { are_chances, are_counts, face_chances, roll_counts }
import ./scorers { Scorers }

pub type Setup {
  pub readonly game: Game,
  pub readonly numbering: Numbering,
  pub readonly blocks: Blocks,
  pub readonly outcomes: Outcomes,
  pub readonly scorers: Scorers,

  // How many of the possible rolls of all the dice give each hand.
  pub readonly hand_counts: List<Int>,
  pub readonly possible_rolls: Int,

  // The same counts by place, with 0 for each keep.
  pub readonly weights: List<F64>,

  // The chance that one die shows each face. The blocks' links have these.
  pub readonly face_chances: List<F64>,
}
  claim @numbering.faces == @game.faces.size and @numbering.dice == @game.dice
  claim @numbering.is_right()
  claim @outcomes.is_ordered(@game.boxes.size)
  claim @outcomes.has_scores(@game, @numbering.hands(), @game.boxes.size)
  claim are_counts(@hand_counts, @numbering, @game.sides(), @game.dice)
  claim @hand_counts.sum() == @possible_rolls
  claim @possible_rolls == @game.sides().sum().power(@game.dice)
  claim are_weights(@weights, @blocks.numbers, @numbering.first_hand(), @hand_counts)
  claim are_chances(@face_chances, @game.sides())
  claim @blocks.are_right(@numbering, @face_chances)

spec fn are_weights(weights: [F64], numbers: [u32], first_hand: Size, counts: [Int]) -> Bool {
  weights.size == numbers.size and every place, number in numbers {
    if number < first_hand {
      identical(weights[place], 0.0)
    } else {
      counts.get(number - first_hand) is some(count) and identical(weights[place], F64(count))
    }
  }
}

pub fn Setup.new(take game: Game) -> Setup {
  claim if succeeds {
    result.possible_rolls == game.faces.sum(face => face.sides).power(game.dice)
  }

  numbering = Numbering(game.faces.size, game.dice)
  outcomes = Outcomes(game, numbering.hands())
  check_size(game, outcomes)
  sides = game.sides()
  hand_counts = roll_counts(numbering, sides, game.dice)
  chances = face_chances(sides)
  blocks = Blocks(numbering, chances)
  first_hand = numbering.first_hand()
  weights = blocks.numbers.map(number => if number < first_hand {
    0.0
  } else {
    F64(hand_counts[number - first_hand])
  })

  Setup {
    weights,
    face_chances: chances,
    scorers: Scorers(outcomes, blocks.places, first_hand),
    blocks,
    possible_rolls: sides.sum().pow(game.dice),
    game,
    numbering,
    outcomes,
    hand_counts,
  }
}

// Numbers the ways that a turn can end. An outcome is a box and a score that's possible in it.
// There are far fewer of those than hands, so the solver looks up each one's value just once.
import ./game { BoxId, Game }
import ./handful { Handful }

pub type Outcomes {
  // A box's outcomes are starts[box]..starts[box + 1], from its lowest score to its highest.
  pub readonly starts: List<Size>,
  pub readonly points: List<Int>,

  // of_hand[hand * boxes + box] is the outcome of scoring that hand there. The first hand is 0.
  pub readonly of_hand: List<u32>,
}

pub fn Outcomes.new(game: Game, hands: [Handful]) -> Outcomes {
  boxes = game.boxes.size
  var outcomes = Outcomes {
    starts: [0],
    points: [],
    of_hand: List.filled(hands.size * boxes, u32(0)),
  }

  for box in 0..boxes {
    scores = hands.map(hand => game.score(box, hand))
    possible = Set.of(scores).keys().sorted()
    for hand, score in scores {
      outcome = outcomes.points.size + possible.partition_point(other => other < score)
      outcomes.of_hand[hand * boxes + box] = u32(outcome)
    }

    outcomes.points.append(possible)
    outcomes.starts.push(outcomes.points.size)
  }

  outcomes
}

// The scores that are possible in a box, from lowest to highest.
pub fn Outcomes.scores(self, box: BoxId) -> [Int] { @points[@starts[box]..@starts[box + 1]] }

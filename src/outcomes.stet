// Numbers the ways that a turn can end. An outcome is a box and a score that's possible in it.
// There are far fewer of those than hands, so the solver looks up each one's value just once.
import ./game { BoxId, Game }
import ./handful { Handful }

pub type Outcomes {
  // A box's outcomes are starts[box]..starts[box + 1], from its lowest score to its highest.
  pub readonly starts: List<Size>,
  pub readonly points: List<Int>,

  // of_hand[hand * boxes + box] is the outcome of scoring that hand there. The first hand is 0.
  pub readonly of_hand: List<u32>,
}

// Each box has its own run of outcomes, whose scores rise and aren't negative.
pub spec fn Outcomes.is_ordered(self, boxes: Int) -> Bool {
  @starts.size == boxes + 1
    and @starts[0] == 0
    and @starts[boxes] == @points.size
    and (every box in 0..boxes + 1 {
      every earlier in 0..box { @starts[earlier] < @starts[box] }
    })
    and (every points in @points { points >= 0 })
    and every box in 0..boxes {
      every outcome in @starts[box]..@starts[box + 1] {
        every earlier in @starts[box]..outcome { @points[earlier] < @points[outcome] }
      }
    }
}

// Says whether this is the outcome for these points in the box.
pub spec fn Outcomes.is_outcome(self, outcome: Int, box: Int, points: Int) -> Bool {
  0 <= box < @starts.size - 1
    and @starts[box] <= outcome < @starts[box + 1]
    and @points.get(outcome) == points
}

// In the first few boxes, each hand's outcome has the points that it scores there.
pub spec fn Outcomes.has_scores(self, game: Game, hands: [Handful], boxes: Int) -> Bool {
  0 <= boxes <= game.boxes.size
    and @of_hand.size == hands.size * game.boxes.size
    and every at, hand in hands {
      every box in 0..boxes {
        @is_outcome(@of_hand[at * game.boxes.size + box], box, game.score(box, hand))
      }
    }
}

pub fn Outcomes.new(game: Game, hands: [Handful]) -> Outcomes {
  require hands.size > 0
  claim result.is_ordered(game.boxes.size) and result.has_scores(game, hands, game.boxes.size)

  boxes = game.boxes.size
  var outcomes = Outcomes {
    starts: [0],
    points: [],
    of_hand: List.filled(hands.size * boxes, u32(0)),
  }

  for box in 0..boxes {
    invariant outcomes.is_ordered(box) and outcomes.has_scores(game, hands, box)

    scores = hands.map(hand => game.score(box, hand))
    possible = Set.of(scores).keys().sorted()
    prove every score in scores { possible.has(score) }
    prove every at in 0..possible.size {
      every earlier in 0..at { possible[earlier] < possible[at] }
    }

    for hand, score in scores {
      invariant outcomes.has_scores(game, hands, box)
      invariant every earlier in 0..hand {
        possible.get(outcomes.of_hand[earlier * boxes + box] - outcomes.points.size)
          == scores[earlier]
      }

      outcome = outcomes.points.size + possible.partition_point(other => other < score)
      outcomes.of_hand[hand * boxes + box] = u32(outcome)
    }

    outcomes.points.append(possible)
    outcomes.starts.push(outcomes.points.size)
  }

  outcomes
}

// The scores that are possible in a box, from lowest to highest.
pub fn Outcomes.scores(self, box: BoxId) -> [Int] { @points[@starts[box]..@starts[box + 1]] }

// Takes a box's scores from lowest to highest, in points or in steps.
pub fn highest_of(scores: [Int]) -> Int { scores[scores.size - 1] }

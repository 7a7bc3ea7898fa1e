// Plays a turn the slow way, for the tests of the forecast.
import ./advice { ranked_choices }
import ./plain { Plain, dice_of }
import ./position { Position }
import ./sheet { Sheet }
import ./solver { Solution }

// Asks for advice on every ordered roll, and returns the chance of ending in each box and score.
pub fn endings(solution: Solution, sheet: Sheet) -> Map<(Int, Int), F64> {
  game = solution.setup.game
  plain = Plain(game)
  var found = Map<(Int, Int), F64>(), keeps = Map.of_pairs([(List<Int>(), 1.0)])
  for rerolls in reverse 0..=game.rerolls {
    var hands = Map<List<u8>, F64>()
    for kept, chance in keeps {
      rolls = plain.rolls(kept)
      for dice in rolls {
        hands.get_or_insert(plain.counts(dice), 0.0) += chance / F64(rolls.size)
      }
    }

    keeps = Map()
    for hand, chance in hands {
      match ranked_choices(solution, Position { sheet, hand, rerolls })[0].choice {
        :score(box) => found.get_or_insert((box, game.score(box, hand)), 0.0) += chance
        :keep(kept) => keeps.get_or_insert(dice_of(kept), 0.0) += chance
      }
    }
  }

  found
}

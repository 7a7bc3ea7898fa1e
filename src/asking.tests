// Plays a turn the slow way, for the tests of the forecast.
import ./advice { ranked_choices }
import ./handful { Handful, contains }
import ./plain { Plain, dice_of }
import ./position { Position }
import ./sheet { Sheet }
import ./solver { Solution }

// Asks for advice on every ordered roll, and returns the chance of ending in each box and score.
pub fn endings(solution: Solution, sheet: Sheet) -> Map<(Int, Int), F64> {
  endings_after(solution, sheet, [], solution.setup.game.rerolls)
}

pub fn endings_from(solution: Solution, position: Position) -> Map<(Int, Int), F64> {
  endings_after(solution, position.sheet, dice_of(position.hand), position.rerolls)
}

// Returns each box and score that the turn can end in. This uses no chances, so it can't lose one.
pub fn possible_endings(solution: Solution, sheet: Sheet) -> Set<(Int, Int)> {
  (game, hands) = (solution.setup.game, solution.setup.numbering.hands())
  var found = Set<(Int, Int)>()
  var keeps: List<Handful> = [List.filled(game.faces.size, u8(0))]
  for rerolls in reverse 0..=game.rerolls {
    held = replace(edit keeps, [])
    for hand in hands {
      if not held.any(kept => contains(hand, kept)) { continue }
      match ranked_choices(solution, Position { sheet, hand, rerolls })[0].choice {
        :score(box) => found.add((box, game.score(box, hand)))
        :keep(kept) => keeps.push(kept)
      }
    }
  }

  found
}

// `rerolls_left` is how many there will be once the other dice have been rolled.
fn endings_after(
  solution: Solution,
  sheet: Sheet,
  held: List<Int>,
  rerolls_left: Int,
) -> Map<(Int, Int), F64> {
  game = solution.setup.game
  plain = Plain(game)
  var found = Map<(Int, Int), F64>(), keeps = Map.of_pairs([(held, 1.0)])
  for rerolls in reverse 0..=rerolls_left {
    var hands = Map<List<u8>, F64>()
    for kept, chance in keeps {
      rolls = plain.rolls(kept)
      for dice in rolls {
        hands.get_or_insert(plain.counts(dice), 0.0) += chance / F64(rolls.size)
      }
    }

    keeps = Map()
    for hand, chance in hands {
      match ranked_choices(solution, Position { sheet, hand, rerolls })[0].choice {
        :score(box) => found.get_or_insert((box, game.score(box, hand)), 0.0) += chance
        :keep(kept) => keeps.get_or_insert(dice_of(kept), 0.0) += chance
      }
    }
  }

  found
}

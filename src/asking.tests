// A slow model of following the advice, which asks for it on every roll, and has no slots or lanes.
// Tests compare it with whatever follows the advice quickly, for `boxes` and `odds`.
import ./advice { ranked_choices }
import ./game { Game }
import ./handful { Handful, contains }
import ./plain { Card, Plain, dice_of }
import ./position { Position }
import ./sheet { Sheet }
import ./solver { Solution }

// Asks for advice on every ordered roll, and returns the chance of ending in each box and score.
pub fn endings(solution: Solution, sheet: Sheet) -> Map<(Int, Int), F64> {
  endings_after(solution, sheet, [], solution.setup.game.rerolls)
}

pub fn endings_from(solution: Solution, position: Position) -> Map<(Int, Int), F64> {
  endings_after(solution, position.sheet, dice_of(position.hand), position.rerolls)
}

// Returns every card that the game can end with, and its chance. If dice are showing, their
// position has to have this card's sheet.
pub fn final_cards(solution: Solution, first: Card, showing: Position? = none) -> Map<Card, F64> {
  var cards = Map.of_pairs([(first, 1.0)]), turns = Map<Sheet, Map<(Int, Int), F64>>()
  if showing is some(position) { turns[position.sheet] = endings_from(solution, position) }
  for _ in 0..first.count(score => score is none) {
    for card, reached in replace(edit cards, Map()) {
      sheet = sheet_of(solution.setup.game, card)
      for (box, points), chance in turns.get_or_insert_by(sheet, () => endings(solution, sheet)) {
        var next = copy card
        next[box] = points
        cards.get_or_insert(next, 0.0) += reached * chance
      }
    }
  }

  cards
}

fn sheet_of(game: Game, card: Card) -> Sheet {
  var sheet = Sheet.blank(game)
  for box, score in card {
    if score is some(points) { sheet = sheet.fill(game, box, points).0 }
  }

  sheet
}

// Returns each box and score that the turn can end in. This uses no chances, so it can't lose one.
pub fn possible_endings(solution: Solution, sheet: Sheet) -> Set<(Int, Int)> {
  (game, hands) = (solution.setup.game, solution.setup.numbering.hands())
  var found = Set<(Int, Int)>()
  var keeps: List<Handful> = [List.filled(game.faces.size, u8(0))]
  for rerolls in reverse 0..=game.rerolls {
    held = replace(edit keeps, [])
    for hand in hands {
      if not held.any(kept => contains(hand, kept)) { continue }
      match ranked_choices(solution, Position { sheet, hand, rerolls })[0].choice {
        :score(box) => found.add((box, game.score(box, hand)))
        :keep(kept) => keeps.push(kept)
      }
    }
  }

  found
}

// `rerolls_left` is how many there will be once the other dice have been rolled.
fn endings_after(
  solution: Solution,
  sheet: Sheet,
  held: List<Int>,
  rerolls_left: Int,
) -> Map<(Int, Int), F64> {
  game = solution.setup.game
  plain = Plain(game)
  var found = Map<(Int, Int), F64>(), keeps = Map.of_pairs([(held, 1.0)])
  for rerolls in reverse 0..=rerolls_left {
    var hands = Map<List<u8>, F64>()
    for kept, chance in keeps {
      rolls = plain.rolls(kept)
      for dice in rolls {
        hands.get_or_insert(plain.counts(dice), 0.0) += chance / F64(rolls.size)
      }
    }

    keeps = Map()
    for hand, chance in hands {
      match ranked_choices(solution, Position { sheet, hand, rerolls })[0].choice {
        :score(box) => found.get_or_insert((box, game.score(box, hand)), 0.0) += chance
        :keep(kept) => keeps.get_or_insert(dice_of(kept), 0.0) += chance
      }
    }
  }

  found
}

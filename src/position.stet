// A moment at which the player has to decide, and what the rules allow then.
import ./game { BoxId, Game, Rerolls, has_box }
import ./handful { Handful, dice_count, is_later, is_part, parts }
import ./sheet { Sheet }

pub data Position { sheet: Sheet, hand: Handful, rerolls: Rerolls }

// The dice that aren't kept are rerolled.
pub type Choice = score(box: BoxId) | keep(kept: Handful)

pub spec fn is_hand(game: Game, hand: [u8]) -> Bool {
  hand.size == game.faces.size and dice_count(hand) == game.dice
}

// A box has to be open. A keep needs a reroll, has only dice that were rolled, and leaves one out.
pub spec fn is_legal(game: Game, position: Position, choice: Choice) -> Bool {
  match choice {
    :score(box) => box < game.boxes.size and not has_box(position.sheet.filled, box)
    :keep(kept) => position.rerolls > 0 and is_part(kept, position.hand) and kept != position.hand
  }
}

// Between choices of equal value, the advice is to score before rerolling, to use the earlier box,
// and to keep more dice, and then later faces.
pub spec fn is_preferred(a: Choice, b: Choice) -> Bool {
  match (a, b) {
    (:score(box), :score(other)) => box < other
    (:score(_), :keep(_)) => true
    (:keep(_), :score(_)) => false
    (:keep(kept), :keep(other)) => is_later(kept, other)
  }
}

pub fn Position.choices(self, game: Game) -> List<Choice> {
  claim every choice in result { is_legal(game, self, choice) }
  claim every choice: Choice {
    if is_legal(game, self, choice) { result.has(choice) }
  }

  var choices = List<Choice>()
  for box in 0..game.boxes.size {
    invariant every earlier in 0..box {
      if @sheet.is_open(earlier) { choices.has(:score(earlier)) }
    }

    if @sheet.is_open(box) { choices.push(:score(box)) }
  }

  if @rerolls == 0 { return choices }
  keeps = parts(@hand)
  for at, kept in keeps {
    invariant every box in 0..game.boxes.size {
      if @sheet.is_open(box) { choices.has(:score(box)) }
    }

    invariant every earlier in keeps[..at] { earlier == @hand or choices.has(:keep(earlier)) }

    if kept != @hand { choices.push(:keep(kept)) }
  }

  choices
}

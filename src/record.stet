// Reads a record of played games, and checks that each could have been played. A line has the dice
// that were showing and what the player did, as in "2 2 3 5 6 keep 2 2" or "2 2 2 4 4 score twos".
import ./game { Game }
import ./handful { Handful, contains }
import ./input { Mistake, each_line }
import ./notation { parse_dice, parse_hand, parse_open_box, show_dice }
import ./position { Choice, Position, is_legal }
import ./sheet { Card }

// `total` is the points that were on the card at the time.
pub data Decision { position: Position, total: Int, choice: Choice }

// One game, which may be unfinished.
pub type Played {
  pub readonly title: Text,
  pub readonly decisions: List<Decision> = [],
  pub readonly card: Card,
}

pub fn parse(game: Game, text: Str) -> List<Played> {
  var games = List<Played>()
  each_line(text, words => {
    if words[0] == "game" {
      games.push(Played { title: words[1..].join(" "), card: Card.blank(game) })
    } else {
      if games.is_empty() { games.push(Played { title: "", card: Card.blank(game) }) }
      games[games.size - 1].read_decision(game, words)
    }
  })

  if games.is_empty() { fail Mistake { message: "there's no game to review" } }
  games
}

fn Played.read_decision(edit self, game: Game, words: [Str]) {
  if @card.sheet.filled == game.all_boxes() {
    fail Mistake { message: "this game is over, so the next has to start with a 'game' line" }
  }

  dice_end = words.find_where(word => word is "keep" | "score") else fail no_choice()
  position = @next_position(game, parse_hand(game, words[..dice_end]))
  choice = parse_choice(game, position, words[dice_end..])
  @decisions.push(Decision { position, total: @card.total, choice })
  if choice is :score(box) { @card.write(game, box, game.score(box, position.hand)) }
}

// This hand follows a keep, or else starts a turn.
fn Played.next_position(self, game: Game, take hand: Handful) -> Position {
  if @decisions.last() is some(last) and last.choice is :keep(kept) {
    if not contains(hand, kept) {
      fail Mistake { message: "these dice should include the kept {show_dice(game, kept)}" }
    }

    return Position { sheet: @card.sheet, hand, rerolls: last.position.rerolls - 1 }
  }

  Position { sheet: @card.sheet, hand, rerolls: game.rerolls }
}

fn parse_choice(game: Game, position: Position, words: [Str]) -> Choice {
  claim if succeeds { is_legal(game, position, result) }

  kept = match words {
    ["score", name] => return :score(parse_open_box(game, position.sheet, name))
    ["keep", "nothing"] => parse_dice(game, [])
    ["keep", _, ..] => parse_dice(game, words[1..])
    else => fail no_choice()
  }

  if position.rerolls == 0 {
    fail Mistake { message: "there's no reroll left in this turn" }
  }

  if not contains(position.hand, kept) {
    fail Mistake { message: "that keeps a die which wasn't rolled" }
  }

  if kept == position.hand { fail Mistake { message: "that leaves no die to reroll" } }
  :keep(kept)
}

fn no_choice() -> Mistake {
  Mistake { message: "expected the dice, and then 'keep FACE...', 'keep nothing' or 'score BOX'" }
}

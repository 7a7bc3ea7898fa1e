// Reads a record of played games, and checks that each could have been played. A line has the dice
// that were showing and what the player did, as in "2 2 3 5 6 keep 2 2" or "2 2 2 4 4 score twos".
import ./game { BoxId, Game, has_box }
import ./handful { Handful, contains, is_part }
import ./input { Mistake, each_line }
import ./notation { parse_dice, parse_hand, parse_open_box, show_dice }
import ./position { Choice, Position, is_hand, is_legal }
import ./sheet { Card, filling_stays_in_the_game, is_written }

// `total` is the points that were on the card at the time.
pub data Decision { position: Position, total: Int, choice: Choice }

// One game, which may be unfinished.
pub type Played {
  pub readonly title: Text,
  pub readonly decisions: List<Decision> = [],
  pub readonly card: Card,
}

pub fn Played.is_finished(self, game: Game) -> Bool { @card.sheet.filled == game.all_boxes() }

// Says whether this is the card after the last decision, or at the start if there was none.
spec fn is_card_after(game: Game, last: Decision?, card: Card) -> Bool {
  decision = last else return card == Card.blank(game)
  earlier = Card { sheet: decision.position.sheet, total: decision.total }
  match decision.choice {
    :keep(_) => card == earlier
    :score(box) => is_written(game, earlier, box, game.score(box, decision.position.hand), card)
  }
}

// After a keep, the kept dice are still there and a reroll has gone. Otherwise a turn starts.
spec fn is_roll_after(game: Game, last: Decision?, position: Position) -> Bool {
  if last is some(decision) and decision.choice is :keep(kept) {
    is_part(kept, position.hand) and position.rerolls == decision.position.rerolls - 1
  } else {
    position.rerolls == game.rerolls
  }
}

spec fn can_follow(game: Game, last: Decision?, decision: Decision) -> Bool {
  is_card_after(game, last, Card { sheet: decision.position.sheet, total: decision.total })
    and is_hand(game, decision.position.hand)
    and is_roll_after(game, last, decision.position)
    and is_legal(game, decision.position, decision.choice)
}

pub spec fn is_playable(game: Game, decisions: [Decision]) -> Bool {
  every at, decision in decisions { can_follow(game, decisions.get(at - 1), decision) }
}

spec fn is_faithful(game: Game, played: Played) -> Bool {
  is_playable(game, played.decisions) and is_card_after(game, played.decisions.last(), played.card)
}

// A position's filled boxes are just those that earlier decisions scored.
pub proof fn filled_boxes_were_scored(game: Game, decisions: [Decision], at: Size, box: BoxId) {
  require is_playable(game, decisions), at < decisions.size
  claim has_box(decisions[at].position.sheet.filled, box)
    == any earlier in 0..at { decisions[earlier].choice == :score(box) }

  if at > 0 { filled_boxes_were_scored(game, decisions, at - 1, box) }
}

pub proof fn no_box_is_scored_twice(game: Game, decisions: [Decision], first: Size, second: Size) {
  require is_playable(game, decisions), first < second < decisions.size
  claim if decisions[second].choice is :score(box) { decisions[first].choice != :score(box) }

  if decisions[second].choice is :score(box) {
    filled_boxes_were_scored(game, decisions, second, box)
  }
}

// There are never more keeps in a row than a turn has rerolls.
pub proof fn no_reroll_is_extra(game: Game, decisions: [Decision], first: Size, last: Size) {
  require is_playable(game, decisions), first <= last < decisions.size
  require every at in first..=last { decisions[at].choice is :keep(_) }
  claim last - first + 1 <= game.rerolls

  prove every at in 0..first + 1 { decisions[at].position.rerolls <= game.rerolls }
  prove every at in first..last + 1 {
    decisions[at].position.rerolls <= game.rerolls - (at - first)
  }
}

pub proof fn sheets_are_of_the_game(game: Game, decisions: [Decision], at: Size) {
  require is_playable(game, decisions), at < decisions.size
  claim decisions[at].position.sheet.is_of(game)

  if at > 0 {
    last = decisions[at - 1]
    sheets_are_of_the_game(game, decisions, at - 1)
    if last.choice is :score(box) {
      filling_stays_in_the_game(game, last.position.sheet.filled, box)
    }
  }
}

pub fn parse(game: Game, text: Str) -> List<Played> {
  // Each position follows from the decisions before it, and each choice is legal there.
  claim if succeeds {
    every played in result { is_faithful(game, played) }
  }

  var games = List<Played>()
  each_line(text, words => {
    invariant every played in games { is_faithful(game, played) }

    if words[0] == "game" {
      games.push(Played { title: words[1..].join(" "), card: Card.blank(game) })
    } else {
      if games.is_empty() { games.push(Played { title: "", card: Card.blank(game) }) }
      games[games.size - 1].read_decision(game, words)
    }
  })

  if games.is_empty() { fail Mistake { message: "there's no game to review" } }
  games
}

fn Played.read_decision(edit self, game: Game, words: [Str]) {
  proved require is_faithful(game, self)
  claim is_faithful(game, self)

  // The line adds one decision, and leaves the earlier ones alone.
  claim if succeeds {
    @decisions.size > 0 and @decisions[..@decisions.size - 1] == old @decisions
  }

  if @is_finished(game) {
    fail Mistake { message: "this game is over, so the next has to start with a 'game' line" }
  }

  dice_end = words.find_where(word => word is "keep" | "score") else fail no_choice()
  position = @next_position(game, parse_hand(game, words[..dice_end]))
  choice = parse_choice(game, position, words[dice_end..])
  @decisions.push(Decision { position, total: @card.total, choice })
  if choice is :score(box) { @card.write(game, box, game.score(box, position.hand)) }
}

// This hand follows a keep, or else starts a turn.
fn Played.next_position(self, game: Game, take hand: Handful) -> Position {
  claim if succeeds {
    result.sheet == @card.sheet
      and result.hand == hand
      and is_roll_after(game, @decisions.last(), result)
  }

  // A hand is refused only if it lacks a die that was kept.
  claim if fails {
    @decisions.last() is some(last) and last.choice is :keep(kept) and not is_part(kept, hand)
  }

  if @decisions.last() is some(last) and last.choice is :keep(kept) {
    if not contains(hand, kept) {
      fail Mistake { message: "these dice should include the kept {show_dice(game, kept)}" }
    }

    return Position { sheet: @card.sheet, hand, rerolls: last.position.rerolls - 1 }
  }

  Position { sheet: @card.sheet, hand, rerolls: game.rerolls }
}

fn parse_choice(game: Game, position: Position, words: [Str]) -> Choice {
  claim if succeeds { is_legal(game, position, result) }

  kept = match words {
    ["score", name] => return :score(parse_open_box(game, position.sheet, name))
    ["keep", "nothing"] => parse_dice(game, [])
    ["keep", _, ..] => parse_dice(game, words[1..])
    else => fail no_choice()
  }

  if position.rerolls == 0 {
    fail Mistake { message: "there's no reroll left in this turn" }
  }

  if not contains(position.hand, kept) {
    fail Mistake { message: "that keeps a die which wasn't rolled" }
  }

  if kept == position.hand { fail Mistake { message: "that leaves no die to reroll" } }
  :keep(kept)
}

fn no_choice() -> Mistake {
  Mistake { message: "expected the dice, and then 'keep FACE...', 'keep nothing' or 'score BOX'" }
}

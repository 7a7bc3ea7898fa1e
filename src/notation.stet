// How a player writes dice, choices and score cards, and how the coach writes them back.
import ./game { BoxId, Game, find_box, find_face, has_boxes }
import ./handful { Handful, dice_count }
import ./input { Mistake }
import ./partial { PartialCard, ResolvedCard }
import ./position { Choice, Position, is_hand }
import ./setup { Setup }
import ./sheet { Card, Sheet, filling_stays_in_the_game }

// Reads the faces of all of the dice, in any order.
pub fn parse_hand(game: Game, names: [Str]) -> Handful {
  claim if succeeds { is_hand(game, result) }

  if names.size != game.dice { fail Mistake { message: miscount(game, names.size) } }
  parse_dice(game, names)
}

pub fn parse_dice(game: Game, names: [Str]) -> Handful {
  claim if succeeds {
    result.size == game.faces.size and dice_count(result) == names.size
  }

  if names.size > game.dice {
    fail Mistake { message: "that's more dice than the game has" }
  }

  var handful = List.filled(game.faces.size, u8(0))
  for name in names { handful[find_face(game.faces, name)] += 1 }
  handful
}

pub fn parse_open_box(game: Game, sheet: Sheet, name: Str) -> BoxId {
  claim if succeeds { result < game.boxes.size and sheet.is_open(result) }

  box = find_box(game.boxes, name)
  if not sheet.is_open(box) {
    fail Mistake { message: "the box '{name}' is already filled" }
  }

  box
}

// Reads the filled boxes, from lists such as ones=3,chance=21.
pub fn parse_card(setup: Setup, lists: [Text]) -> Card {
  claim if succeeds { result.sheet.is_of(setup.game) }

  var card = Card.blank(setup.game)
  for entry in entries(lists) { write_entry(setup, edit card, entry) }
  card
}

// The same, but a box may be named without its score, as in ones=3,chance.
pub fn parse_partial_card(setup: Setup, lists: [Text]) -> PartialCard {
  claim if succeeds { result.card.sheet.is_of(setup.game) }

  // A box that's left out of the totals is filled, so the advice can't use it.
  claim if succeeds { has_boxes(result.card.sheet.filled, result.unscored) }

  var partial = PartialCard { card: Card.blank(setup.game) }
  for entry in entries(lists) {
    invariant partial.card.sheet.is_of(setup.game)
    invariant has_boxes(partial.card.sheet.filled, partial.unscored)

    if entry.has('=') {
      write_entry(setup, edit partial.card, entry)
    } else {
      partial.fill_unscored(setup, parse_open_box(setup.game, partial.card.sheet, entry))
    }
  }

  partial
}

fn entries(lists: [Text]) -> List<Str> {
  lists.flat_map(list => list.split(',').filter(entry => not entry.is_empty()))
}

fn write_entry(setup: Setup, edit card: Card, entry: Str) {
  proved require card.sheet.is_of(setup.game)
  claim card.sheet.is_of(setup.game) and has_boxes(card.sheet.filled, old card.sheet.filled)

  (name, some(digits)) = entry.cut('=')
    else fail Mistake { message: "expected BOX=SCORE, but found '{entry}'" }
  box = parse_open_box(setup.game, card.sheet, name)
  points = digits.parse_digits(10) else fail impossible_score(name, digits)
  if not setup.outcomes.scores(box).has(points) { fail impossible_score(name, digits) }
  proof filling_stays_in_the_game(setup.game, card.sheet.filled, box)
  card.write(setup.game, box, points)
}

fn parse_position(game: Game, sheet: Sheet, dice: [Str], rerolls: Size) -> Position {
  claim if succeeds {
    result.sheet == sheet and result.rerolls == rerolls and is_hand(game, result.hand)
  }

  if sheet.filled == game.all_boxes() { fail Mistake { message: "every box is already filled" } }
  if rerolls > game.rerolls {
    fail Mistake { message: "a turn has only {game.rerolls.with_noun("reroll", "rerolls")}" }
  }

  Position { sheet, hand: parse_hand(game, dice), rerolls }
}

// Reads a position whose filled boxes may be named without their scores.
pub fn parse_partial_position(
  setup: Setup,
  lists: [Text],
  dice: [Str],
  rerolls: Size?,
) -> (ResolvedCard, Position) {
  claim if succeeds {
    (resolved, position) = result
    position.sheet == resolved.card.sheet
      and position.sheet.is_of(setup.game)
      and has_boxes(position.sheet.filled, resolved.unscored)
      and is_hand(setup.game, position.hand)
  }

  partial = parse_partial_card(setup, lists)
  position = parse_position(setup.game, partial.card.sheet, dice, rerolls else setup.game.rerolls)

  // This comes last, so that nobody is asked for scores in a position that's wrong anyway.
  (partial.resolve_bonus(setup), position)
}

// Returns none if a turn is about to start, which is when there are neither dice nor rerolls.
pub fn parse_showing(game: Game, sheet: Sheet, dice: [Str], rerolls: Size?) -> Position? {
  claim if succeeds and result is some(position) {
    position.sheet == sheet and is_hand(game, position.hand)
  }

  if dice.size > 0 {
    return parse_position(game, sheet, dice, rerolls else game.rerolls)
  }

  if rerolls is none { return none }
  fail Mistake { message: "--rerolls needs the dice that are showing: {miscount(game, 0)}" }
}

pub fn show_dice(game: Game, handful: [u8]) -> Text {
  var names = List<Str>()
  for face, count in handful {
    for _ in 0..count { names.push(game.faces[face].name) }
  }

  if names.is_empty() { "nothing" } else { names.join(" ") }
}

// A box is followed by the points that this hand scores there.
pub fn show_choice(game: Game, hand: [u8], choice: Choice) -> Text {
  match choice {
    :score(box) => "score {game.boxes[box].name} ({game.score(box, hand)})"
    :keep(kept) => "keep {show_dice(game, kept)}"
  }
}

fn miscount(game: Game, found: Int) -> Text {
  "expected {game.dice.with_noun("die", "dice")}, but found {found}"
}

fn impossible_score(box: Str, score: Str) -> Mistake {
  Mistake { message: "no hand scores '{score}' in the box '{box}'" }
}

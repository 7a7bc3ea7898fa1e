import random
import ./asking
import ./game { Game }
import ./game_file
import ./plain
import ./samples
import ./setup { Setup }
import ./solver { solve, solve_from }

// Tallies the cards that asking for advice ends with. This pays the bonus at the end of the game,
// from the scores that were written.
fn final_totals(game: Game, card: plain.Card, showing: Position?) -> Map<Int, F64> {
  var totals = Map<Int, F64>()
  for full, chance in asking.final_cards(solve(Setup(game)), card, showing) {
    totals.get_or_insert(plain.Plain(game).total(full), 0.0) += chance
  }

  totals
}

fn card_of(game: Game, scores: plain.Card) -> Card {
  var card = Card.blank(game)
  for box, score in scores {
    if score is some(points) { card.write(game, box, points) }
  }

  card
}

fn any_card(edit rng: random.Rng, game: Game, open: Int) -> plain.Card {
  var boxes = List.filled_by(game.boxes.size, box => box), card = plain.Plain(game).blank()
  rng.shuffle(edit boxes)
  for box in boxes[open..] {
    card[box] = game.score(box, samples.any_hand(edit rng, game))
  }

  card
}

fn expect_same(found: Outlook, expected: Map<Int, F64>) {
  expect found.totals == expected.keys().sorted()
  for at, total in found.totals {
    chance = expected.get(total) else 0.0
    expect (found.chances[at] - chance).abs() <= 1e-12 * chance
  }
}

// Checks a card with this many open boxes, both before its turn and with dice showing.
fn check_any_card(edit rng: random.Rng, game: Game, open: Int) {
  scores = any_card(edit rng, game, open)
  card = card_of(game, scores)
  solution = solve_from(Setup(game), card.sheet)
  expect_same(before_turn(solution, card), final_totals(game, scores, none))
  if open == 0 { return }
  position = samples.any_position(edit rng, game, card.sheet)
  expect_same(from_position(solution, card, position), final_totals(game, scores, position))
}

test "an outlook matches a tally of every final card, from the blank sheet" (
  small: samples.Small,
  seed: u32,
) {
  set_time_limit(120s)
  var rng = random.new(seed)
  game = small.game()
  check_any_card(edit rng, game, game.boxes.size)
}

test "an outlook matches a tally from partway, with the bonus paid, in reach or lost" (seed: u32) {
  set_time_limit(120s)
  var rng = random.new(seed)
  game = samples.long(edit rng, 4 + rng.below(4))
  check_any_card(edit rng, game, rng.below(5))
}

test "an outlook matches a tally where scores are far apart, with no common factor" (seed: u32) {
  set_time_limit(120s)
  var rng = random.new(seed)
  game = samples.uneven(edit rng)
  check_any_card(edit rng, game, game.boxes.size - rng.below(2))
}

test "the chances add up to 1 and average the table's value, in a game of several batches" {
  game = samples.twelve_boxes()
  solution = solve(Setup(game))
  layer_size = solution.layout.layers[7] - solution.layout.layers[6]
  expect layer_size > chunks_at_once * chunk_size(layer_size)
  found = before_turn(solution, Card.blank(game))
  var sum = 0.0, average = 0.0
  for at, chance in found.chances {
    sum += chance
    average += chance * F64(found.totals[at])
  }

  expect (sum - 1.0).abs() < 1e-12
  expect (average - solution.value(Sheet.blank(game))).abs() < 1e-6
}

// A total of 0 has a chance of 2^-25048.
test "a total can happen even if its chance is too small for a float" {
  set_time_limit(120s)
  boxes = List.filled_by(4, at => "box b{at} sum\n").join("")
  game = game_file.parse("dice 62\nfaces 0 1\nrerolls 100\n{boxes}")
  found = before_turn(solve(Setup(game)), Card.blank(game))
  expect found.totals == List.filled_by(4 * 62 + 1, total => total)
}

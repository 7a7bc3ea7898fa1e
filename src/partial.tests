import random
import ./advice { ranked_choices }
import ./game { Game }
import ./notation { parse_card, parse_partial_card }
import ./points { exactly }
import ./position { Position }
import ./report
import ./samples
import ./solver { solve_from }

// One filled box. Its score is passed on only if `is_given`.
data Entry { box: BoxId, points: Int, is_given: Bool }

// Fills all but at least one of the boxes, in any order.
fn any_entries(edit rng: random.Rng, setup: Setup) -> List<Entry> {
  var boxes = List.filled_by(setup.game.boxes.size, box => box)
  rng.shuffle(edit boxes)
  boxes[..rng.below(boxes.size)].map(box => {
    scores = setup.outcomes.scores(box)
    Entry { box, points: scores[rng.below(scores.size)], is_given: rng.below(2) == 0 }
  })
}

fn Entry.text(self, game: Game) -> Text {
  name = game.boxes[@box].name
  if @is_given { "{name}={@points}" } else { name }
}

// Every sum of one score from each of these boxes, counting only the bonus boxes.
fn bonus_sums(setup: Setup, boxes: [Int]) -> List<Int> {
  var sums: List<Int> = [0]
  for box in boxes.filter(box => setup.game.counts_for_bonus(box)) {
    sums = Set.of(sums.flat_map(sum => setup.outcomes.scores(box).map(more => sum + more))).keys()
  }

  sums
}

// Looks for an end to the game that earns the bonus with some unscored points, and not with others.
fn is_bonus_in_doubt(setup: Setup, entries: [Entry]) -> Bool {
  bonus = setup.game.bonus else return false
  given = entries
    .filter(entry => entry.is_given and setup.game.counts_for_bonus(entry.box))
    .sum(entry => entry.points)
  unknown = bonus_sums(setup, entries.filter(entry => not entry.is_given).map(entry => entry.box))
  open = List
    .filled_by(setup.game.boxes.size, box => box)
    .filter(box => entries.all(entry => entry.box != box))
  bonus_sums(setup, open).any(later => {
    paid = unknown.map(sum => if given + sum + later >= bonus.target { bonus.points } else { 0 })
    paid.min() != paid.max()
  })
}

fn check_names_alone(edit rng: random.Rng, setup: Setup) {
  (game, entries) = (setup.game, any_entries(edit rng, setup))
  partial = parse_partial_card(setup, entries.map(entry => entry.text(game)))
  whole = parse_card(setup, entries.map(entry => Entry { ..entry, is_given: true }.text(game)))
  unscored = entries.filter(entry => not entry.is_given).sorted_by(entry => entry.box)
  expect partial.card.sheet.filled == whole.sheet.filled
  expect partial.unscored == unscored.sum(entry => 1 << entry.box)
  if unscored.is_empty() { expect partial.card == whole }
  is_in_doubt = is_bonus_in_doubt(setup, entries)
  if is_in_doubt and (game.bonus?.boxes else 0) & ~whole.sheet.filled != 0 {
    expect partial.resolve_bonus(setup) fails Mistake { .. }
    return
  }

  resolved = partial.resolve_bonus(setup)
  position = samples.any_position(edit rng, game, whole.sheet)
  expected = ranked_choices(solve_from(setup, whole.sheet), position)
  sheet = resolved.card.sheet
  found = ranked_choices(solve_from(setup, sheet), Position { ..position, sheet })
  var left_out = unscored.sum(entry => entry.points)
  var names = unscored.map(entry => entry.text(game))
  if is_in_doubt {
    left_out += whole.total - entries.sum(entry => entry.points)
    names.push("and the bonus")
  }

  expect found.map(
    priced => (priced.choice, exactly(resolved.card.total + left_out) + priced.value)
  ) == expected.map(priced => (priced.choice, exactly(whole.total) + priced.value))
  answer = report.advice(game, resolved, position.hand, found)
  expect (answer.cut_text("Left out of the totals: ").1 else "\n") == "{names.join(", ")}\n"
}

test "names alone get the advice that their scores would, unless the bonus could change it" (
  seed: u32,
) {
  var rng = random.new(seed)
  game = if each(true, false) { samples.long(edit rng, 6) } else { samples.uneven(edit rng) }
  setup = Setup(game)
  for _ in 0..10 { check_names_alone(edit rng, setup) }
}

import random
import ./game_file
import ./numbering { Numbering }
import ./samples

fn outcomes_of(game: Game) -> Outcomes {
  Outcomes(game, Numbering(game.faces.size, game.dice).hands())
}

fn layout_of(game: Game) -> Layout { Layout(game, outcomes_of(game), Sheet.blank(game)) }

test "each slot has its own sheet, in the layer for its open boxes" (small: samples.Small) {
  game = small.game()
  layout = layout_of(game)
  for slot, sheet in layout.sheets(0, layout.size()) {
    open = game.boxes.size - sheet.filled.count_ones()
    expect layout.slot(sheet) == slot and layout.sheets(slot, slot + 1) == [sheet]
    expect layout.layers[open] <= slot < layout.layers[open + 1]
  }
}

// Every total that the open bonus boxes can add up to.
fn totals_in_reach(game: Game, outcomes: Outcomes, sheet: Sheet) -> Set<Int> {
  var totals = Set.of([0])
  for box in 0..game.boxes.size {
    if not sheet.is_open(box) or not game.counts_for_bonus(box) { continue }
    sums = totals.keys().flat_map(total => outcomes.scores(box).map(points => total + points))
    totals = Set.of(sums)
  }

  totals
}

// Checks that each sheet which can follow the first has a slot, and what it shares that with.
fn check_sharing(game: Game, first: Sheet) {
  outcomes = outcomes_of(game)
  layout = Layout(game, outcomes, first)
  var reached = Set.of([first])
  while not reached.is_empty() {
    var next = Set<Sheet>(), totals = Map<BoxSet, Set<Int>>()
    for sheet in reached {
      for box in 0..game.boxes.size {
        if not sheet.is_open(box) { continue }
        for points in outcomes.scores(box) { next.add(sheet.fill(game, box, points).0) }
      }

      slot = layout.slot(sheet)
      other = layout.sheets(slot, slot + 1)[0]
      expect other.filled == sheet.filled
      for total in totals.get_or_insert_by(
        sheet.filled,
        () => totals_in_reach(game, outcomes, sheet),
      ) {
        expect (0 < other.needed <= total) == (0 < sheet.needed <= total)
      }
    }

    reached = next
  }
}

test "a sheet only shares a slot with one whose bonus the same play would earn" (
  small: samples.Small,
) {
  game = small.game()
  check_sharing(game, Sheet.blank(game))
}

test "that holds in longer games too, from any first sheet" (seed: u32) {
  set_time_limit(120s)
  var rng = random.new(seed)
  game = samples.long(edit rng, 8 + rng.below(7))
  check_sharing(game, samples.any_sheet(edit rng, game, 5 + rng.below(4)))
}

test "the table has no more slots than the states that were counted" (small: samples.Small) {
  game = small.game()
  expect layout_of(game).size() <= count_states(game, outcomes_of(game))
}

test "the classic game's states, and the slots that they take" {
  game = samples.classic()
  expect count_states(game, outcomes_of(game)) == 269_568
  expect layout_of(game).size() == 207_104
}

test "scoring in hundreds takes no more slots than scoring in ones" {
  (unit, target) = each((1, 4), (100, 400), (100, 301))
  game = game_file.parse(
    "dice 3\nfaces a b\nrerolls 0\nbox a {unit} per a\nbox b {unit} per b\n"
      + "bonus 1 if a b reach {target}"
  )
  expect layout_of(game).layers == [0, 1, 9, 10]
}

test "a table that would be too large is refused" {
  boxes = List.filled_by(28, at => "box b{at} sum\n").join("")
  game = game_file.parse("dice 1\nfaces 1 2\nrerolls 0\n{boxes}bonus 1 if b0 reach 2")
  expect count_states(game, outcomes_of(game)) fails Mistake {
    message: "this game has over 268,435,456 states",
    ..,
  }
}

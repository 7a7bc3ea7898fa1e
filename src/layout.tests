import random
import ./game_file
import ./numbering { Numbering }
import ./samples

fn outcomes_of(game: Game) -> Outcomes {
  Outcomes(game, Numbering(game.faces.size, game.dice).hands())
}

fn layout_of(game: Game) -> Layout { Layout(game, outcomes_of(game), Sheet.blank(game)) }

test "each slot has its own sheet, in the layer for its open boxes" (small: samples.Small) {
  game = small.game()
  layout = layout_of(game)
  for slot, sheet in layout.sheets(0, layout.size()) {
    open = game.boxes.size - sheet.filled.count_ones()
    expect layout.slot(sheet) == slot and layout.sheets(slot, slot + 1) == [sheet]
    expect layout.layers[open] <= slot < layout.layers[open + 1]
  }
}

// Every total that the open bonus boxes can add up to.
fn totals_in_reach(game: Game, outcomes: Outcomes, sheet: Sheet) -> Set<Int> {
  var totals = Set.of([0])
  for box in 0..game.boxes.size {
    if not sheet.is_open(box) or not game.counts_for_bonus(box) { continue }
    sums = totals.keys().flat_map(total => outcomes.scores(box).map(points => total + points))
    totals = Set.of(sums)
  }

  totals
}

// Checks that each sheet which can follow the first has a slot, and what it shares that with.
fn check_sharing(game: Game, first: Sheet) {
  outcomes = outcomes_of(game)
  layout = Layout(game, outcomes, first)
  var reached = Set.of([first])
  while not reached.is_empty() {
    var next = Set<Sheet>(), totals = Map<BoxSet, Set<Int>>()
    for sheet in reached {
      for box in 0..game.boxes.size {
        if not sheet.is_open(box) { continue }
        for points in outcomes.scores(box) { next.add(sheet.fill(game, box, points).0) }
      }

      slot = layout.slot(sheet)
      other = layout.sheets(slot, slot + 1)[0]
      expect other.filled == sheet.filled
      for total in totals.get_or_insert_by(
        sheet.filled,
        () => totals_in_reach(game, outcomes, sheet),
      ) {
        expect (0 < other.needed <= total) == (0 < sheet.needed <= total)
      }
    }

    reached = next
  }
}

test "a sheet only shares a slot with one whose bonus the same play would earn" (
  small: samples.Small,
) {
  game = small.game()
  check_sharing(game, Sheet.blank(game))
}

test "sheets that share a slot earn the same bonus, from any sheet of a longer game" (seed: u32) {
  set_time_limit(120s)
  var rng = random.new(seed)
  game = samples.long(edit rng, 8 + rng.below(7))
  check_sharing(game, samples.any_sheet(edit rng, game, 5 + rng.below(4)))
}

test "the table has no more slots than cells" (small: samples.Small) {
  game = small.game()
  scale = Scale(game, outcomes_of(game), Sheet.blank(game))
  expect layout_of(game).size() <= count_cells(scale) << (game.boxes.size - scale.scores.size)
}

test "a table that starts partway is no larger than the whole one" (seed: u32) {
  var rng = random.new(seed)
  game = samples.uneven(edit rng)
  first = samples.any_sheet(edit rng, game, 1 + rng.below(game.boxes.size))
  expect Layout(game, outcomes_of(game), first).size() <= layout_of(game).size()
}

test "the classic game's 269,568 cells take 207,104 slots" {
  game = samples.classic()
  expect count_cells(Scale(game, outcomes_of(game), Sheet.blank(game))) << 7 == 269_568
  expect layout_of(game).size() == 207_104
}

test "scoring in hundreds takes no more slots than scoring in ones" {
  (unit, target) = each((1, 4), (100, 400), (100, 301))
  game = game_file.parse(
    "dice 3\nfaces a b\nrerolls 0\nbox a {unit} per a\nbox b {unit} per b\n"
      + "bonus 1 if a b reach {target}"
  )
  expect layout_of(game).layers == [0, 1, 9, 10]
}

// Checks a game of one die, whose boxes all score the sum. The first few count for the bonus.
fn check_sums(faces: [Int], boxes: Int, in_bonus: Int, target: Int) {
  names = List.filled_by(boxes, at => "b{at}")
  game = game_file.parse(
    "dice 1\nrerolls 0\nfaces {faces.map(face => "{face}").join(" ")}\n"
      + names.map(name => "box {name} sum\n").join("")
      + "bonus 1 if {names[..in_bonus].join(" ")} reach {target}"
  )
  check_size(game, outcomes_of(game))
}

test "a table of just 2^28 slots is accepted, and a larger one is refused" {
  check_sums([1, 2], boxes: 28, in_bonus: 1, target: 2)
  expect check_sums([1, 2], boxes: 28, in_bonus: 2, target: 3) fails Mistake {
    message: "this game has over 268,435,456 states",
    ..,
  }
}

const too_long = "this game's states would take too long to count, as its bonus boxes have so wide "
  + "a range of totals"

test "a game is refused uncounted if its bonus has over 2^28 cells" {
  check_sums([1, 1_000_000], boxes: 9, in_bonus: 8, target: 1_000_000)
  expect check_sums([1, 1_000_000], boxes: 9, in_bonus: 9, target: 1_000_000) fails Mistake {
    message: too_long,
    ..,
  }
}

test "cells count twice with over 256 scores, unless the table is sure to fit" {
  set_time_limit(120s)
  faces = List.filled_by(256, at => at) + [1_000_000]
  check_sums(faces[1..], boxes: 9, in_bonus: 8, target: 1_000_000)
  check_sums(faces, boxes: 8, in_bonus: 8, target: 1_000_000)
  expect check_sums(faces, boxes: 9, in_bonus: 8, target: 1_000_000) fails Mistake {
    message: too_long,
    ..,
  }
}

test "no turn from a slot, or from a later one in its layer, leads before its first_led_to" (
  seed: u32,
) {
  var rng = random.new(seed)
  game = samples.long(edit rng, 4 + rng.below(3))
  outcomes = outcomes_of(game)
  layout = Layout(game, outcomes, samples.any_sheet(edit rng, game, 2 + rng.below(3)))
  for open in 1..layout.layers.size - 1 {
    (start, end) = (layout.layers[open], layout.layers[open + 1])
    var lowest = start
    for at, sheet in reverse layout.sheets(start, end) {
      for box in 0..game.boxes.size {
        if not sheet.is_open(box) { continue }
        for points in outcomes.scores(box) {
          lowest = min(lowest, layout.slot(sheet.fill(game, box, points).0))
        }
      }

      expect layout.layers[open - 1] <= layout.first_led_to(open, start + at) <= lowest
    }
  }
}

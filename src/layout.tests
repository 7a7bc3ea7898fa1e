import ./game_file
import ./numbering { Numbering }
import ./samples

fn outcomes_of(game: Game) -> Outcomes {
  Outcomes(game, Numbering(game.faces.size, game.dice).hands())
}

fn layout_of(game: Game) -> Layout { Layout(game, outcomes_of(game), Sheet.blank(game)) }

test "each slot has its own sheet, in the layer for its open boxes" (small: samples.Small) {
  game = small.game()
  layout = layout_of(game)
  for slot, sheet in layout.sheets(0, layout.size()) {
    open = game.boxes.size - sheet.filled.count_ones()
    expect layout.slot(sheet) == slot and layout.sheets(slot, slot + 1) == [sheet]
    expect layout.layers[open] <= slot < layout.layers[open + 1]
  }
}

test "a sheet only shares a slot if its bonus is out of reach, or as many steps away" (
  small: samples.Small,
) {
  game = small.game()
  outcomes = outcomes_of(game)
  layout = layout_of(game)
  var reached = Set.of([Sheet.blank(game)])
  while not reached.is_empty() {
    var next = Set<Sheet>()
    for sheet in reached {
      var in_reach = 0
      for box in 0..game.boxes.size {
        if not sheet.is_open(box) { continue }
        if game.counts_for_bonus(box) { in_reach += outcomes.scores(box).max() else 0 }
        for points in outcomes.scores(box) { next.add(sheet.fill(game, box, points).0) }
      }

      slot = layout.slot(sheet)
      needed = if sheet.needed > in_reach { 0 } else { sheet.needed.round_up(layout.step) }
      expect layout.sheets(slot, slot + 1) == [Sheet { ..sheet, needed }]
    }

    reached = next
  }
}

test "the slots are counted before the table is made" (small: samples.Small) {
  game = small.game()
  outcomes = outcomes_of(game)
  expect count_states(game, outcomes) == layout_of(game).size()
}

test "scoring in hundreds takes no more slots than scoring in ones" {
  (unit, target) = each((1, 4), (100, 400), (100, 301))
  game = game_file.parse(
    "dice 3\nfaces a b\nrerolls 0\nbox a {unit} per a\nbox b {unit} per b\n"
      + "bonus 1 if a b reach {target}"
  )
  expect layout_of(game).layers == [0, 1, 9, 11]
}

test "a table that would be too large is refused" {
  boxes = List.filled_by(28, at => "box b{at} sum\n").join("")
  game = game_file.parse("dice 1\nfaces 1 2\nrerolls 0\n{boxes}bonus 1 if b0 reach 2")
  expect count_states(game, outcomes_of(game)) fails Mistake {
    message: "this game has over 268,435,456 states",
    ..,
  }
}

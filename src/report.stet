// Words the answer to each command.
import unicode
import ./advice { Priced }
import ./game { Game }
import ./notation { show_choice }
import ./points { exactly, millionths, show }
import ./sheet { Card, Sheet }
import ./solver { Solution }

pub fn summary(solution: Solution) -> Text {
  setup = solution.setup
  rows: List<List<Text>> = [
    ["Possible rolls", setup.possible_rolls.with_commas()],
    ["Different hands", setup.hand_counts.size.with_commas()],
    ["States in the table", solution.table.size.with_commas()],
    ["Expected score", show(millionths(solution.value(Sheet.blank(setup.game))))],
  ]
  unicode.format_table(rows, [:left, :right])
}

// `ranked` has at least one choice, and the best is first.
pub fn advice(game: Game, card: Card, hand: [u8], ranked: [Priced]) -> Text {
  best = ranked[0]
  var rows: List<List<Text>> = [["Choice", "Expected total", "Cost"]]
  for priced in ranked {
    rows.push([
      show_choice(game, hand, priced.choice),
      show(exactly(card.total) + priced.value),
      show(best.value - priced.value),
    ])
  }

  "Advice: {show_choice(game, hand, best.choice)}\n\n"
    + unicode.format_table(rows, [:left, :right, :right])
}

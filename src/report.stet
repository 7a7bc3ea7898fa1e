// Words the answer to each command.
import unicode
import ./points { millionths, show }
import ./sheet { Sheet }
import ./solver { Solution }

pub fn summary(solution: Solution) -> Text {
  setup = solution.setup
  rows: List<List<Text>> = [
    ["Possible rolls", setup.possible_rolls.with_commas()],
    ["Different hands", setup.hand_counts.size.with_commas()],
    ["States in the table", solution.table.size.with_commas()],
    ["Expected score", show(millionths(solution.value(Sheet.blank(setup.game))))],
  ]
  unicode.format_table(rows, [:left, :right])
}

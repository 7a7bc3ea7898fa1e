// Words the answer to each command.
import printf
import unicode
import ./advice { Priced }
import ./chance { Chance }
import ./forecast { Forecast, Threshold }
import ./game { Game }
import ./notation { show_choice, show_dice }
import ./odds { Odds, graded_shares }
import ./partial { ResolvedCard }
import ./points { exactly, millionths, show }
import ./reach { Asked }
import ./record { Played }
import ./review { Review, Summary }
import ./sheet { Sheet }
import ./solver { Solution }

pub fn solved(solution: Solution) -> Text {
  setup = solution.setup
  rows: List<List<Text>> = [
    ["Possible rolls", setup.possible_rolls.with_commas()],
    ["Different hands", setup.hand_counts.size.with_commas()],
    ["States in the table", solution.table.size.with_commas()],
    ["Expected score", show(millionths(solution.value(Sheet.blank(setup.game))))],
  ]
  unicode.format_table(rows, [:left, :right])
}

// `ranked` has at least one choice, and the best is first.
pub fn advice(game: Game, resolved: ResolvedCard, hand: [u8], ranked: [Priced]) -> Text {
  best = ranked[0]
  var rows: List<List<Text>> = [["Choice", "Expected total", "Cost"]]
  for priced in ranked {
    rows.push([
      show_choice(game, hand, priced.choice),
      show(exactly(resolved.card.total) + priced.value),
      show(best.value - priced.value),
    ])
  }

  text = "Advice: {show_choice(game, hand, best.choice)}\n\n"
    + unicode.format_table(rows, [:left, :right, :right])
  if resolved.unscored == 0 { return text }
  bonus = if resolved.is_bonus_left_out { ", and the bonus" } else { "" }
  text + "\nLeft out of the totals: {game.box_names(resolved.unscored)}{bonus}\n"
}

// A blank line comes before each game but the first.
pub fn game_review(game: Game, number: Int, played: Played, review: Review) -> Text {
  gap = if number > 1 { "\n" } else { "" }
  title = if played.title.is_empty() { "" } else { ": {played.title}" }
  "{gap}Game {number}{printf.replace_control_chars(title)}\n\n"
    + decision_table(game, played, review)
    + "\n"
    + account(review, played.is_finished(game))
}

pub fn record_summary(summary: Summary) -> Text {
  var text = "\n"
  if summary.average_cost is some(cost) {
    noun = if summary.finished == 1 { "game" } else { "games" }
    text.add("Decisions cost {show(cost)} a game, over {summary.finished} {noun}.\n")
  }

  if summary.unfinished > 0 {
    text.add("Unfinished games left out: {summary.unfinished}\n")
  }

  text
}

fn decision_table(game: Game, played: Played, review: Review) -> Text {
  var rows: List<List<Text>> = [["Turn", "Dice", "Played", "Cost", "Better"]]
  for at, decision in played.decisions {
    (position, verdict) = (decision.position, review.verdicts[at])
    var row: List<Text> = [
      "{position.sheet.filled.count_ones() + 1}",
      show_dice(game, position.hand),
      show_choice(game, position.hand, decision.choice),
      show(verdict.cost),
    ]
    if verdict.cost > 0 { row.push(show_choice(game, position.hand, verdict.best)) }
    rows.push(row)
  }

  unicode.format_table(rows, [:right, :left, :left, :right])
}

// Explains the gap between what was expected and what was scored.
fn account(review: Review, is_finished: Bool) -> Text {
  rows: List<List<Text>> = [
    ["Expected at the start", show(review.par)],
    ["Decisions", show(-review.cost())],
    ["Luck", show(review.luck())],
    [if is_finished { "Final total" } else { "Expected total now" }, show(review.expected_total())],
  ]
  unicode.format_table(rows, [:left, :right])
}

pub fn boxes(game: Game, forecast: Forecast, threshold: Threshold) -> Text {
  var rows: List<List<Text>> = [["Box", "Average", "Sacrificed"]]
  for box, expected in forecast.boxes {
    rows.push([
      game.boxes[box].name,
      show(millionths(expected.average)),
      expected.sacrificed.text(),
    ])
  }

  var text = unicode.format_table(rows, [:left, :right, :right]) + "\n"
  if game.bonus is some(bonus) {
    text.add("The bonus of {bonus.points} is earned in {forecast.bonus.text()} of games.\n")
  }

  named = forecast.nearly_always_sacrificed(threshold)
  if named == 0 {
    text + "No box is sacrificed in {threshold}% of games or more.\n"
  } else {
    text + "Sacrificed in {threshold}% of games or more: {game.box_names(named)}\n"
  }
}

// Passes its text to `add` as it goes, since a game can have millions of totals.
pub fn final_totals<E>(odds: Odds, asked: Asked, add: fn(Str) fails E) {
  figures: List<List<Text>> = [
    ["Average", show(odds.average)],
    ["Spread", show(odds.spread)],
    ["Lowest", "{odds.lowest()}"],
    ["Highest", "{odds.highest()}"],
  ]
  var rows: List<List<Text>> = [["Games", "Reach"]]
  for percent in graded_shares { rows.push(["{percent}%", "{odds.grade(percent)}"]) }
  add(unicode.format_table(figures, [:left, :right]) + "\n")
  add(unicode.format_table(rows, [:right, :right]))

  widest = asked.huge.last() else asked.totals.last().map(total => "{total}") else return
  width = max(widest.size, "Total".size)
  add("\n{"Total".pad_start(width)}  Exactly  At least\n")
  for total in asked.totals {
    add(chance_row("{total}".pad_start(width), odds.exactly(total), odds.at_least(total)))
  }

  for digits in asked.huge {
    add(chance_row(digits.pad_start(width), :impossible, :impossible))
  }
}

// No chance is wider than its column's heading.
fn chance_row(total: Str, exact: Chance, or_more: Chance) -> Text {
  "{total}  {exact.text().pad_start("Exactly".size)}  {or_more.text().pad_start("At least".size)}\n"
}

import server/scenarios { run_command, write_file }
import ../main { printed, refused, with_tool }

// Ann and Bo finish their games of `tiny`, and Cy doesn't. Ann's first decision costs 6.58,
// and Bo's costs 2.60.
const ann = "game Ann\n6 score any\n2 keep nothing\n3 score six\n"
const bo = "game Bo\n2 score any\n6 score six\n"
const cy = "game Cy\n1 score any\n"

// Reviews a record of `tiny`, and returns what follows the last blank line.
fn review_ending(games: [Str]) -> Text {
  write_file("club.played", games.join(""))
  review = run_command("review tiny.dice club.played")
  expect review.exit_code == 0
  review.stdout.split_text("\n\n").last() else panic("a split has a part")
}

test "review prices each decision, in finished and unfinished games" with scenarios {
  with_tool(() => {
    write_file(
      "club.played",
      "5 keep nothing\n6 score six\n2 score any\ngame Ann\u{1b}\n6 score six\n",
    )
    expect run_command("review tiny.dice club.played") == printed([
      "Game 1",
      "",
      "Turn  Dice  Played          Cost  Better",
      "   1  5     keep nothing    0.40  score any (5)",
      "   1  6     score six (12)  0.00",
      "   2  2     score any (2)   1.50  keep nothing",
      "",
      "Expected at the start   9.66",
      "Decisions              -1.90",
      "Luck                    6.24",
      "Final total            14.00",
      "",
      "Game 2: Ann\u{fffd}",
      "",
      "Turn  Dice  Played          Cost  Better",
      "   1  6     score six (12)  0.00",
      "",
      "Expected at the start   9.66",
      "Decisions               0.00",
      "Luck                    6.59",
      "Expected total now     16.25",
      "",
      "Decisions cost 1.90 a game, over 1 game.",
      "Unfinished games left out: 1",
    ])
  })
}

// Scoring a 2 in the last turn costs 1.5, and only the last 100 games do that.
test "review numbers every game of a long record, and averages all that are finished"
    with scenarios {
  with_tool(() => {
    unfinished = "game\n6 score six\n"
    (perfect, careless) = ("{unfinished}6 score any\n", "{unfinished}2 score any\n")
    write_file("club.played", perfect.repeat(100) + unfinished.repeat(100) + careless.repeat(100))
    lines = run_command("review tiny.dice club.played").stdout.lines().map(line => copy line)
    expect lines.filter(line => line.starts_with("Game "))
      == List.filled_by(300, at => "Game {at + 1}")
    expect lines.count(line => line.starts_with("Final total")) == 200
    expect lines.last_items(2).join("\n")
      == "Decisions cost 0.75 a game, over 200 games.\nUnfinished games left out: 100"
  })
}

test "a game that's about to start doesn't lower the average cost" with scenarios {
  with_tool(() => {
    write_file("club.played", "{ann}game\n")
    expect run_command("review tiny.dice club.played") == printed([
      "Game 1: Ann",
      "",
      "Turn  Dice  Played         Cost  Better",
      "   1  6     score any (6)  6.58  score six (12)",
      "   2  2     keep nothing   0.00",
      "   2  3     score six (0)  0.00",
      "",
      "Expected at the start   9.66",
      "Decisions              -6.58",
      "Luck                    2.92",
      "Final total             6.00",
      "",
      "Game 2",
      "",
      "Turn  Dice  Played  Cost  Better",
      "",
      "Expected at the start  9.66",
      "Decisions              0.00",
      "Luck                   0.00",
      "Expected total now     9.66",
      "",
      "Decisions cost 6.58 a game, over 1 game.",
      "Unfinished games left out: 1",
    ])
  })
}

test "review averages the finished games, and counts the others" with scenarios {
  with_tool(() => {
    expect review_ending([cy, ann, "game Di\n", bo])
      == "Decisions cost 4.59 a game, over 2 games.\nUnfinished games left out: 2\n"
    expect review_ending([cy, "game Di\n"]) == "Unfinished games left out: 2\n"
    expect review_ending([ann, bo]) == "Decisions cost 4.59 a game, over 2 games.\n"
    expect review_ending([each(ann, cy, "game\n")]).starts_with("Expected at the start")
  })
}

// Games of `tiny`. Scoring a 2 in the last turn costs 1.5. The unfinished ones stop at each point
// of a game, and have costs of their own.
table Recorded | lines: Str                   | is_finished: Bool {
  perfect      | "6 score six\n6 score any\n" | true
  careless     | "6 score six\n2 score any\n" | true
  empty        | ""                           | false
  in_turn_one  | "5 keep nothing\n"           | false
  between      | "5 score six\n"              | false
  in_last_turn | "5 keep nothing\n6 score six\n6 keep nothing\n" | false
}

test "only finished games decide the average, wherever the others are and however far they got" (
  first: Recorded,
  second: Recorded,
  others: List<Recorded>,
) with scenarios {
  games = [first, second] + others
  finished = games.count(game => game.is_finished)
  var ending = "\n\n"
  if finished > 0 {
    hundredths = (F64(150 * games.count(game => game == :careless)) / F64(finished)).round()
    average = (hundredths / 100.0).to_fixed(2)
    over = if finished == 1 { "1 game" } else { "{finished} games" }
    ending.add("Decisions cost {average} a game, over {over}.\n")
  }

  if finished < games.size {
    ending.add("Unfinished games left out: {games.size - finished}\n")
  }

  with_tool(() => {
    write_file("club.played", games.map(game => "game\n{game.lines}").join(""))
    expect run_command("review tiny.dice club.played").stdout.last_bytes(ending.size) == ending
  })
}

test "review prints nothing if any game is impossible" with scenarios {
  with_tool(() => {
    expect run_command("review tiny.dice club.played")
      == refused("club.played: no such file or folder")
    write_file("club.played", "6 score six\ngame\n6 score six\n6 score six")
    expect run_command("review tiny.dice club.played")
      == refused("club.played:4: the box 'six' is already filled")
  })
}

test "review gives the line on which a kept die has gone, in a later game" with scenarios {
  with_tool(() => {
    write_file("game.dice", "dice 2\nfaces 1 2 3\nrerolls 2\nbox a sum\nbox b 5\n")
    write_file(
      "club.played",
      "game Ann\n3 3 score a\n1 2 score b\n\ngame Bo\n1 2 keep 2\n1 3 score a\n",
    )
    expect run_command("review game.dice club.played")
      == refused("club.played:7: these dice should include the kept 2")
  })
}

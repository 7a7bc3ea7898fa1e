// Runs the real main on a simulated machine. Each command's own tests are in commands/, and use the
// games and helpers that come first here. The tests below them are of what the commands share.
import server/scenarios { CommandResult, run_command, start_command, write_file }

// A game whose values can be worked out by hand. The last turn is worth 4.25 in `any`, and
// 12 * 11/36 in `six`.
pub const tiny = "dice 1\nfaces 1 2 3 4 5 6\nrerolls 1\nbox any sum\nbox six 12 if has 6\n"

// A 12 in `six` earns the bonus whatever is in `any`, and nothing else does.
pub const prize = "{tiny}box low 5 if only 1 2\nbonus 100 if any six reach 13\n"

const harbor: [u8] = embed "../games/harbor.dice"

// The lines for this many boxes, from b1 on, that each score the sum.
pub fn sum_boxes(count: Int) -> Text { List.filled_by(count, at => "box b{at + 1} sum\n").join("") }

// The machine starts with tiny.dice and harbor.dice.
pub fn with_tool(scene: fn()) {
  files: List<(Str, [u8])> = [("tiny.dice", tiny), ("harbor.dice", harbor)]
  scenarios.run(main, autostart: false, files: files, scene)
}

pub fn printed(lines: [Str]) -> CommandResult { CommandResult { stdout: lines.join("\n") + "\n" } }

pub fn refused(message: Str) -> CommandResult {
  CommandResult { exit_code: 1, stderr: "coach: {message}\n" }
}

test "every command refuses a game whose table would be too large" with scenarios {
  with_tool(() => {
    write_file(
      "game.dice",
      "dice 2\nfaces 1 2 3\nrerolls 1\n{sum_boxes(28)}bonus 5 if b1 b2 reach 8",
    )
    write_file("club.played", "game")
    (command, rest) = each(
      ("solve", ""),
      ("advise", " 1 2"),
      ("review", " club.played"),
      ("boxes", ""),
      ("odds", ""),
    )
    expect run_command("{command} game.dice{rest}")
      == refused("game.dice: this game has over 268,435,456 states")
  })
}

test "a lone carriage return ends a line, in a game and in a record" with scenarios {
  with_tool(() => {
    write_file(
      "game.dice",
      "dice 1\rfaces 1 2 3 4 5 6\rrerolls 1\rbox six 12 if has 6  # the hard one\rbox any sum\r",
    )
    write_file("club.played", "game Ann\r6 score any\r2 keep nothing\r6 score six\r")
    expect run_command("review game.dice club.played") == printed([
      "Game 1: Ann",
      "",
      "Turn  Dice  Played          Cost  Better",
      "   1  6     score any (6)   6.58  score six (12)",
      "   2  2     keep nothing    0.00",
      "   2  6     score six (12)  0.00",
      "",
      "Expected at the start   9.66",
      "Decisions              -6.58",
      "Luck                   14.92",
      "Final total            18.00",
    ])
    write_file("club.played", "game\r\r\n6 score six\n\r6 score six\r")
    expect run_command("review game.dice club.played")
      == refused("club.played:5: the box 'six' is already filled")
  })
}

table Ending      | text: Str {
  line_feed       | "\n"
  carriage_return | "\r"
  both            | "\r\n"
}

// Gives the lines these endings, in turn.
fn with_endings(text: Str, endings: [Ending; 8]) -> Text {
  var changed = ""
  for at, line in text.split_text("\n") {
    ending = endings[at % endings.size].text

    // Without this, an empty line would turn two endings into one.
    is_joined = changed.ends_with("\r") and line.is_empty() and ending == "\n"
    changed.add(if is_joined { "\r\n" } else { "{line}{ending}" })
  }

  changed
}

test "how lines end changes no answer, and no mistake's line number" (endings: [Ending; 8])
    with scenarios {
  set_time_limit(120s)
  game = "\u{feff}# Tiny.\n\n{tiny}\n\nbox last 1 # one\n{each("box more 2", "box last 2")}"
  record = "game Ann # first\n\n\n5 keep nothing\ngame\n6 score six\n6 score {each("any", "six")}"
  with_tool(() => {
    write_file("game.dice", game)
    write_file("club.played", record)
    expected = run_command("review game.dice club.played")
    write_file("game.dice", with_endings(game, endings))
    write_file("club.played", with_endings(record, endings))
    expect run_command("review game.dice club.played") == expected
  })
}

test "--help gives the usage, and a wrong command line exits with 2" with scenarios {
  with_tool(() => {
    expect run_command("--help").stdout.contains("usage")
    expect run_command("advise --help").stdout.contains("--filled BOX[=SCORE] ")
    expect run_command("odds --help").stdout.contains("--filled BOX=SCORE ")
    expect run_command(each("", "solve", "play tiny.dice")).exit_code == 2
  })
}

test "a reader that goes away ends the tool with 141" with scenarios {
  with_tool(() => {
    process = start_command("solve tiny.dice")
    process.close_output()
    expect process.wait_for_exit(1m) == 141
  })
}

// Runs the real main on a simulated machine. Each command's own tests are in commands/, and use the
// games and helpers that come first here. The tests below them are of what the commands share.
import server/scenarios { CommandResult, run_command, start_command, write_file }

// A game whose values can be worked out by hand. The last turn is worth 4.25 in `any`, and
// 12 * 11/36 in `six`.
pub const tiny = "dice 1\nfaces 1 2 3 4 5 6\nrerolls 1\nbox any sum\nbox six 12 if has 6\n"

const harbor: [u8] = embed "../games/harbor.dice"

// The lines for this many boxes, from b1 on, that each score the sum.
pub fn sum_boxes(count: Int) -> Text { List.filled_by(count, at => "box b{at + 1} sum\n").join("") }

// The machine starts with tiny.dice and harbor.dice.
pub fn with_tool(scene: fn()) {
  files: List<(Str, [u8])> = [("tiny.dice", tiny), ("harbor.dice", harbor)]
  scenarios.run(main, autostart: false, files: files, scene)
}

pub fn printed(lines: [Str]) -> CommandResult { CommandResult { stdout: lines.join("\n") + "\n" } }

pub fn refused(message: Str) -> CommandResult {
  CommandResult { exit_code: 1, stderr: "coach: {message}\n" }
}

test "every command refuses a game whose table would be too large" with scenarios {
  with_tool(() => {
    write_file("x", "dice 2\nfaces 1 2 3\nrerolls 1\n{sum_boxes(28)}bonus 5 if b1 b2 reach 8")
    write_file("y", "game")
    expect run_command(each("solve x", "advise x 1 2", "review x y", "boxes x", "odds x"))
      == refused("x: this game has over 268,435,456 states")
  })
}

test "a lone carriage return ends a line, in a game and in a record" with scenarios {
  with_tool(() => {
    write_file(
      "game.dice",
      "dice 1\rfaces 1 2 3 4 5 6\rrerolls 1\rbox six 12 if has 6  # the hard one\rbox any sum\r",
    )
    write_file("club.played", "game Ann\r6 score any\r2 keep nothing\r6 score six\r")
    expect run_command("review game.dice club.played") == printed([
      "Game 1: Ann",
      "",
      "Turn  Dice  Played          Cost  Better",
      "   1  6     score any (6)   6.58  score six (12)",
      "   2  2     keep nothing    0.00",
      "   2  6     score six (12)  0.00",
      "",
      "Expected at the start   9.66",
      "Decisions              -6.58",
      "Luck                   14.92",
      "Final total            18.00",
    ])
    write_file("club.played", "game\r\r\n6 score six\n\r6 score six\r")
    expect run_command("review game.dice club.played")
      == refused("club.played:5: the box 'six' is already filled")
  })
}

table Ending      | text: Str {
  line_feed       | "\n"
  carriage_return | "\r"
  both            | "\r\n"
}

// Gives the lines these endings, in turn.
fn with_endings(text: Str, endings: [Ending; 8]) -> Text {
  var changed = ""
  for at, line in text.split_text("\n") {
    ending = endings[at % endings.size].text

    // Without this, an empty line would turn two endings into one.
    is_joined = changed.ends_with("\r") and line.is_empty() and ending == "\n"
    changed.add(if is_joined { "\r\n" } else { "{line}{ending}" })
  }

  changed
}

test "how lines end changes no answer, and no mistake's line number" (endings: [Ending; 8])
    with scenarios {
  set_time_limit(120s)
  game = "\u{feff}# Tiny.\n\n{tiny}\n\nbox last 1 # one\n{each("box more 2", "box last 2")}"
  record = "game Ann # first\n\n\n5 keep nothing\ngame\n6 score six\n6 score {each("any", "six")}"
  with_tool(() => {
    write_file("x", game)
    write_file("y", record)
    expected = run_command("review x y")
    write_file("x", with_endings(game, endings))
    write_file("y", with_endings(record, endings))
    expect run_command("review x y") == expected
  })
}

test "odds gives the figures, the grades and the chances that were asked for" with scenarios {
  with_tool(() => {
    write_file("x", harbor)
    expect run_command("odds x --reach 150,100") == printed([
      "Average  93.95",
      "Spread   19.20",
      "Lowest       0",
      "Highest    181",
      "",
      "Games  Reach",
      "  99%     56",
      "  90%     76",
      "  75%     83",
      "  50%     93",
      "  25%    100",
      "  10%    107",
      "   1%    161",
      "",
      "Total  Exactly  At least",
      "  100    3.07%    25.48%",
      "  150    0.20%     3.68%",
    ])
  })
}

test "odds lists each total once, and a grade is met by exactly its share" with scenarios {
  with_tool(() => {
    write_file(
      "x",
      "dice 1\nfaces low=1000 high=3000\nrerolls 0\nbox first sum\nbox second sum\nbonus 5000 if first second reach 6000\n",
    )
    expect run_command("odds x --all --reach 0,4000,5000,11001 --reach 4000") == printed([
      "Average  5250.00",
      "Spread   3418.70",
      "Lowest      2000",
      "Highest    11000",
      "",
      "Games  Reach",
      "  99%   2000",
      "  90%   2000",
      "  75%   4000",
      "  50%   4000",
      "  25%  11000",
      "  10%  11000",
      "   1%  11000",
      "",
      "Total  Exactly  At least",
      "    0    0.00%   100.00%",
      " 2000   25.00%   100.00%",
      " 4000   50.00%    75.00%",
      " 5000    0.00%    25.00%",
      "11000   25.00%    25.00%",
      "11001    0.00%     0.00%",
    ])
  })
}

// A 2 is worth as much as a reroll, and the advice is to score it.
test "odds follows the advice through a tie" with scenarios {
  with_tool(() => {
    write_file("x", "dice 1\nfaces 1 2 3\nrerolls 1\nbox chance sum\n")
    expect run_command("odds x --all") == printed([
      "Average  2.33",
      "Spread   0.67",
      "Lowest      1",
      "Highest     3",
      "",
      "Games  Reach",
      "  99%      1",
      "  90%      1",
      "  75%      2",
      "  50%      2",
      "  25%      3",
      "  10%      3",
      "   1%      3",
      "",
      "Total  Exactly  At least",
      "    1   11.11%   100.00%",
      "    2   44.44%    88.89%",
      "    3   44.44%    44.44%",
    ])
  })
}

test "odds starts from the dice that are showing" with scenarios {
  with_tool(() => {
    write_file("x", harbor)
    expect run_command(
      "odds x eel fish pearl gull --filled nets=9,pots=8,market=7,pairs=8,calm=10 --rerolls 1 --reach 70,85"
    )
      == printed([
        "Average  80.37",
        "Spread   14.56",
        "Lowest      42",
        "Highest    155",
        "",
        "Games  Reach",
        "  99%     42",
        "  90%     65",
        "  75%     67",
        "  50%     85",
        "  25%     85",
        "  10%     90",
        "   1%    145",
        "",
        "Total  Exactly  At least",
        "   70    0.00%    72.67%",
        "   85   45.86%    66.83%",
      ])
  })
}

test "a full sheet's total is certain" with scenarios {
  with_tool(() => {
    write_file("x", harbor)
    expect run_command(
      "odds x --filled nets=9,pots=8,traps=10,market=7,pairs=8,feast=18,calm=0,necklace=0 --reach 75,76"
    )
      == printed([
        "Average  75.00",
        "Spread    0.00",
        "Lowest      75",
        "Highest     75",
        "",
        "Games  Reach",
        "  99%     75",
        "  90%     75",
        "  75%     75",
        "  50%     75",
        "  25%     75",
        "  10%     75",
        "   1%     75",
        "",
        "Total  Exactly  At least",
        "   75  100.00%   100.00%",
        "   76    0.00%     0.00%",
      ])
  })
}

test "odds never rounds a chance to impossible or certain" with scenarios {
  with_tool(() => {
    write_file("x", "dice 62\nfaces 0 1\nrerolls 100\nbox heads sum\n")
    expect run_command("odds x --reach 0,1,62,63") == printed([
      "Average  62.00",
      "Spread    0.00",
      "Lowest       0",
      "Highest     62",
      "",
      "Games  Reach",
      "  99%     62",
      "  90%     62",
      "  75%     62",
      "  50%     62",
      "  25%     62",
      "  10%     62",
      "   1%     62",
      "",
      "Total  Exactly  At least",
      "    0   <0.01%   100.00%",
      "    1   <0.01%   >99.99%",
      "   62  >99.99%   >99.99%",
      "   63    0.00%     0.00%",
    ])
  })
}

// Returns the lines of the third table, below its heading.
fn chance_rows(command: Str) -> List<Text> {
  answer = run_command(command)
  expect answer.exit_code == 0
  answer.stdout.lines()[15..].map(line => copy line)
}

test "odds prints its third table only if it's asked for" with scenarios {
  with_tool(() => {
    expect run_command("odds tiny.dice").stdout.ends_with("\n   1%     18\n")
    expect run_command("odds tiny.dice").stdout.lines().size == 13
  })
}

test "odds counts a bonus once, whether it's been paid or is still to come" with scenarios {
  with_tool(() => {
    write_file("x", "{tiny}box last 0\nbonus 100 if any six reach 12")
    expect chance_rows(each("odds x -f six=12,any=2 --all", "odds x 6 -f last=0,any=2 --all"))
      == ["  114  100.00%   100.00%"]
    expect chance_rows("odds x -f last=0,any=2 --all")
      == ["    2   69.44%   100.00%", "  114   30.56%    30.56%"]
  })
}

test "--reach takes whole numbers of any size, and nothing else" with scenarios {
  with_tool(() => {
    huge = "9223372036854775808"
    expect chance_rows("odds tiny.dice --reach 1{huge},{huge},18,0 --reach {huge},18") == [
      "                   0    0.00%   100.00%",
      "                  18    6.94%     6.94%",
      " 9223372036854775808    0.00%     0.00%",
      "19223372036854775808    0.00%     0.00%",
    ]
    wrong = each("", "-1", "+1", "1.5", "1e3", "x", "1,", ",1", "1,,2", "1,-2", "1-5", "٣")
    expect run_command("odds missing --reach={wrong}").exit_code == 2
  })
}

test "--reach refuses a total that's written with separators" with scenarios {
  with_tool(() => {
    expect run_command("odds tiny.dice --reach {each("2,500,000", "1,050", "00", "7 --reach 018")}")
      == CommandResult {
        exit_code: 2,
        stderr: "coach: --reach: write totals without separators or leading zeros, "
          + "as in 2500000 (see --help)\n",
      }

    expect chance_rows("odds tiny.dice --reach 2,500,0")
      == ["    0    0.00%   100.00%", "    2    7.72%    92.28%", "  500    0.00%     0.00%"]
  })
}

type Digit = Int where 0 <= it <= 2

test "--reach answers about its entries just as they're written, or not at all" (
  first: (Digit, List<Digit>),
  others: List<(Digit, List<Digit>)>,
) with scenarios {
  entries = ([first] + others).map(((digit, rest)) => "{digit}" + rest.map(d => "{d}").join(""))
  command = "odds tiny.dice --reach {entries.join(",")}"
  with_tool(() => {
    if entries.any(entry => entry != "0" and entry.starts_with("0")) {
      expect run_command(command).exit_code == 2
    } else {
      expect Set.of(chance_rows(command).map(row => copy row.words().list()[0])) == Set.of(entries)
    }
  })
}

test "odds refuses a position just as advise does" with scenarios {
  with_tool(() => {
    position = each("1 2", "7", "1 -r 2", "1 -f six=", "1 -f any=0", "1 -f any=1,six=0")
    answer = run_command("odds tiny.dice {position}")
    expect answer.exit_code == 1 and answer == run_command("advise tiny.dice {position}")
  })
}

test "odds wants every score" with scenarios {
  with_tool(() => {
    write_file("x", harbor)
    expect run_command("odds tiny.dice 1 -f six") == refused("expected BOX=SCORE, but found 'six'")
    name = each("market", "pots", "nets", "boat")
    expect run_command("odds x --filled nets=9,{name}")
      == refused("expected BOX=SCORE, but found '{name}'")
  })
}

test "odds refuses --rerolls without dice" with scenarios {
  with_tool(() => {
    write_file("x", harbor)
    expect run_command("odds x --rerolls 1")
      == refused("--rerolls needs the dice that are showing: expected 4 dice, but found 0")
    expect run_command("odds tiny.dice {each("-r 0", "-r 2", "-r 1 -f any=1,six=0")}")
      == refused("--rerolls needs the dice that are showing: expected 1 die, but found 0")
  })
}

// Each box has its own power of two, so every set of boxes that score has its own total.
test "odds alone refuses too many totals, and judges a later position by its own size"
    with scenarios {
  with_tool(() => {
    boxes = List.filled_by(17, at => "box b{at} {1 << at} if has a\n").join("")
    write_file("x", "dice 1\nfaces a b\nrerolls 0\n{boxes}")
    expect run_command(each("odds x", "odds x a"))
      == refused("there are too many totals to follow from this sheet, which has room for 38,146")
    expect run_command("solve x").exit_code == 0
    filled = List.filled_by(15, at => "b{at + 1}=0").join(",")
    expect chance_rows("odds x -f {filled} --all")
      == ["    0   25.00%   100.00%", "65536   50.00%    75.00%", "65537   25.00%    25.00%"]
  })
}

test "odds follows a few totals, however far apart they are" with scenarios {
  with_tool(() => {
    write_file("x", "dice 1\nfaces 1 1000000\nrerolls 0\n{sum_boxes(12)}box last 999999 if has 1")
    expect chance_rows("odds x --reach 12,13,1000011")
      == ["     12    0.00%   100.00%", "     13    0.00%   100.00%", "1000011    0.01%   100.00%"]
  })
}

test "help, and a wrong command line" with scenarios {
  with_tool(() => {
    expect run_command("--help").stdout.contains("usage")
    expect run_command("advise --help").stdout.contains("--filled BOX[=SCORE] ")
    expect run_command("odds --help").stdout.contains("--filled BOX=SCORE ")
    expect run_command(each("", "solve", "play tiny.dice")).exit_code == 2
  })
}

test "a reader that goes away ends the tool with 141" with scenarios {
  with_tool(() => {
    process = start_command("solve tiny.dice")
    process.close_output()
    expect process.wait_for_exit(1m) == 141
  })
}

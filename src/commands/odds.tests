import server/scenarios { CommandResult, run_command, write_file }
import ../main { printed, prize, refused, sum_boxes, tiny, with_tool }

// Returns the lines of the third table, below its heading.
fn chance_rows(command: Str) -> List<Text> {
  answer = run_command(command)
  expect answer.exit_code == 0
  answer.stdout.lines()[15..].map(line => copy line)
}

test "odds gives the figures, the grades and the chances that were asked for" with scenarios {
  with_tool(() => {
    expect run_command("odds harbor.dice --reach 150,100") == printed([
      "Average  93.95",
      "Spread   19.20",
      "Lowest       0",
      "Highest    181",
      "",
      "Games  Reach",
      "  99%     56",
      "  90%     76",
      "  75%     83",
      "  50%     93",
      "  25%    100",
      "  10%    107",
      "   1%    161",
      "",
      "Total  Exactly  At least",
      "  100    3.07%    25.48%",
      "  150    0.20%     3.68%",
    ])
  })
}

test "odds lists each total once, and a grade is met by exactly its share" with scenarios {
  with_tool(() => {
    write_file(
      "game.dice",
      "dice 1\nfaces low=1000 high=3000\nrerolls 0\nbox first sum\nbox second sum\n"
        + "bonus 5000 if first second reach 6000\n",
    )
    expect run_command("odds game.dice --all --reach 0,4000,5000,11001 --reach 4000") == printed([
      "Average  5250.00",
      "Spread   3418.70",
      "Lowest      2000",
      "Highest    11000",
      "",
      "Games  Reach",
      "  99%   2000",
      "  90%   2000",
      "  75%   4000",
      "  50%   4000",
      "  25%  11000",
      "  10%  11000",
      "   1%  11000",
      "",
      "Total  Exactly  At least",
      "    0    0.00%   100.00%",
      " 2000   25.00%   100.00%",
      " 4000   50.00%    75.00%",
      " 5000    0.00%    25.00%",
      "11000   25.00%    25.00%",
      "11001    0.00%     0.00%",
    ])
  })
}

// A 2 is worth as much as a reroll, and the advice is to score it.
test "odds follows the advice through a tie" with scenarios {
  with_tool(() => {
    write_file("game.dice", "dice 1\nfaces 1 2 3\nrerolls 1\nbox chance sum\n")
    expect run_command("odds game.dice --all") == printed([
      "Average  2.33",
      "Spread   0.67",
      "Lowest      1",
      "Highest     3",
      "",
      "Games  Reach",
      "  99%      1",
      "  90%      1",
      "  75%      2",
      "  50%      2",
      "  25%      3",
      "  10%      3",
      "   1%      3",
      "",
      "Total  Exactly  At least",
      "    1   11.11%   100.00%",
      "    2   44.44%    88.89%",
      "    3   44.44%    44.44%",
    ])
  })
}

test "odds starts from the dice that are showing" with scenarios {
  with_tool(() => {
    position = "eel fish pearl gull --filled nets=9,pots=8,market=7,pairs=8,calm=10 --rerolls 1"
    expect run_command("odds harbor.dice {position} --reach 70,85") == printed([
      "Average  80.37",
      "Spread   14.56",
      "Lowest      42",
      "Highest    155",
      "",
      "Games  Reach",
      "  99%     42",
      "  90%     65",
      "  75%     67",
      "  50%     85",
      "  25%     85",
      "  10%     90",
      "   1%    145",
      "",
      "Total  Exactly  At least",
      "   70    0.00%    72.67%",
      "   85   45.86%    66.83%",
    ])
  })
}

test "a full sheet's total is certain" with scenarios {
  with_tool(() => {
    filled = "nets=9,pots=8,traps=10,market=7,pairs=8,feast=18,calm=0,necklace=0"
    expect run_command("odds harbor.dice --filled {filled} --reach 75,76") == printed([
      "Average  75.00",
      "Spread    0.00",
      "Lowest      75",
      "Highest     75",
      "",
      "Games  Reach",
      "  99%     75",
      "  90%     75",
      "  75%     75",
      "  50%     75",
      "  25%     75",
      "  10%     75",
      "   1%     75",
      "",
      "Total  Exactly  At least",
      "   75  100.00%   100.00%",
      "   76    0.00%     0.00%",
    ])
  })
}

test "odds never rounds a chance to impossible or certain" with scenarios {
  with_tool(() => {
    write_file("game.dice", "dice 62\nfaces 0 1\nrerolls 100\nbox heads sum\n")
    expect run_command("odds game.dice --reach 0,1,62,63") == printed([
      "Average  62.00",
      "Spread    0.00",
      "Lowest       0",
      "Highest     62",
      "",
      "Games  Reach",
      "  99%     62",
      "  90%     62",
      "  75%     62",
      "  50%     62",
      "  25%     62",
      "  10%     62",
      "   1%     62",
      "",
      "Total  Exactly  At least",
      "    0   <0.01%   100.00%",
      "    1   <0.01%   >99.99%",
      "   62  >99.99%   >99.99%",
      "   63    0.00%     0.00%",
    ])
  })
}

test "odds prints its third table only if it's asked for" with scenarios {
  with_tool(() => {
    expect run_command("odds tiny.dice").stdout.ends_with("\n   1%     18\n")
    expect run_command("odds tiny.dice").stdout.lines().size == 13
  })
}

test "odds counts a bonus once, whether it's been paid or is still to come" with scenarios {
  with_tool(() => {
    write_file("game.dice", "{tiny}box last 0\nbonus 100 if any six reach 12")
    expect chance_rows(
      each("odds game.dice -f six=12,any=2 --all", "odds game.dice 6 -f last=0,any=2 --all")
    ) == ["  114  100.00%   100.00%"]
    expect chance_rows("odds game.dice -f last=0,any=2 --all")
      == ["    2   69.44%   100.00%", "  114   30.56%    30.56%"]
  })
}

test "odds follows a few totals, however far apart they are" with scenarios {
  with_tool(() => {
    write_file(
      "game.dice",
      "dice 1\nfaces 1 1000000\nrerolls 0\n{sum_boxes(12)}box last 999999 if has 1",
    )
    expect chance_rows("odds game.dice --reach 12,13,1000011")
      == ["     12    0.00%   100.00%", "     13    0.00%   100.00%", "1000011    0.01%   100.00%"]
  })
}

test "odds refuses a position just as advise does" with scenarios {
  with_tool(() => {
    position = each("1 2", "7", "1 -r 2", "1 -f six=", "1 -f any=0", "1 -f any=1,six=0")
    answer = run_command("odds tiny.dice {position}")
    expect answer.exit_code == 1 and answer == run_command("advise tiny.dice {position}")
  })
}

test "odds wants every score" with scenarios {
  with_tool(() => {
    expect run_command("odds tiny.dice 1 -f six") == refused("expected BOX=SCORE, but found 'six'")
    name = each("market", "pots", "nets", "boat")
    expect run_command("odds harbor.dice --filled nets=9,{name}")
      == refused("expected BOX=SCORE, but found '{name}'")
  })
}

test "odds refuses --rerolls without dice" with scenarios {
  with_tool(() => {
    expect run_command("odds harbor.dice --rerolls 1")
      == refused("--rerolls needs the dice that are showing: expected 4 dice, but found 0")
    expect run_command("odds tiny.dice {each("-r 0", "-r 2", "-r 1 -f any=1,six=0")}")
      == refused("--rerolls needs the dice that are showing: expected 1 die, but found 0")
  })
}

// Each box has its own power of two, so every set of boxes that score has its own total.
test "odds alone refuses too many totals, and judges a later position by its own size"
    with scenarios {
  with_tool(() => {
    boxes = List.filled_by(17, at => "box b{at} {1 << at} if has a\n").join("")
    write_file("game.dice", "dice 1\nfaces a b\nrerolls 0\n{boxes}")
    expect run_command(each("odds game.dice", "odds game.dice a"))
      == refused("there are too many totals to follow from this sheet, which has room for 38,146")
    expect run_command("solve game.dice").exit_code == 0
    filled = List.filled_by(15, at => "b{at + 1}=0").join(",")
    expect chance_rows("odds game.dice -f {filled} --all")
      == ["    0   25.00%   100.00%", "65536   50.00%    75.00%", "65537   25.00%    25.00%"]
  })
}

test "--reach takes whole numbers of any size, and nothing else" with scenarios {
  with_tool(() => {
    huge = "9223372036854775808"
    expect chance_rows("odds tiny.dice --reach 1{huge},{huge},18,0 --reach {huge},18") == [
      "                   0    0.00%   100.00%",
      "                  18    6.94%     6.94%",
      " 9223372036854775808    0.00%     0.00%",
      "19223372036854775808    0.00%     0.00%",
    ]
    wrong = each("", "-1", "+1", "1.5", "1e3", "x", "1,", ",1", "1,,2", "1,-2", "1-5", "٣")
    expect run_command("odds missing --reach={wrong}").exit_code == 2
  })
}

test "--reach adds its totals to those of --all, from partway through a game" with scenarios {
  with_tool(() => {
    write_file("game.dice", prize)
    expect run_command("odds game.dice --filled any=3 --all --reach 9223372036854775808,0")
      == printed([
        "Average  63.23",
        "Spread   56.25",
        "Lowest       3",
        "Highest    120",
        "",
        "Games  Reach",
        "  99%      3",
        "  90%      3",
        "  75%      3",
        "  50%    115",
        "  25%    120",
        "  10%    120",
        "   1%    120",
        "",
        "              Total  Exactly  At least",
        "                  0    0.00%   100.00%",
        "                  3   28.94%   100.00%",
        "                  8   19.29%    71.06%",
        "                115   26.31%    51.77%",
        "                120   25.46%    25.46%",
        "9223372036854775808    0.00%     0.00%",
      ])
  })
}

test "--reach refuses a total that's written with separators" with scenarios {
  with_tool(() => {
    expect run_command("odds tiny.dice --reach {each("2,500,000", "1,050", "00", "7 --reach 018")}")
      == CommandResult {
        exit_code: 2,
        stderr: "coach: --reach: write totals without separators or leading zeros, "
          + "as in 2500000 (see --help)\n",
      }

    expect chance_rows("odds tiny.dice --reach 2,500,0")
      == ["    0    0.00%   100.00%", "    2    7.72%    92.28%", "  500    0.00%     0.00%"]
  })
}

type Digit = Int where 0 <= it <= 2

test "--reach answers about its entries just as they're written, or not at all" (
  first: (Digit, List<Digit>),
  others: List<(Digit, List<Digit>)>,
) with scenarios {
  entries = ([first] + others).map(((digit, rest)) => "{digit}" + rest.map(d => "{d}").join(""))
  command = "odds tiny.dice --reach {entries.join(",")}"
  with_tool(() => {
    if entries.any(entry => entry != "0" and entry.starts_with("0")) {
      expect run_command(command).exit_code == 2
    } else {
      expect Set.of(chance_rows(command).map(row => copy row.words().list()[0])) == Set.of(entries)
    }
  })
}

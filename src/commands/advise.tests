// Advice for a sheet whose scores are all given. advise_names_alone.tests has the rest.
import server/scenarios { run_command, write_file }
import ../main { printed, refused, sum_boxes, tiny, with_tool }

test "advise lists the best choices, with the total that each leads to" with scenarios {
  with_tool(() => {
    expect run_command("advise tiny.dice 5") == printed([
      "Advice: score any (5)",
      "",
      "Choice         Expected total  Cost",
      "score any (5)            8.67  0.00",
      "keep nothing             8.26  0.40",
      "score six (0)            4.25  4.42",
    ])
    expect run_command("advise tiny.dice 3 --filled six=12 --top 1") == printed([
      "Advice: keep nothing",
      "",
      "Choice        Expected total  Cost",
      "keep nothing           15.50  0.00",
    ])
    expect run_command("advise tiny.dice 3 --filled six=0 --rerolls 0") == printed([
      "Advice: score any (3)",
      "",
      "Choice         Expected total  Cost",
      "score any (3)            3.00  0.00",
    ])
  })
}

test "advise counts a bonus once, whether it's been paid or is still to come" with scenarios {
  with_tool(() => {
    write_file("game.dice", "{tiny}box last 0\nbonus 100 if any six reach 12")
    expect run_command("advise game.dice 1 -f six=12 -f any=2").stdout.contains(" 114.00 ")
    expect run_command("advise game.dice 6 -f last=0,any=2").stdout.contains(" 114.00 ")
  })
}

test "advise counts large scores toward the total and the bonus" with scenarios {
  with_tool(() => {
    write_file("game.dice", "{tiny}box big 900000\nbonus 5000 if six big reach 900012")
    expect run_command("advise game.dice 6 -f big=900000,any=2").stdout.contains(" 905014.00 ")
  })
}

test "a game with a small table is accepted, however far apart its scores are" with scenarios {
  with_tool(() => {
    write_file(
      "game.dice",
      "dice 1\nfaces 1 2 3 4 5 6\nrerolls 0\nbox jackpot 500000 if has 6\n"
        + "box prize 400000 if has 5\nbox chance sum\n"
        + "bonus 500 if jackpot prize chance reach 500003\n{sum_boxes(9)}",
    )
    expect run_command("advise game.dice 6 --top 2") == printed([
      "Advice: score jackpot (500000)",
      "",
      "Choice                  Expected total      Cost",
      "score jackpot (500000)       846698.54      0.00",
      "score chance (6)             778181.58  68516.96",
    ])
  })
}

test "advise lists equal choices in the order that it prefers them" with scenarios {
  with_tool(() => {
    write_file("game.dice", "dice 3\nfaces a b c\nrerolls 1\nbox one 7\nbox two 7\n")
    expect run_command("advise game.dice c a b --top 9") == printed([
      "Advice: score one (7)",
      "",
      "Choice         Expected total  Cost",
      "score one (7)           14.00  0.00",
      "score two (7)           14.00  0.00",
      "keep b c                14.00  0.00",
      "keep a c                14.00  0.00",
      "keep a b                14.00  0.00",
      "keep c                  14.00  0.00",
      "keep b                  14.00  0.00",
      "keep a                  14.00  0.00",
      "keep nothing            14.00  0.00",
    ])
  })
}

// The total is exactly 25.5234375 whichever of `a` and `b` is filled first.
test "equal choices tie, even if their value ends in half a millionth" with scenarios {
  with_tool(() => {
    write_file(
      "game.dice",
      "dice 1\nfaces 1 2 3 4 5 6 7 8 9 10 11 12\nrerolls 3\nbox a 5\nbox b 10\nbox c sum",
    )
    write_file("club.played", "4 keep nothing\n".repeat(3) + "4 score a")
    expect run_command("advise game.dice 4 --rerolls 0").stdout.lines()[0] == "Advice: score a (5)"
    expect run_command("review game.dice club.played").stdout.lines()[6]
      == "   1  4     score a (5)   0.00"
  })
}

test "advise refuses a position that the game can't have" with scenarios {
  with_tool(() => {
    expect run_command("advise tiny.dice") == refused("expected 1 die, but found 0")
    expect run_command("advise tiny.dice 1 2") == refused("expected 1 die, but found 2")
    expect run_command("advise tiny.dice 7") == refused("there's no face called '7'")
    expect run_command("advise tiny.dice 1 -r 2") == refused("a turn has only 1 reroll")
    expect run_command("advise tiny.dice 1 -f two=2") == refused("there's no box called 'two'")
    expect run_command("advise tiny.dice 1 -f any=0")
      == refused("no hand scores '0' in the box 'any'")
    expect run_command("advise tiny.dice 1 -f any=x")
      == refused("no hand scores 'x' in the box 'any'")
    expect run_command("advise tiny.dice 1 -f any=1,any=1")
      == refused("the box 'any' is already filled")
    expect run_command("advise tiny.dice 1 -f any=1,six=0")
      == refused("every box is already filled")
  })
}

// Advice for a sheet on which some boxes are named without their scores.
import server/scenarios { CommandResult, run_command, write_file }
import ../main { printed, prize, refused, tiny, with_tool }

// No hand scores 0 in `first` or `second`.
const no_zeros =
  "dice 1\nfaces 2 4 9\nrerolls 1\nbox first sum\nbox second sum\nbox high 12 if has 9"

fn needs_scores(boxes: Str) -> CommandResult {
  refused("the bonus depends on scores that weren't given, so write BOX=SCORE for {boxes}")
}

test "advise leaves boxes that are named alone out of the totals, and says so" with scenarios {
  with_tool(() => {
    expect run_command(
      "advise harbor.dice fish fish pearl eel --filled nets=9,calm,market -r 1 --top 3"
    )
      == printed([
        "Advice: keep eel",
        "",
        "Choice          Expected total  Cost",
        "keep eel                 67.03  0.00",
        "keep fish eel            66.10  0.92",
        "keep eel pearl           65.54  1.48",
        "",
        "Left out of the totals: market, calm",
      ])
    expect run_command(
      "advise harbor.dice fish crab eel eel -f necklace,pairs=14 -f feast -f pots=8 -r 0"
    )
      == printed([
        "Advice: score traps (10)",
        "",
        "Choice            Expected total   Cost",
        "score traps (10)           68.15   0.00",
        "score market (9)           67.76   0.39",
        "score calm (0)             58.86   9.29",
        "score nets (3)             49.58  18.57",
        "",
        "Left out of the totals: feast, necklace",
      ])
  })
}

test "a box can be named alone though no hand scores 0 in it" with scenarios {
  with_tool(() => {
    write_file("game.dice", no_zeros)
    expect run_command("advise game.dice 4 --filled first") == printed([
      "Advice: keep nothing",
      "",
      "Choice            Expected total  Cost",
      "keep nothing               12.56  0.00",
      "score second (4)           10.67  1.89",
      "score high (0)              6.33  6.22",
      "",
      "Left out of the totals: first",
    ])
  })
}

test "a mistake beside a name alone gets the message that it gets with scores" with scenarios {
  with_tool(() => {
    write_file("game.dice", no_zeros + each("", "\nbonus 5 if first second reach 11"))
    advise = "advise harbor.dice fish fish pearl eel --filled"
    twice = each("market,market=7", "market=7,market", "market,market", "market -f market")
    expect run_command("{advise} {twice}") == refused("the box 'market' is already filled")
    expect run_command("{advise} nets,nets") == refused("the box 'nets' is already filled")
    expect run_command("{advise} calm,boat") == refused("there's no box called 'boat'")
    expect run_command("{advise} nets,market=") == refused("no hand scores '' in the box 'market'")
    expect run_command("advise game.dice 9 -f first,second=4,high")
      == refused("every box is already filled")
  })
}

test "advise asks for the scores that the bonus depends on" with scenarios {
  with_tool(() => {
    advise = "advise harbor.dice fish fish pearl eel --filled"
    expect run_command("{advise} nets") == needs_scores("nets")
    expect run_command("{advise} traps,calm,nets") == needs_scores("nets, traps")
    expect run_command("{advise} nets=9,traps") == needs_scores("traps")
  })
}

test "advise reports any other mistake before it asks for scores" with scenarios {
  with_tool(() => {
    (dice, message) = each(
      ("fish fish pearl", "expected 4 dice, but found 3"),
      ("fish fish pearl cod", "there's no face called 'cod'"),
      ("fish fish pearl eel --rerolls 3", "a turn has only 2 rerolls"),
    )
    expect run_command("advise harbor.dice {dice} --filled nets") == refused(message)
  })
}

test "advise leaves the bonus out if its boxes are all filled, and it may have been paid"
    with scenarios {
  with_tool(() => {
    expect run_command(
      "advise harbor.dice fish fish pearl eel -f nets=9,traps,pots=8,market=7 -r 1 --top 3"
    )
      == printed([
        "Advice: keep fish eel",
        "",
        "Choice         Expected total  Cost",
        "keep fish eel           54.44  0.00",
        "keep eel                54.08  0.36",
        "keep fish               53.84  0.60",
        "",
        "Left out of the totals: traps, and the bonus",
      ])
    advise = "advise harbor.dice fish fish pearl eel --filled"
    expect run_command("{advise} traps,calm,pots=8,nets").stdout
      .ends_with(": nets, traps, calm, and the bonus\n")
    expect run_command("{advise} nets,pots,traps").stdout
      .ends_with(": nets, pots, traps, and the bonus\n")
    expect run_command("{advise} nets,pots=8,traps=10").stdout.ends_with(": nets, and the bonus\n")
  })
}

// With only `last` open, the total is what's on the card. `any` holds from 1 to 6.
test "a bonus that's sure is counted, and only one that's in doubt is left out" with scenarios {
  with_tool(() => {
    (target, total, left_out) = each(
      (12, "112.00", "any"),
      (13, "112.00", "any"),
      (14, "12.00", "any, and the bonus"),
      (18, "12.00", "any, and the bonus"),
      (19, "12.00", "any"),
    )
    write_file("game.dice", "{tiny}box last 0\nbonus 100 if any six reach {target}")
    expect run_command("advise game.dice 1 -n 1 -f {each("any,six=12", "six=12,any")}") == printed([
      "Advice: score last (0)",
      "",
      "Choice          Expected total  Cost",
      "score last (0)  {total.pad_start(14)}  0.00",
      "",
      "Left out of the totals: {left_out}",
    ])
  })
}

test "a bonus box can be named alone if the open boxes alone decide the bonus" with scenarios {
  with_tool(() => {
    write_file("game.dice", "{tiny}bonus 100 if any six reach {each(7, 13)}")
    expect run_command("advise game.dice 1 -f any") == printed([
      "Advice: keep nothing",
      "",
      "Choice         Expected total   Cost",
      "keep nothing            18.67   0.00",
      "score six (0)            0.00  18.67",
      "",
      "Left out of the totals: any",
    ])
    write_file("game.dice", "{tiny}bonus 100 if any six reach {each(6, 14)}")
    expect run_command("advise game.dice 1 -f any") == needs_scores("any")
  })
}

test "the totals count a bonus that no unsaid score can change, paid or not" with scenarios {
  with_tool(() => {
    write_file("game.dice", prize)
    expect run_command("advise game.dice 4 --filled any,six=12") == printed([
      "Advice: keep nothing",
      "",
      "Choice         Expected total  Cost",
      "keep nothing           113.67  0.00",
      "score low (0)          112.00  1.67",
      "",
      "Left out of the totals: any",
    ])
    expect run_command("advise game.dice 2 --filled any") == printed([
      "Advice: keep nothing",
      "",
      "Choice         Expected total   Cost",
      "keep nothing            49.31   0.00",
      "score low (5)           39.22  10.09",
      "score six (0)            2.78  46.54",
      "",
      "Left out of the totals: any",
    ])
  })
}

test "a bonus that's worth nothing, or a box with one score, leaves nothing to ask" with scenarios {
  with_tool(() => {
    write_file("game.dice", "{tiny}bonus 0 if any six reach 14")
    expect run_command("advise game.dice 6 -f any").stdout.contains(" 12.00 ")
    write_file("game.dice", "{tiny}box last 0\nbonus 0 if any six reach 14")
    expect run_command("advise game.dice 6 -f any,six=12").stdout.ends_with(": any\n")
    write_file("game.dice", "{tiny}box flat 4\nbonus 100 if flat six reach 16")
    expect run_command("advise game.dice 6 -f flat,any").stdout.contains(" 112.00 ")
  })
}

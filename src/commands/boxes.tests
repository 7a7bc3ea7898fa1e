import server/scenarios { run_command, write_file }
import ../main { printed, sum_boxes, with_tool }

// `six` is left for last in 26 games of 36, and then missed in 25 of 36.
test "boxes says how often each box is sacrificed" with scenarios {
  with_tool(() => {
    expect run_command("boxes tiny.dice") == printed([
      "Box  Average  Sacrificed",
      "any     3.68       0.00%",
      "six     5.98      50.15%",
      "",
      "No box is sacrificed in 90% of games or more.",
    ])
    expect run_command("boxes tiny.dice --threshold 50").stdout
      .ends_with("Sacrificed in 50% of games or more: six\n")
    expect run_command("boxes tiny.dice --threshold 101").exit_code == 2
  })
}

test "boxes gives the bonus's chance, and names boxes that can never score" with scenarios {
  with_tool(() => {
    write_file(
      "game.dice",
      "dice 1\nfaces 1 2 3\nrerolls 0\nbox a 1 if run 2\nbox b 0\nbox c sum\n"
        + "bonus 5 if c reach 3",
    )
    expect run_command("boxes game.dice -t 100") == printed([
      "Box  Average  Sacrificed",
      "a       0.00     100.00%",
      "b       0.00     100.00%",
      "c       2.56       0.00%",
      "",
      "The bonus of 5 is earned in 70.37% of games.",
      "Sacrificed in 100% of games or more: a, b",
    ])
  })
}

test "boxes scores a game with repeated faces, and with boxes of many kinds" with scenarios {
  with_tool(() => {
    write_file(
      "game.dice",
      "dice 3\nfaces 1 2 1 3 star=5\nrerolls 1\nbox low 2 per 1 2\nbox steps 15 if run 3\n"
        + "box pair sum of alike 2\nbox light sum of 3 star if sum <= 7 and has 1\n"
        + "box stars 40 if only star\nbonus 10 if low pair reach 12\n",
    )
    expect run_command("boxes game.dice") == printed([
      "Box    Average  Sacrificed",
      "low       5.34       0.03%",
      "steps    11.81      21.28%",
      "pair      7.93       6.65%",
      "light     3.14      32.81%",
      "stars     5.95      85.12%",
      "",
      "The bonus of 10 is earned in 83.82% of games.",
      "No box is sacrificed in 90% of games or more.",
    ])
  })
}

// No die shows a star in (9/11)^6 of games, which is 29.998%.
test "a threshold isn't met by a chance that only rounds to it" with scenarios {
  with_tool(() => {
    faces = "blank ".repeat(9) + "star star"
    write_file("game.dice", "dice 6\nfaces {faces}\nrerolls 0\nbox lucky 10 if has star\n")
    expect run_command("boxes game.dice --threshold 30") == printed([
      "Box    Average  Sacrificed",
      "lucky     7.00      30.00%",
      "",
      "No box is sacrificed in 30% of games or more.",
    ])
  })
}

test "boxes tells a dead box from a long shot" with scenarios {
  with_tool(() => {
    write_file(
      "game.dice",
      "dice 12\nfaces 1 2 3 4 5 6\nrerolls 0\nbox all 900 if only 6\nbox never 5 if sum >= 73\n"
        + "box chance sum\nbonus 10 if all reach 900\n",
    )
    expect run_command("boxes game.dice --threshold 100") == printed([
      "Box     Average  Sacrificed",
      "all        0.00     >99.99%",
      "never      0.00     100.00%",
      "chance    45.74       0.00%",
      "",
      "The bonus of 10 is earned in <0.01% of games.",
      "Sacrificed in 100% of games or more: never",
    ])
    expect run_command("boxes game.dice --threshold 99").stdout.ends_with(": all, never\n")
  })
}

// The bonus is missed in one game of 2^1984, when no die ever shows a 1.
test "boxes calls nothing impossible or certain that's only too close for a float" with scenarios {
  with_tool(() => {
    write_file("game.dice", "dice 62\nfaces 0 1\nrerolls 100\nbox heads sum\n")
    expect run_command("boxes game.dice") == printed([
      "Box    Average  Sacrificed",
      "heads    62.00      <0.01%",
      "",
      "No box is sacrificed in 90% of games or more.",
    ])
    write_file(
      "game.dice",
      "dice 62\nfaces 0 1\nrerolls 7\n{sum_boxes(4)}bonus 5 if b1 b2 b3 b4 reach 1",
    )
    expect run_command("boxes game.dice").stdout
      .contains("The bonus of 5 is earned in >99.99% of games.")
  })
}

import server/scenarios { run_command, write_file }
import ../main { printed, refused, with_tool }

test "solve prints the game's size and value" with scenarios {
  with_tool(() => {
    expect run_command("solve tiny.dice") == printed([
      "Possible rolls          6",
      "Different hands         6",
      "States in the table     4",
      "Expected score       9.66",
    ])
  })
}

test "solve counts only the states that have a slot" with scenarios {
  with_tool(() => {
    expect run_command("solve harbor.dice") == printed([
      "Possible rolls       1,296",
      "Different hands         70",
      "States in the table  1,024",
      "Expected score       93.95",
    ])
  })
}

test "a game that can't be read is refused" with scenarios {
  with_tool(() => {
    expect run_command("solve game.dice") == refused("game.dice: no such file or folder")
    write_file("game.dice", "dice 1\nfaces a=b")
    expect run_command("solve game.dice")
      == refused("game.dice:2: expected a number from 0 to 1000000, but found 'b'")
    write_file("game.dice", "dice 1")
    expect run_command("solve game.dice") == refused("game.dice: the game has no 'faces' line")
  })
}

test "a face that isn't a whole number is refused, on a line that counts comments" with scenarios {
  with_tool(() => {
    write_file(
      "game.dice",
      "dice 2\n# A face has to be a whole number.\nfaces 1 1.5 2\nrerolls 0\nbox a sum\n",
    )
    expect run_command("solve game.dice") == refused(
      "game.dice:3: write the face '1.5' as a whole number in plain digits, or give it =POINTS"
    )
  })
}

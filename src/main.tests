// These tests run the real main on a simulated machine.
import server/scenarios { CommandResult, run_command, start_command, write_file }

// A game whose values can be worked out by hand. The last turn is worth 4.25 in `any`, and
// 12 * 11/36 in `six`.
const tiny = "dice 1\nfaces 1 2 3 4 5 6\nrerolls 1\nbox any sum\nbox six 12 if has 6\n"

fn with_tool(scene: fn()) {
  scenarios.run(main, autostart: false, files: [("tiny", tiny)], scene)
}

fn printed(lines: [Str]) -> CommandResult { CommandResult { stdout: lines.join("\n") + "\n" } }

fn refused(message: Str) -> CommandResult {
  CommandResult { exit_code: 1, stderr: "coach: {message}\n" }
}

test "solve prints the game's size and value" with scenarios {
  with_tool(() => {
    expect run_command("solve tiny") == printed([
      "Possible rolls          6",
      "Different hands         6",
      "States in the table     4",
      "Expected score       9.66",
    ])
  })
}

test "a game that can't be read is refused" with scenarios {
  with_tool(() => {
    expect run_command("solve x") == refused("x: no such file or folder")
    write_file("x", "dice 1\nfaces a=b")
    expect run_command("solve x")
      == refused("x:2: expected a number from 0 to 1000000, but found 'b'")
    write_file("x", "dice 1")
    expect run_command("solve x") == refused("x: the game has no 'faces' line")
  })
}

test "help, and a wrong command line" with scenarios {
  with_tool(() => {
    expect run_command("--help").stdout.contains("usage")
    expect run_command(each("", "solve", "play tiny")).exit_code == 2
  })
}

test "a reader that goes away ends the tool with 141" with scenarios {
  with_tool(() => {
    process = start_command("solve tiny")
    process.close_output()
    expect process.wait_for_exit(1m) == 141
  })
}

// The command line: reads the files, runs one command and prints its answer.
import cli
import io
import system
import ./game_file
import ./input { Mistake }
import ./report
import ./setup { Setup }
import ./solver { solve }

// Solves a roll-and-score dice game, and prices a player's decisions.
type Command =
  | solve(game: cli.File)  // print what perfect play scores, on average

Command is cli.Cli

// The command can't be carried out, for the reason in this message.
type Refusal { message: Text }

fn main() -> u8 {
  command = cli.read<Command>("coach") catch error { return cli.report(error) }
  answer = run(command) catch refusal {
    return io.report(1, "coach: {system.unquoted_line(refusal.message)}")
  }

  io.with_stdout(add => add(answer)) catch error {
    return io.report(3, "coach: the output is incomplete: {error}")
  }

  0
}

fn run(command: Command) -> Text {
  match command {
    :solve(game) => report.summary(solve(load_game(game)))
  }
}

fn load_game(file: cli.File) -> Setup {
  text = read_text(file)
  Setup(game_file.parse(text)) catch mistake { fail mistake_in(file, mistake) }
}

fn read_text(file: cli.File) -> Text {
  io.read_text(file.path()) catch error { fail Refusal { message: error.unquoted() } }
}

fn mistake_in(file: cli.File, mistake: Mistake) -> Refusal {
  line = if mistake.line is some(number) { ":{number}" } else { "" }
  Refusal { message: "{file.text()}{line}: {mistake.message}" }
}

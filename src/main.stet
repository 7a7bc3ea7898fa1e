// The command line: reads the files, runs one command and prints its answer.
import cli
import io
import system
import ./advice { ranked_choices }
import ./forecast { Threshold, forecast }
import ./game_file
import ./input { Mistake }
import ./notation { parse_card, parse_partial_position, parse_showing }
import ./odds { Odds }
import ./outlook
import ./points { exactly, millionths }
import ./reach { Reach, asked }
import ./record
import ./report
import ./review { review_record }
import ./setup { Setup }
import ./solver { solve, solve_from }
import ./totals { check_totals }

// Solves a roll-and-score dice game, and prices a player's decisions.
type Command =
  | solve(game: cli.File)  // print what perfect play scores, on average
  | advise(game: cli.File, dice: List<Text>, Advise)  // say what to do with these dice
  | review(game: cli.File, record: cli.File)  // price each decision in some played games
  | boxes(game: cli.File, Boxes)  // show how often perfect play sacrifices each box
  | odds(game: cli.File, dice: List<Text>, OddsOptions)  // give the chance of every final total

data Advise {
  filled: List<Text>,  // the boxes that are filled, with or without scores, as in ones=3,chance
  rerolls: Size?,      // how many rerolls are left, if not all of them
  top: Top = 5,        // how many choices to list
}

data Boxes {
  threshold: Threshold = 90,  // name the boxes that score 0 in at least this many games in 100
}

data OddsOptions {
  filled: List<Text>,  // the boxes that are filled, as in ones=3,chance=21
  rerolls: Size?,      // how many rerolls are left with these dice, if not all of them
  reach: List<Reach>,  // totals to give the chances of, as in 150,100
  all: Bool,           // give the chances of every total that can happen
}

type Top = Int where it >= 1

Command is cli.Cli
Boxes is cli.Cli { threshold as "-t --threshold PERCENT" }

Advise is cli.Cli {
  filled as "-f --filled BOX[=SCORE]", rerolls as "-r --rerolls", top as "-n --top"
}

OddsOptions is cli.Cli {
  filled as "-f --filled BOX=SCORE", rerolls as "-r --rerolls", reach as "--reach TOTALS"
}

// The command can't be carried out, for the reason in this message.
type Refusal { message: Text }

fn main() -> u8 {
  command = cli.read<Command>("coach") catch error { return cli.report(error) }
  io.with_stdout(add => run(command, text => add(text))) catch error {
    return match error {
      Refusal(refusal) => io.report(1, "coach: {system.unquoted_line(refusal.message)}")
      io.Error(reason) => io.report(3, "coach: the output is incomplete: {reason}")
    }
  }

  0
}

// Nothing is printed before a refusal.
fn run(command: Command, print: fn(Str) fails io.Error) {
  match command {
    :solve(game) => print(report.solved(solve(load_game(game))))
    :advise(game, dice, options) => {
      setup = load_game(game)
      text = advise(setup, dice, options) catch mistake {
        fail Refusal { message: mistake.message }
      }

      print(text)
    }
    :review(game, record_file) => {
      setup = load_game(game)
      games = load_record(setup, record_file)
      solution = solve(setup)
      summary = review_record(
        solution,
        games,
        (number, played, review) => report.game_review(solution.setup.game, number, played, review),
        print,
      )
      if summary is some(figures) { print(report.record_summary(figures)) }
    }
    :boxes(game, options) => {
      setup = load_game(game)
      rules = copy setup.game
      print(report.boxes(rules, forecast(solve(setup)), options.threshold))
    }
    :odds(game, dice, options) => {
      setup = load_game(game)
      odds = find_odds(setup, dice, options) catch mistake {
        fail Refusal { message: mistake.message }
      }

      report.final_totals(
        odds,
        asked(options.reach, if options.all { odds.totals } else { [] }),
        print,
      )
    }
  }
}

fn advise(take setup: Setup, dice: [Text], options: Advise) -> Text {
  (resolved, position) =
    parse_partial_position(setup, options.filled, dice.map(die => die[..]), options.rerolls)
  solution = solve_from(setup, position.sheet)
  ranked = ranked_choices(solution, position)
  report.advice(solution.setup.game, resolved, position.hand, ranked.first_items(options.top))
}

fn find_odds(take setup: Setup, dice: [Text], options: OddsOptions) -> Odds {
  card = parse_card(setup, options.filled)
  showing = parse_showing(setup.game, card.sheet, dice.map(die => die[..]), options.rerolls)
  check_totals(setup, card.sheet)
  solution = solve_from(setup, card.sheet)
  if showing is some(position) {
    to_come = ranked_choices(solution, position)[0].value
    Odds(outlook.from_position(solution, card, position), exactly(card.total) + to_come)
  } else {
    to_come = millionths(solution.value(card.sheet))
    Odds(outlook.before_turn(solution, card), exactly(card.total) + to_come)
  }
}

fn load_record(setup: Setup, file: cli.File) -> List<record.Played> {
  text = read_text(file)
  record.parse(setup.game, text) catch mistake { fail mistake_in(file, mistake) }
}

fn load_game(file: cli.File) -> Setup {
  text = read_text(file)
  Setup(game_file.parse(text)) catch mistake { fail mistake_in(file, mistake) }
}

fn read_text(file: cli.File) -> Text {
  io.read_text(file.path()) catch error { fail Refusal { message: error.unquoted() } }
}

fn mistake_in(file: cli.File, mistake: Mistake) -> Refusal {
  line = if mistake.line is some(number) { ":{number}" } else { "" }
  Refusal { message: "{file.text()}{line}: {mistake.message}" }
}

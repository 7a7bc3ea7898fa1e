// Prices each decision in a played game.
import ./advice { Priced, table_value, tie_break }
import ./lanes { Lane, lanes }
import ./points { Millionths, exactly, millionths }
import ./position { Choice, is_legal }
import ./record { Decision, Played }
import ./sheet { Sheet }
import ./solver { Solution }
import ./turn { Turn }

pub data Verdict {
  best: Choice,

  // How much lower the played choice's table value was than the best one's.
  cost: Millionths,

  // The final total that perfect play would reach after the played choice, on average.
  outlook: Millionths,
}

pub data Review {
  // One for each decision.
  verdicts: List<Verdict>,

  // What perfect play scores from a blank sheet, on average.
  par: Millionths,
}

// Several of the game's turns are solved side by side, and each is taken back a reroll at a time.
pub fn review_game(solution: Solution, played: Played) -> Review {
  setup = solution.setup
  var turn = Turn(setup), verdicts = List<Verdict>()
  for turns in played.decisions
      .chunks_by(decision => decision.position.sheet.filled)
      .chunks(lanes) {
    turn.start(setup, solution.layout, solution.table, turns.map(one => one[0].position.sheet))
    var latest_first = List.filled(turns.size, List<Verdict>())
    for rerolls in 0..=setup.game.rerolls {
      if rerolls > 0 { turn.step_back(setup, rerolls) }
      for lane, decisions in turns {
        decision = decisions.get(setup.game.rerolls - rerolls) else continue
        latest_first[lane].push(judge(solution, turn, lane, decision))
      }
    }

    for edit one_turn in latest_first {
      one_turn.reverse()
      verdicts.append(one_turn.take())
    }
  }

  Review { verdicts, par: millionths(solution.value(Sheet.blank(setup.game))) }
}

pub fn Review.cost(self) -> Millionths { @verdicts.sum(verdict => verdict.cost) }

// For a finished game, this is its final total.
pub fn Review.outlook(self) -> Millionths { @verdicts.last()?.outlook else @par }

// The outlook only moves when the player decides or the dice fall, so luck is what's left over.
pub fn Review.luck(self) -> Millionths { @outlook() - @par + @cost() }

fn judge(solution: Solution, turn: Turn, lane: Lane, decision: Decision) -> Verdict {
  spec game = solution.setup.game
  spec best_value = table_value(solution, turn, lane, decision.position, result.best)
  spec played_value = table_value(solution, turn, lane, decision.position, decision.choice)

  // The better choice is legal, and no legal choice is higher.
  claim if is_legal(game, decision.position, decision.choice) {
    is_legal(game, decision.position, result.best)
  }

  claim every choice: Choice {
    if is_legal(game, decision.position, choice) {
      table_value(solution, turn, lane, decision.position, choice) <= best_value
    }
  }

  claim result.cost == best_value - played_value
  claim result.outlook == decision.total * 1_000_000 + played_value
  claim result.cost >= 0
  claim if decision.choice == result.best { result.cost == 0 }

  (setup, position) = (solution.setup, decision.position)
  played = table_value(solution, turn, lane, position, decision.choice)
  var best = Priced { choice: decision.choice, value: played }
  choices = position.choices(setup.game)
  spec listed = choices
  for at, choice in take choices {
    invariant every earlier in listed[..at] {
      table_value(solution, turn, lane, position, earlier) <= best.value
    }

    value = table_value(solution, turn, lane, position, choice)
    if value < best.value { continue }
    if value > best.value or tie_break(setup, choice) < tie_break(setup, best.choice) {
      best = Priced { choice, value }
    }
  }

  Verdict {
    cost: best.value - played,
    outlook: exactly(decision.total) + played,
    best: best.choice,
  }
}

// Prices each decision in some played games, and sums up what they cost.
import parallel
import ./advice {
  Priced, is_turn_at, table_value, tie_break, tie_rank, ties_go_by_preference, value_of,
}
import ./lanes { Lane, lanes }
import ./points { Millionths, average_cost, exactly, millionths }
import ./position { Choice, is_legal, is_preferred }
import ./record { Decision, Played, is_playable, sheets_are_of_the_game }
import ./sheet { Sheet }
import ./solver { Solution }
import ./turn { Turn }

const games_at_once = 128

pub type Verdict {
  pub readonly best: Choice,

  // How much lower the played choice's table value was than the best one's.
  pub readonly cost: Millionths,

  // The final total that perfect play would reach after the played choice, on average.
  pub readonly expected_total: Millionths,
}
  claim @cost >= 0

pub data Review {
  // One for each decision.
  verdicts: List<Verdict>,

  // What perfect play scores from a blank sheet, on average.
  par: Millionths,
}

// How many games of a record have every box filled, and how many don't.
pub data Summary {
  finished: Size,
  unfinished: Size,

  // What decisions cost in the finished games, if there are any.
  average_cost: Millionths?,
}

// Reviews the games on all cores, and returns their summary unless there's only one.
//
// `word` is given each game's number, from 1, with its review. The texts go to `add` in order, a
// batch at a time, since a long record's are too large to hold.
pub fn review_record<E>(
  solution: Solution,
  games: [Played],
  word: pure fn(Int, Played, Review) -> Text,
  add: fn(Str) fails E,
) -> Summary? {
  proved require every played in games { is_playable(solution.setup.game, played.decisions) }
  proved require solution.layout.first.filled == 0

  var finished_costs = List<Millionths>()
  for first in 0..games.size by games_at_once {
    batch = games[first..].first_items(games_at_once)
    reviewed = parallel.filled_by(batch.size, at => {
      review = review_game(solution, batch[at])
      (word(first + at + 1, batch[at], review), review.cost())
    })

    for at, (text, cost) in reviewed {
      add(text)

      // An unfinished game has had fewer decisions to get wrong, and would pull the average down.
      if batch[at].is_finished(solution.setup.game) { finished_costs.push(cost) }
    }
  }

  if games.size <= 1 { return none }
  Summary {
    finished: finished_costs.size,
    unfinished: games.size - finished_costs.size,
    average_cost: if finished_costs.is_empty() { none } else { average_cost(finished_costs) },
  }
}

spec fn was_judged(decision: Decision, verdict: Verdict) -> Bool {
  any judge(_, _, _, asked) returned given { asked == decision and given == verdict }
}

// Several of the game's turns are solved side by side, and each is taken back a reroll at a time.
pub fn review_game(solution: Solution, played: Played) -> Review {
  proved require is_playable(solution.setup.game, played.decisions)
  proved require solution.layout.first.filled == 0
  claim result.verdicts.size == played.decisions.size
  claim every at, verdict in result.verdicts { was_judged(played.decisions[at], verdict) }

  (setup, decisions) = (solution.setup, played.decisions)
  var turn = Turn(setup), verdicts: List<Verdict?> = List.filled(decisions.size, none)
  var sheets = decisions.map(decision => decision.position.sheet)
  sheets.dedup()
  for group in sheets.chunks(lanes) {
    invariant were_judged(decisions, verdicts)

    turn.start(setup, solution.layout, solution.table, group)
    for rerolls in 0..setup.game.rerolls + 1 {
      invariant were_judged(decisions, verdicts)
      invariant turn.rerolls == max(rerolls - 1, 0)

      if rerolls > 0 { turn.step_back(setup, rerolls) }
      for at, decision in decisions {
        invariant were_judged(decisions, verdicts)

        if decision.position.rerolls != rerolls { continue }
        lane = group.find(decision.position.sheet) else continue
        proof sheets_are_of_the_game(setup.game, decisions, at)
        prove is_turn_at(solution, turn, lane, decision.position)
        verdicts[at] = judge(solution, turn, lane, decision)
      }
    }
  }

  Review { verdicts: all_given(verdicts), par: millionths(solution.value(Sheet.blank(setup.game))) }
}

fn all_given(verdicts: [Verdict?]) -> List<Verdict> {
  claim result.size == verdicts.size and every at, verdict in result { verdicts[at] == verdict }

  verdicts.map(verdict => verdict else panic("a decision wasn't judged"))
}

spec fn were_judged(decisions: [Decision], verdicts: [Verdict?]) -> Bool {
  verdicts.size == decisions.size and every at, found in verdicts {
    if found is some(verdict) { was_judged(decisions[at], verdict) }
  }
}

pub fn Review.cost(self) -> Millionths { @verdicts.sum(verdict => verdict.cost) }

// For a finished game, this is its final total.
pub fn Review.expected_total(self) -> Millionths { @verdicts.last()?.expected_total else @par }

// The expected total only moves when the player decides or the dice fall, so luck is what's left
// over.
pub fn Review.luck(self) -> Millionths { @expected_total() - @par + @cost() }

fn judge(solution: Solution, turn: Turn, lane: Lane, decision: Decision) -> Verdict {
  spec game = solution.setup.game
  spec best_value = value_of(solution, turn, lane, decision.position, result.best)
  spec played_value = value_of(solution, turn, lane, decision.position, decision.choice)
  proved require is_turn_at(solution, turn, lane, decision.position)
  proved require is_legal(game, decision.position, decision.choice)

  // The better choice is legal, and no legal choice is higher.
  claim is_legal(game, decision.position, result.best)

  claim every choice: Choice {
    if is_legal(game, decision.position, choice) {
      value_of(solution, turn, lane, decision.position, choice) <= best_value
    }
  }

  // Of those that are as high, it's the one that the advice would be.
  claim every choice: Choice {
    if is_legal(game, decision.position, choice) and is_preferred(choice, result.best) {
      value_of(solution, turn, lane, decision.position, choice) < best_value
    }
  }

  claim result.cost == best_value - played_value
  claim result.expected_total == decision.total * 1_000_000 + played_value
  claim if decision.choice == result.best { result.cost == 0 }

  (setup, position) = (solution.setup, decision.position)
  played = table_value(solution, turn, lane, position, decision.choice)
  var best = Priced { choice: decision.choice, value: played }
  choices = position.choices(setup.game)
  spec listed = choices
  for at, choice in take choices {
    invariant every earlier in listed[..at] {
      value_of(solution, turn, lane, position, earlier) <= best.value
    }

    invariant every earlier in listed[..at] {
      value_of(solution, turn, lane, position, earlier) < best.value
        or tie_rank(best.choice) <= tie_rank(earlier)
    }

    value = table_value(solution, turn, lane, position, choice)
    if value < best.value { continue }
    if value > best.value or tie_break(setup, choice) < tie_break(setup, best.choice) {
      best = Priced { choice, value }
    }
  }

  prove every choice in listed {
    is_preferred(choice, best.choice) == (tie_rank(choice) < tie_rank(best.choice))
  } by {
    ties_go_by_preference(game, position, choice, best.choice)
  }

  Verdict {
    cost: best.value - played,
    expected_total: exactly(decision.total) + played,
    best: best.choice,
  }
}

// Prices each decision in a played game.
import ./advice { ranked_choices }
import ./points { Millionths, exactly, millionths }
import ./position { Choice }
import ./record { Decision, Played }
import ./sheet { Sheet }
import ./solver { Solution }

pub data Verdict {
  decision: Decision,
  best: Choice,

  // How much lower the played choice's table value was than the best one's.
  cost: Millionths,

  // The final total that perfect play would reach after the played choice, on average.
  outlook: Millionths,
}

pub data Review {
  verdicts: List<Verdict>,

  // What perfect play scores from a blank sheet, on average.
  par: Millionths,
}

pub fn review_game(solution: Solution, played: Played) -> Review {
  Review {
    verdicts: played.decisions.map(decision => judge(solution, decision)),
    par: millionths(solution.value(Sheet.blank(solution.setup.game))),
  }
}

pub fn Review.cost(self) -> Millionths { @verdicts.sum(verdict => verdict.cost) }

// For a finished game, this is its final total.
pub fn Review.outlook(self) -> Millionths { @verdicts.last()?.outlook else @par }

// The outlook only moves when the player decides or the dice fall, so luck is what's left over.
pub fn Review.luck(self) -> Millionths { @outlook() - @par + @cost() }

fn judge(solution: Solution, decision: Decision) -> Verdict {
  claim result.cost >= 0
  claim if decision.choice == result.best { result.cost == 0 }

  ranked = ranked_choices(solution, decision.position)
  played = ranked.first_where(priced => priced.choice == decision.choice)
    else panic("a record has only legal choices")
  Verdict {
    decision,
    best: ranked[0].choice,
    cost: ranked[0].value - played.value,
    outlook: exactly(decision.total) + played.value,
  }
}

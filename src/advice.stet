// Puts a table value on each choice in a position, and ranks them.
import ./endings { can_price, ending_value }
import ./game { Game }
import ./lanes { Lane }
import ./numbering { later_handfuls_have_higher_numbers, number_of }
import ./points { Millionths, millionths }
import ./position { Choice, Position, is_hand, is_legal, is_preferred }
import ./reroll { Reroll }
import ./setup { Setup }
import ./solver { Solution }
import ./turn { Turn }

// `value` is the points that this choice and perfect play after it will add, on average.
pub data Priced { choice: Choice, value: Millionths }

// Scoring is worth the hand's points in the box, any bonus, and the next sheet's entry in the
// table. A keep is worth the average of the hands that it can be rolled into.
pub spec fn value_of(
  solution: Solution,
  turn: Turn,
  lane: Lane,
  position: Position,
  choice: Choice,
) -> Millionths {
  (setup, game) = (solution.setup, solution.setup.game)
  millionths(match choice {
    :score(box) => {
      points = game.score(box, position.hand)
      ending_value(game, solution.layout, solution.table, position.sheet, box, points)
    }
    :keep(kept) => Reroll { setup, hands: turn.hands }.average(lane, kept)
  })
}

// Says whether the turn has the position's sheet in this lane, and has been taken back to its
// rerolls.
pub spec fn is_turn_at(solution: Solution, turn: Turn, lane: Lane, position: Position) -> Bool {
  solution.covers(position.sheet)
    and is_hand(solution.setup.game, position.hand)
    and turn.endings.are_for(solution.setup, solution.layout, solution.table, lane, position.sheet)
    and turn.rerolls == position.rerolls
    and (position.rerolls == 0
      or Reroll { setup: solution.setup, hands: turn.hands }.is_averaged(turn.values))
}

// Returns every legal choice, from the best to the worst. The first is the coach's advice.
pub fn ranked_choices(solution: Solution, position: Position) -> List<Priced> {
  spec game = solution.setup.game
  proved require solution.covers(position.sheet) and is_hand(game, position.hand)

  // No choice uses a filled box, keeps a die that wasn't rolled or needs a reroll that's gone.
  claim every priced in result { is_legal(game, position, priced.choice) }

  // Every legal choice is listed, at its table value, and none is higher than the first.
  claim every choice: Choice {
    if is_legal(game, position, choice) {
      any priced in result { priced.choice == choice }
    }
  }

  claim every priced in result {
    priced.value == value_of(solution, turn_at(solution, position), 0, position, priced.choice)
  }

  claim every priced in result { priced.value <= result[0].value }
  claim every priced in result {
    priced.value < result[0].value or not is_preferred(priced.choice, result[0].choice)
  }

  setup = solution.setup
  turn = turn_at(solution, position)
  var ranked = position.choices(setup.game)
    .map(choice => Priced { choice, value: table_value(solution, turn, 0, position, choice) })
  ranked.sort_by(priced => tie_break(setup, priced.choice))
  ranked.sort_by(priced => -priced.value)
  prove every priced in ranked {
    priced.value < ranked[0].value or not is_preferred(priced.choice, ranked[0].choice)
  } by {
    ties_go_by_preference(game, position, priced.choice, ranked[0].choice)
  }

  ranked
}

pub spec fn tie_rank(choice: Choice) -> (Int, Int) {
  match choice {
    :score(box) => (0, box)
    :keep(kept) => (1, -number_of(kept))
  }
}

pub proof fn ties_go_by_preference(game: Game, position: Position, a: Choice, b: Choice) {
  require is_legal(game, position, a), is_legal(game, position, b)
  claim is_preferred(a, b) == (tie_rank(a) < tie_rank(b))

  if a is :keep(kept) and b is :keep(other) { later_handfuls_have_higher_numbers(kept, other) }
}

// Between choices of equal value, the lower of these is preferred.
pub fn tie_break(setup: Setup, choice: Choice) -> (Int, Int) {
  claim result == tie_rank(choice)

  match choice {
    :score(box) => (0, box)
    :keep(kept) => (1, -setup.numbering.number(kept))
  }
}

pub fn table_value(
  solution: Solution,
  turn: Turn,
  lane: Lane,
  position: Position,
  choice: Choice,
) -> Millionths {
  claim if is_turn_at(solution, turn, lane, position)
      and is_legal(solution.setup.game, position, choice) {
    result == value_of(solution, turn, lane, position, choice)
  }

  setup = solution.setup
  numbering = setup.numbering
  match choice {
    :score(box) => {
      hand = numbering.number(position.hand) - numbering.first_hand()
      outcome = setup.outcomes.of_hand[hand * setup.game.boxes.size + box]
      prove if is_turn_at(solution, turn, lane, position)
          and is_legal(setup.game, position, choice) {
        identical(
          turn.endings.values[outcome][lane],
          ending_value(
            setup.game,
            solution.layout,
            solution.table,
            position.sheet,
            box,
            setup.game.score(box, position.hand),
          ),
        )
      } by {
        prove numbering.hands()[hand] == position.hand
        prove setup.outcomes.is_outcome(outcome, box, setup.game.score(box, position.hand))
        prove can_price(setup, solution.layout, position.sheet, box)
      }

      millionths(turn.endings.values[outcome][lane])
    }
    :keep(kept) => millionths(turn.values[setup.blocks.places[numbering.number(kept)]][lane])
  }
}

fn turn_at(solution: Solution, position: Position) -> Turn {
  claim if solution.covers(position.sheet) and is_hand(solution.setup.game, position.hand) {
    is_turn_at(solution, result, 0, position)
  }

  var turn = Turn(solution.setup)
  turn.start(solution.setup, solution.layout, solution.table, [position.sheet])
  for rerolls in 1..=position.rerolls { turn.step_back(solution.setup, rerolls) }
  turn
}

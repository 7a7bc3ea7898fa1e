// Puts a table value on each choice in a position, and ranks them.
import ./lanes { Lane }
import ./points { Millionths, millionths }
import ./position { Choice, Position, is_legal }
import ./setup { Setup }
import ./solver { Solution }
import ./turn { Turn }

// `value` is the points that this choice and perfect play after it will add, on average.
pub data Priced { choice: Choice, value: Millionths }

// Returns every legal choice, from the best to the worst. The first is the coach's advice.
pub fn ranked_choices(solution: Solution, position: Position) -> List<Priced> {
  spec game = solution.setup.game

  // No choice uses a filled box, keeps a die that wasn't rolled or needs a reroll that's gone.
  claim every priced in result { is_legal(game, position, priced.choice) }

  // Every legal choice is listed, at its table value, and none is higher than the first.
  claim every choice: Choice {
    if is_legal(game, position, choice) {
      any priced in result { priced.choice == choice }
    }
  }

  claim every priced in result {
    priced.value
      == table_value(solution.setup, turn_at(solution, position), 0, position, priced.choice)
  }

  claim every priced in result { priced.value <= result[0].value }

  setup = solution.setup
  turn = turn_at(solution, position)
  var ranked = position.choices(setup.game)
    .map(choice => Priced { choice, value: table_value(setup, turn, 0, position, choice) })
  ranked.sort_by(priced => tie_break(setup, priced.choice))
  ranked.sort_by(priced => -priced.value)
  ranked
}

// Between choices of equal value, this prefers scoring to rerolling, then the earlier box, and then
// the keep with the higher number, which is the one with more dice or later faces.
// picks.stet has to do the same.
pub fn tie_break(setup: Setup, choice: Choice) -> (Int, Int) {
  match choice {
    :score(box) => (0, box)
    :keep(kept) => (1, -setup.numbering.number(kept))
  }
}

// The turn has the position's sheet in this lane, and has been taken back to its rerolls.
pub fn table_value(
  setup: Setup,
  turn: Turn,
  lane: Lane,
  position: Position,
  choice: Choice,
) -> Millionths {
  numbering = setup.numbering
  match choice {
    :score(box) => {
      hand = numbering.number(position.hand) - numbering.first_hand()
      millionths(
        turn.endings.values[setup.outcomes.of_hand[hand * setup.game.boxes.size + box]][lane]
      )
    }
    :keep(kept) => millionths(turn.values[setup.blocks.places[numbering.number(kept)]][lane])
  }
}

fn turn_at(solution: Solution, position: Position) -> Turn {
  var turn = Turn(solution.setup)
  turn.start(solution.setup, solution.layout, solution.table, [position.sheet])
  for rerolls in 1..=position.rerolls { turn.step_back(solution.setup, rerolls) }
  turn
}

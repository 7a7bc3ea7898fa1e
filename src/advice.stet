// Puts a table value on each choice in a position, and ranks them.
import ./points { Millionths, millionths }
import ./position { Choice, Position, is_legal }
import ./solver { Solution }
import ./turn { Turn }

// `value` is the points that this choice and perfect play after it will add, on average.
pub data Priced { choice: Choice, value: Millionths }

// The table value of each choice in one position.
type Prices {
  // By box. A filled one has none.
  scores: List<Millionths?>,

  // By the number of the kept handful. It's empty if there's no reroll.
  keeps: List<Millionths>,
}

// Returns every legal choice, from the best to the worst. The first is the coach's advice.
pub fn ranked_choices(solution: Solution, position: Position) -> List<Priced> {
  spec game = solution.setup.game

  // No choice uses a filled box, keeps a die that wasn't rolled or needs a reroll that's gone.
  claim every priced in result { is_legal(game, position, priced.choice) }

  // Every legal choice is listed, at its table value, and none is higher than the first.
  claim every choice: Choice {
    if is_legal(game, position, choice) {
      any priced in result { priced.choice == choice }
    }
  }

  claim every priced in result {
    priced.value == Prices(solution, position).value(solution, priced.choice)
  }

  claim every priced in result { priced.value <= result[0].value }

  prices = Prices(solution, position)
  var ranked = position.choices(solution.setup.game)
    .map(choice => Priced { choice, value: prices.value(solution, choice) })
  ranked.sort_by(priced => tie_break(solution, priced.choice))
  ranked.sort_by(priced => -priced.value)
  ranked
}

// Between choices of equal value, this prefers scoring to rerolling, then the earlier box, and then
// the keep with the higher number, which is the one with more dice or later faces.
// flow.stet has to do the same.
fn tie_break(solution: Solution, choice: Choice) -> (Int, Int) {
  match choice {
    :score(box) => (0, box)
    :keep(kept) => (1, -solution.setup.numbering.number(kept))
  }
}

fn Prices.new(solution: Solution, position: Position) -> Prices {
  setup = solution.setup
  var turn = Turn(setup)
  turn.start(setup, solution.layout, solution.table, [position.sheet])

  boxes = setup.game.boxes.size
  hand = setup.numbering.number(position.hand) - setup.numbering.first_hand()
  scores = List.filled_by(boxes, box => {
    outcome = setup.outcomes.of_hand[hand * boxes + box]
    if position.sheet.is_open(box) {
      some(millionths(turn.endings.values[outcome][0]))
    } else {
      none
    }
  })

  if position.rerolls == 0 { return Prices { scores, keeps: [] } }

  turn.value_keeps(setup)
  for _ in 1..position.rerolls {
    turn.choose_keeps(setup)
    turn.value_keeps(setup)
  }

  keeps = setup.blocks.places[..setup.numbering.first_hand()].map(
    place => millionths(turn.values[place][0])
  )
  Prices { scores, keeps }
}

fn Prices.value(self, solution: Solution, choice: Choice) -> Millionths {
  match choice {
    :score(box) => @scores[box] else panic("a filled box has no value")
    :keep(kept) => @keeps[solution.setup.numbering.number(kept)]
  }
}

import ./advice { ranked_choices }
import ./plain { Plain, dice_of }
import ./position { Position }
import ./samples
import ./solver { Solution, solve }

// Asks for advice on every ordered roll, and returns the chance of ending in each box and score.
fn by_asking(solution: Solution, sheet: Sheet) -> Map<(Int, Int), F64> {
  game = solution.setup.game
  plain = Plain(game)
  var endings = Map<(Int, Int), F64>(), keeps = Map.of_pairs([(List<Int>(), 1.0)])
  for rerolls in reverse 0..=game.rerolls {
    var hands = Map<List<u8>, F64>()
    for kept, chance in keeps {
      rolls = plain.rolls(kept)
      for dice in rolls {
        hands.get_or_insert(plain.counts(dice), 0.0) += chance / F64(rolls.size)
      }
    }

    keeps = Map()
    for hand, chance in hands {
      match ranked_choices(solution, Position { sheet, hand, rerolls })[0].choice {
        :score(box) => endings.get_or_insert((box, game.score(box, hand)), 0.0) += chance
        :keep(kept) => keeps.get_or_insert(dice_of(kept), 0.0) += chance
      }
    }
  }

  endings
}

test "a turn ends as it would by following the advice" (small: samples.Small, draws: [u8; 3]) {
  solution = solve(Setup(small.game()))
  setup = solution.setup
  unfinished = setup.layout.sheets(setup.layout.layers[1], setup.layout.size())
  sheets = draws.map(draw => unfinished[Int(draw) % unfinished.size])
  var flow = Flow(setup)
  flow.follow(setup, solution.table, unfinished.last_items(lanes))  // This must leave no trace.
  flow.follow(setup, solution.table, sheets)
  for lane, sheet in sheets {
    expected = by_asking(solution, sheet)
    for box in 0..setup.game.boxes.size {
      for at, points in setup.outcomes.scores(box) {
        chance = flow.chance(setup, lane, setup.outcomes.starts[box] + at)
        expect (chance - (expected.get((box, points)) else 0.0)).abs() < 1e-12
      }
    }
  }
}

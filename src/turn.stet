// Solves one turn, backward from its last roll, for a sheet in each lane. A value is the number of
// points that are still to come, on average.
import ./endings { Endings, choose_boxes }
import ./lanes { Lanes, add_times, lanes, zeros }
import ./layout { Layout }
import ./reroll { Reroll }
import ./setup { Setup }
import ./sheet { Sheet }
import ./sweeps

pub type Turn {
  pub readonly endings: Endings,

  // A value at the place of each handful. Each step says what it leaves here.
  pub readonly values: List<Lanes>,

  // The keeps are valued for a player who has this many rerolls. It's -1 between turns.
  pub readonly rerolls: ProofOnly<Int> = proof_only(-1),

  // What each hand was worth when they were valued, with one reroll fewer.
  pub readonly hands: ProofOnly<List<Lanes>> = proof_only([]),
}

// A Turn is scratch space, which can be used for one group of sheets after another.
pub fn Turn.new(setup: Setup) -> Turn {
  Turn { endings: Endings(setup), values: List.filled(setup.numbering.handfuls.size, zeros) }
}

// Returns the value of each sheet, before its first roll.
pub fn Turn.solve(edit self, setup: Setup, layout: Layout, table: [F64], sheets: [Sheet]) -> Lanes {
  @start(setup, layout, table, sheets)
  for rerolls in 1..=setup.game.rerolls { @step_back(setup, rerolls) }
  @rerolls = proof_only(-1)
  var sum = if setup.game.rerolls > 0 {
    sweeps.total_of_best(setup.blocks, setup.weights, edit @values)
  } else {
    total_of_hands(setup, @values)
  }

  for k in 0..lanes { sum[k] /= F64(setup.possible_rolls) }
  sum
}

// Gives each hand the value of its best box. `table` has to cover the sheets with fewer open boxes.
pub fn Turn.start(edit self, setup: Setup, layout: Layout, table: [F64], sheets: [Sheet]) {
  claim @rerolls == 0
  claim every lane, sheet in sheets {
    lane < lanes and @endings.are_for(setup, layout, table, lane, sheet)
  }

  @rerolls = proof_only(0)
  @endings.look_up(setup, layout, table, sheets)
  choose_boxes(setup, @endings.open, @endings.values, edit @values)
}

// Values the keeps of a player who has this many rerolls, which is one more than last time.
pub inline fn Turn.step_back(edit self, setup: Setup, rerolls: Int) {
  proved require rerolls == @rerolls + 1 and rerolls > 0
  claim @rerolls == rerolls and identical(@endings, old @endings)
  claim Reroll { setup, hands: @hands }.is_averaged(@values)
  claim if rerolls == 1 { identical(@hands, old @values) }

  @rerolls = proof_only(rerolls)
  if rerolls > 1 { sweeps.choose_keeps(setup.blocks, edit @values) }
  @hands = proof_only(@values)
  sweeps.value_keeps(setup, edit @values)
}

simd fn total_of_hands(setup: Setup, values: [Lanes]) -> Lanes {
  var sum = zeros
  for place in setup.blocks.hand_places { add_times(edit sum, setup.weights[place], values[place]) }
  sum
}

// Solves one turn, backward from its last roll, for a sheet in each lane. A value is the number of
// points that are still to come, on average.
import ./endings { Endings }
import ./lanes { Lanes, add_times, lanes }
import ./layout { Layout }
import ./setup { Setup }
import ./sheet { Sheet }
import ./sweeps

pub type Turn {
  pub readonly endings: Endings,

  // A value at the place of each handful. Each step says what it leaves here.
  pub readonly values: List<Lanes>,
}

// A Turn is scratch space, which can be used for one group of sheets after another.
pub fn Turn.new(setup: Setup) -> Turn {
  Turn { endings: Endings(setup), values: List.filled(setup.numbering.handfuls.size, [0.0; lanes]) }
}

// Returns the value of each sheet, before its first roll.
pub fn Turn.solve(edit self, setup: Setup, layout: Layout, table: [F64], sheets: [Sheet]) -> Lanes {
  @start(setup, layout, table, sheets)
  for _ in 0..setup.game.rerolls {
    @value_keeps(setup)
    @choose_keeps(setup)
  }

  average_first_roll(setup, @values)
}

// Gives each hand the value of its best box. `table` has to cover the sheets with fewer open boxes.
pub fn Turn.start(edit self, setup: Setup, layout: Layout, table: [F64], sheets: [Sheet]) {
  @endings.look_up(setup, layout, table, sheets)
  @endings.choose_boxes(setup, edit @values)
}

// Gives each smaller handful the value of keeping it, and rolling the rest to make a hand.
pub inline fn Turn.value_keeps(edit self, setup: Setup) {
  sweeps.value_keeps(setup.blocks, edit @values)
}

// Gives each hand its value with one more reroll: the best of what it had and of its keeps.
pub inline fn Turn.choose_keeps(edit self, setup: Setup) {
  sweeps.choose_keeps(setup.blocks, edit @values)
}

simd fn average_first_roll(setup: Setup, values: [Lanes]) -> Lanes {
  var sum = [0.0; lanes]
  for hand, place in setup.hand_places() {
    add_times(edit sum, F64(setup.hand_counts[hand]), values[place])
  }

  for k in 0..lanes { sum[k] /= F64(setup.possible_rolls) }
  sum
}

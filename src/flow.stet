// Follows the coach's advice forward through one turn, to find the chance of each outcome. Like a
// Turn, it works on several sheets side by side. It has to break ties as advice.stet does.
import cpu/simd512
import ./game { BoxSet }
import ./lanes { Lanes, lanes, times, zeros }
import ./layout { Layout }
import ./picks { Picks, Targets, outcome_target }
import ./setup { Setup }
import ./sheet { Sheet }
import ./sweeps
import ./turn { Turn }

pub type Flow {
  turn: Turn,
  picks: Picks,

  // The chance of holding each handful, by its place.
  held: List<Lanes>,

  // The chance of each choice, by its target.
  chosen: List<Lanes>,
}

// A Flow is scratch space, which can be used for one group of sheets after another.
pub fn Flow.new(setup: Setup) -> Flow {
  Flow {
    turn: Turn(setup),
    picks: Picks(setup),
    held: List.filled(setup.blocks.places.size, zeros),
    chosen: List.filled(outcome_target(setup, 0) + 1, zeros),
  }
}

// Works out how a turn that starts from each of these sheets ends, given the chance of reaching
// them.
pub simd fn Flow.follow(
  edit self,
  setup: Setup,
  layout: Layout,
  table: [F64],
  sheets: [Sheet],
  reached: Lanes,
) {
  simd512.enable()
  @turn.start(setup, layout, table, sheets)
  @picks.pick_boxes(setup, @turn.endings)
  for rerolls in 1..=setup.game.rerolls {
    if rerolls > 1 { @turn.choose_keeps(setup) }
    @turn.value_keeps(setup)
    @picks.pick_keeps(setup, @turn, rerolls)
  }

  for edit chance in @chosen[setup.numbering.first_hand()..] { chance = zeros }
  one_roll = times(1.0 / F64(setup.possible_rolls), reached)
  for place in setup.hand_places() { @held[place] = times(setup.weights[place], one_roll) }
  for rerolls in reverse 0..=setup.game.rerolls {
    decide(setup, @picks.advice[rerolls], @held, edit @chosen)
    if rerolls == 0 { break }
    for number, place in setup.keep_places() { @held[place] = replace(edit @chosen[number], zeros) }
    sweeps.roll(setup.blocks, edit @held)
  }
}

// The boxes that are open on any of the sheets.
pub inline fn Flow.open(self) -> BoxSet { @turn.endings.open }

// The chance that the turn ends this way, for the sheet in each lane.
pub inline fn Flow.chances(self, setup: Setup, outcome: Int) -> Lanes {
  @chosen[outcome_target(setup, outcome)]
}

// Moves the chance of each hand on to the keep or the outcome that's advised for it.
simd fn decide(setup: Setup, advice: [Targets], held: [Lanes], edit chosen: [Lanes]) {
  for hand, place in setup.hand_places() {
    for k in 0..lanes { chosen[advice[hand][k]][k] += held[place][k] }
  }
}

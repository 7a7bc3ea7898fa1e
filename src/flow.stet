// Follows the coach's advice forward through one turn, to find the chance of each outcome. Like a
// Turn, it works on several sheets side by side. It has to break ties as advice.stet does.
import ./game { each_box }
import ./lanes { Lanes, lanes }
import ./points { rounded }
import ./setup { Setup }
import ./sheet { Sheet }
import ./solver { Solution }
import ./turn { Turn }

// Where a choice leads on each sheet, as an index into `chances`.
type Targets = [Int; lanes]

// The best choice that's been seen so far on each sheet, with its rounded value.
type Pick { value: Lanes, target: Targets }

const no_pick = Pick { value: [-F64.infinity(); lanes], target: [0; lanes] }

pub type Flow {
  turn: Turn,
  best_boxes: List<Pick>,  // for each hand
  best_keeps: List<Pick>,  // for each smaller handful, among its parts

  // advice[rerolls][hand] is what to do with that many rerolls left.
  advice: List<List<Targets>>,

  // The chance of holding each handful, followed by the chance of each outcome.
  chances: List<Lanes>,
}

// A Flow is scratch space, which can be used for one group of sheets after another.
pub fn Flow.new(setup: Setup) -> Flow {
  hands = setup.hand_counts.size
  Flow {
    turn: Turn(setup),
    best_boxes: List.filled(hands, no_pick),
    best_keeps: List.filled(setup.numbering.first_hand(), no_pick),
    advice: List.filled_by(setup.game.rerolls + 1, _ => List.filled(hands, no_pick.target)),
    chances: List.filled(first_outcome(setup) + setup.outcomes.points.size, [0.0; lanes]),
  }
}

// Works out how a turn that starts from each of these sheets ends.
pub fn Flow.follow(edit self, solution: Solution, sheets: [Sheet]) {
  setup = solution.setup
  @turn.start(setup, solution.layout, solution.table, sheets)
  @pick_boxes(setup)
  for rerolls in 1..=setup.game.rerolls {
    if rerolls > 1 { @turn.choose_keeps(setup) }
    @turn.value_keeps(setup)
    @pick_keeps(setup, rerolls)
  }

  @chances.fill([0.0; lanes])
  @chances[0] = [1.0; lanes]  // A turn starts with nothing kept.
  for rerolls in reverse 0..=setup.game.rerolls {
    @roll(setup)
    @decide(setup, rerolls, sheets.size)
  }
}

// The chance that the turn ends this way, for the sheet in this lane.
pub inline fn Flow.chance(self, setup: Setup, lane: Int, outcome: Int) -> F64 {
  @chances[first_outcome(setup) + outcome][lane]
}

inline fn first_outcome(setup: Setup) -> Size { setup.numbering.handfuls.size }

// A tie goes to the earlier box.
simd fn Flow.pick_boxes(edit self, setup: Setup) {
  boxes = setup.game.boxes.size
  for hand in 0..@best_boxes.size {
    var best = no_pick
    each_box(@turn.endings.open, box => {
      outcome = Int(setup.outcomes.of_hand[hand * boxes + box])
      ending = @turn.endings.values[outcome]
      target = first_outcome(setup) + outcome
      for k in 0..lanes {
        value = rounded(ending[k])
        best.target[k] = if value > best.value[k] { target } else { best.target[k] }
        best.value[k] = if value > best.value[k] { value } else { best.value[k] }
      }
    })

    @best_boxes[hand] = best
    @advice[0][hand] = best.target
  }
}

// A tie goes to the higher target. Outcomes come after handfuls, so a box wins its tie with a keep.
simd fn Flow.pick_keeps(edit self, setup: Setup, rerolls: Int) {
  first_hand = setup.numbering.first_hand()
  starts = setup.numbering.smaller_starts
  for number in 0..setup.numbering.handfuls.size {
    var best = no_pick
    if number < first_hand {
      value = @turn.values[setup.blocks.places[number]]
      for k in 0..lanes { best.value[k] = rounded(value[k]) }
      best.target = [number; lanes]
    } else {
      best = @best_boxes[number - first_hand]
    }

    for smaller in setup.numbering.smaller[starts[number]..starts[number + 1]] {
      other = @best_keeps[smaller]
      for k in 0..lanes {
        wins = (other.value[k] > best.value[k])
          | ((other.value[k] == best.value[k]) & (other.target[k] > best.target[k]))
        best.target[k] = if wins { other.target[k] } else { best.target[k] }
        best.value[k] = if wins { other.value[k] } else { best.value[k] }
      }
    }

    if number < first_hand {
      @best_keeps[number] = best
    } else {
      @advice[rerolls][number - first_hand] = best.target
    }
  }
}

// Moves the chance of each kept handful on to the hands that it's rolled into, a die at a time.
simd fn Flow.roll(edit self, setup: Setup) {
  faces = setup.face_chances.size
  for kept in 0..setup.numbering.first_hand() {
    held = replace(edit @chances[kept], [0.0; lanes])
    larger = setup.numbering.larger[kept * faces..][..faces]
    for face, chance in setup.face_chances {
      edit next = @chances[larger[face]]
      for k in 0..lanes { next[k] += chance * held[k] }
    }
  }
}

// Moves the chance of each hand on to the keep or the outcome that's advised for it.
fn Flow.decide(edit self, setup: Setup, rerolls: Int, sheets: Int) {
  first_hand = setup.numbering.first_hand()
  for hand, targets in @advice[rerolls] {
    held = replace(edit @chances[first_hand + hand], [0.0; lanes])
    for k in 0..sheets { @chances[targets[k]][k] += held[k] }
  }
}

// Finds the advice for every hand at once, for a sheet in each lane.
//
// Each choice has a target: a keep's is its number, and the outcomes' follow those, from the last
// to the first. Of two choices with the same value in millionths, the advice is the higher target.
// So a choice's value and target are packed into one float, its key, and the highest key wins. That
// lets the code that finds the best value find the best choice too.
import cpu/simd512
import ./endings { Endings, choose_boxes, forbidden }
import ./game { each_box }
import ./lanes { Lanes, is_any_above, lanes, raise, zeros }
import ./points { rounded }
import ./setup { Setup }
import ./sweeps
import ./turn { Turn }

// From this up to twice as much, floats are whole numbers, and their low bits are the number's.
const lowest_key = F64(1 << 52)

pub type Targets = [u32; lanes]

pub type Picks {
  // advice[rerolls][hand] is what to do with that many rerolls left.
  pub readonly advice: List<List<Targets>>,

  // A key is lowest_key + (millionths - base) * span + target. The span is a power of two.
  span: Size,
  base: Lanes = zeros,

  // This is false if the turn's values are too far apart to pack, which takes millions of points.
  is_packed: Bool = true,

  outcome_keys: List<Lanes>,

  // By place.
  keys: List<Lanes>,
}

pub inline fn outcome_target(setup: Setup, outcome: Int) -> Int {
  setup.numbering.first_hand() + setup.outcomes.points.size - 1 - outcome
}

// Picks are scratch space, which can be used for one group of sheets after another.
pub fn Picks.new(setup: Setup) -> Picks {
  hands = setup.hand_counts.size
  Picks {
    advice: List.filled_by(setup.game.rerolls + 1, _ => List.filled(hands, [u32(0); lanes])),
    span: 1 << outcome_target(setup, 0).bit_width(),
    outcome_keys: List.filled(setup.outcomes.points.size, zeros),
    keys: List.filled(setup.blocks.places.size, zeros),
  }
}

// Finds the advice for when there's no reroll left.
pub simd fn Picks.pick_boxes(edit self, setup: Setup, endings: Endings) {
  simd512.enable()
  starts = setup.outcomes.starts
  var floor = [forbidden; lanes], ceiling = [forbidden; lanes]
  each_box(endings.open, box => {
    raise(edit floor, endings.values[starts[box]])
    raise(edit ceiling, endings.values[starts[box + 1] - 1])
  })

  // A keep's value is between those two, give or take far less than a point.
  var widest = zeros
  for k in 0..lanes {
    @base[k] = rounded(floor[k] - 1.0)
    widest[k] = (rounded(ceiling[k] + 1.0) - @base[k]) * F64(@span)
  }

  @is_packed = not is_any_above(widest, [lowest_key; lanes])
  if not @is_packed { return @pick_one_by_one(setup, endings, [], 0) }

  each_box(endings.open, box => {
    for outcome in starts[box]..starts[box + 1] {
      @outcome_keys[outcome] = @key(endings.values[outcome], outcome_target(setup, outcome))
    }
  })

  choose_boxes(setup, endings.open, @outcome_keys, edit @keys)
  @read_advice(setup, 0)
}

// Finds the advice for one more reroll than last time. The turn has to have valued its keeps.
//
// Each hand still has the key of its last advice. If that was a keep, its new key is no lower.
pub simd fn Picks.pick_keeps(edit self, setup: Setup, turn: Turn, rerolls: Size) {
  simd512.enable()
  if not @is_packed {
    return @pick_one_by_one(setup, turn.endings, turn.values, rerolls)
  }

  for number, place in setup.keep_places() { @keys[place] = @key(turn.values[place], number) }
  sweeps.choose_keeps(setup.blocks, edit @keys)
  @read_advice(setup, rerolls)
}

inline fn Picks.key(self, value: Lanes, target: Int) -> Lanes {
  var key = zeros
  (span, rest) = (F64(@span), lowest_key + F64(target))
  for k in 0..lanes { key[k] = (rounded(value[k]) - @base[k]).mul_add(span, rest) }
  key
}

simd fn Picks.read_advice(edit self, setup: Setup, rerolls: Size) {
  simd512.enable()
  mask = u32(@span - 1)
  edit advice = @advice[rerolls][..]
  for hand, place in setup.hand_places() {
    key = @keys[place]
    var targets = [u32(0); lanes]
    for k in 0..lanes { targets[k] = u32.wrap(key[k].bits()) & mask }
    advice[hand] = targets
  }
}

// Compares values and targets as pairs. `values` has the keeps' by place, if there's a reroll.
fn Picks.pick_one_by_one(
  edit self,
  setup: Setup,
  endings: Endings,
  values: [Lanes],
  rerolls: Size,
) {
  numbering = setup.numbering
  boxes = setup.game.boxes.size
  var best = List.filled(numbering.handfuls.size, (forbidden, 0))
  for k in 0..lanes {
    for number, place in setup.blocks.places {
      hand = number - numbering.first_hand()
      var pick = (forbidden, 0)
      if hand >= 0 {
        each_box(endings.open, box => {
          outcome = setup.outcomes.of_hand[hand * boxes + box]
          pick = better(pick, (rounded(endings.values[outcome][k]), outcome_target(setup, outcome)))
        })
      } else if rerolls > 0 {
        pick = (rounded(values[place][k]), number)
      }

      for smaller in numbering.less_one(number) { pick = better(pick, best[smaller]) }
      best[number] = pick
      if hand >= 0 { @advice[rerolls][hand][k] = u32(pick.1) }
    }
  }
}

inline fn better(a: (F64, Int), b: (F64, Int)) -> (F64, Int) {
  if a.0 > b.0 or (a.0 == b.0 and a.1 > b.1) { a } else { b }
}

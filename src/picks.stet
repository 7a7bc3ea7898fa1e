// Finds the advice for every hand at once, for a sheet in each lane.
//
// Each choice has a tag: a keep's is its number, and the outcomes' follow those, from the last
// to the first. Of two choices with the same value in millionths, the advice is the higher tag.
// So a choice's value and tag are packed into one float, its key, and the highest key wins. That
// lets the code that finds the best value find the best choice too.
part proofs/picks

import cpu/simd512
import ./endings { Endings, choose_boxes, forbidden }
import ./game { each_box }
import ./handful { a_part_has_fewer_dice }
import ./keys { Packing, Tags, keys_are_in_order }
import ./lanes { Lane, Lanes, lanes, raise, zeros }
import ./numbering { fewer_dice_come_first, later_handfuls_have_higher_numbers, number_of }
import ./points { millionths, rounded }
import ./position { Choice, Position, is_hand, is_legal, is_preferred }
import ./setup { Setup }
import ./sweeps { Building, build_up }
import ./turn { Turn }

pub type Picks {
  // advice[rerolls][place] is what to do with that hand, with that many rerolls left.
  pub readonly advice: List<List<Tags>>,

  // There's none if the turn's values are too far apart to pack, which takes millions of points.
  packing: Packing? = none,

  outcome_keys: List<Lanes>,
}

pub inline fn outcome_tag(setup: Setup, outcome: Int) -> Int {
  setup.numbering.first_hand() + setup.outcomes.points.size - 1 - outcome
}

// Picks are scratch space, which can be used for one group of sheets after another. Each list
// of advice gets this size, which is at least the number of places.
pub fn Picks.new(setup: Setup, size: Size) -> Picks {
  Picks {
    advice: List.filled_by(setup.game.rerolls + 1, _ => List.filled(size, [u32(0); lanes])),
    outcome_keys: List.filled(setup.outcomes.points.size, zeros),
  }
}

// Finds the advice for when there's no reroll left, and leaves each hand's key at its place.
pub simd fn Picks.pick_boxes(edit self, setup: Setup, endings: Endings, edit keys: [Lanes]) {
  simd512.enable()
  @packing = find_packing(setup, endings)
  packing = @packing else return @pick_one_by_one(setup, endings, [], 0)
  starts = setup.outcomes.starts
  each_box(endings.open, box => {
    for outcome in starts[box]..starts[box + 1] {
      tag = u32(outcome_tag(setup, outcome))
      @outcome_keys[outcome] = packing.keys(endings.values[outcome], tag)
    }
  })

  choose_boxes(setup, endings.open, @outcome_keys, edit keys)
  edit advice = @advice[0][..]
  for place in setup.blocks.hand_places { advice[place] = packing.tags(keys[place]) }
}

// Finds the advice for one more reroll than last time. The turn has to have valued its keeps.
//
// Each hand still has the key of its last advice. If that was a keep, its new key is no lower.
pub simd fn Picks.pick_keeps(
  edit self,
  setup: Setup,
  turn: Turn,
  rerolls: Size,
  edit keys: [Lanes],
) {
  simd512.enable()
  packing = @packing else return @pick_one_by_one(setup, turn.endings, turn.values, rerolls)
  var picking = Picking {
    packing,
    values: turn.values,
    keep_tags: setup.blocks.numbers,
    advice: @advice[rerolls].take(),
  }

  build_up(setup.blocks, edit picking, edit keys)
  @advice[rerolls] = take picking.advice
}

// The sweep that finds the highest key among each hand's parts.
type Picking { packing: Packing, values: [Lanes], keep_tags: [u32], advice: List<Tags> }

Picking is Building {
  inline fn start(self, stored: Lanes, place: Int, is_hand: Bool) -> Lanes {
    if is_hand { stored } else { @packing.keys(@values[place], @keep_tags[place]) }
  }

  inline fn absorb(self, edit key: Lanes, _chance: F64, smaller: Lanes) { raise(edit key, smaller) }

  inline fn finish_hand(edit self, edit stored: Lanes, key: Lanes, place: Int, _parity: Int) {
    stored = key
    @advice[place] = @packing.tags(key)
  }
}

inline fn find_packing(setup: Setup, endings: Endings) -> Packing? {
  claim if result is some(packing) { outcome_tag(setup, 0) < 1 << packing.shift }

  starts = setup.outcomes.starts
  var floor = [forbidden; lanes], ceiling = [forbidden; lanes]
  each_box(endings.open, box => {
    raise(edit floor, endings.values[starts[box]])
    raise(edit ceiling, endings.values[starts[box + 1] - 1])
  })

  // A keep's value is between those two, give or take far less than a point.
  Packing.between(floor, ceiling, outcome_tag(setup, 0).bit_width())
}

// Compares values and tags as pairs. `values` has the keeps' by place, if there's a reroll.
fn Picks.pick_one_by_one(
  edit self,
  setup: Setup,
  endings: Endings,
  values: [Lanes],
  rerolls: Size,
) {
  numbering = setup.numbering
  boxes = setup.game.boxes.size
  var best = List.filled(numbering.handfuls.size, (forbidden, 0))
  for k in 0..lanes {
    for number, place in setup.blocks.places {
      hand = number - numbering.first_hand()
      var pick = (forbidden, 0)
      if hand >= 0 {
        each_box(endings.open, box => {
          outcome = setup.outcomes.of_hand[hand * boxes + box]
          pick = better(pick, (rounded(endings.values[outcome][k]), outcome_tag(setup, outcome)))
        })
      } else if rerolls > 0 {
        pick = (rounded(values[place][k]), number)
      }

      for smaller in numbering.less_one(number) { pick = better(pick, best[smaller]) }
      best[number] = pick
      @advice[rerolls][place][k] = u32(pick.1)
    }
  }
}

inline fn better(a: (F64, Int), b: (F64, Int)) -> (F64, Int) {
  if a.0 > b.0 or (a.0 == b.0 and a.1 > b.1) { a } else { b }
}

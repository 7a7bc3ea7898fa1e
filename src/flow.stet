// Follows the coach's advice forward through one turn, to find the chance of each outcome. Like a
// Turn, it works on several sheets side by side.
import cpu/simd512
import ./game { BoxSet, Rerolls }
import ./keys { Tags }
import ./lanes { Lanes, add_where, any_lane, lanes, times, zeros }
import ./layout { Layout }
import ./picks { Picks, outcome_tag }
import ./position { Position }
import ./setup { Setup }
import ./sheet { Sheet }
import ./sweeps
import ./turn { Turn }

// After many rolls, a chance could be too small for a float, and so pass for impossible. So it's
// raised to this as a turn starts, and every few rerolls. There are up to 9 rolls in between, and
// each divides it by less than 2^63, which leaves over 1e-271.
const least_chance = 1e-100
const rolls_between_raises = 8

pub type Flow {
  turn: Turn,
  picks: Picks,

  // The chance of holding each handful, by its place, and then the chance of each outcome. Until
  // the advice is known, the handfuls' part has their keys, so that less has to fit in the cache.
  chances: List<Lanes>,

  routes: Routes,

  // Room to list the hands whose advice differs between lanes.
  split: List<u32>,
}

// The place of each hand, and where each tag's chance is. All of them are below `size`.
type Routes { hands: List<u32>, destinations: List<u32>, size: Size }
  where hands.all(place => place < size), destinations.all(at => at < size)

// A Flow is scratch space, which can be used for one group of sheets after another.
pub fn Flow.new(setup: Setup) -> Flow {
  (places, outcomes) = (setup.blocks.places, setup.outcomes.points.size)
  var destinations = copy places[..setup.numbering.first_hand()]
  destinations.grow_by(outcomes, 0)
  for outcome in 0..outcomes {
    destinations[outcome_tag(setup, outcome)] = u32(places.size + outcome)
  }

  size = places.size + outcomes
  Flow {
    turn: Turn(setup),
    picks: Picks(setup, size),
    chances: List.filled(size, zeros),
    routes: Routes { hands: setup.blocks.hand_places, destinations, size },
    split: List.filled(setup.hand_counts.size, u32(0)),
  }
}

// Works out how a turn that starts from each of these sheets ends, given the chance of reaching
// them.
pub simd fn Flow.follow(
  edit self,
  setup: Setup,
  layout: Layout,
  table: [F64],
  sheets: [Sheet],
  reached: Lanes,
) {
  simd512.enable()
  @find_advice(setup, layout, table, sheets, setup.game.rerolls)
  var starting = reached
  keep_possible(edit starting)
  one_roll = times(1.0 / F64(setup.possible_rolls), starting)
  for place in reverse setup.blocks.hand_places {
    @chances[place] = times(setup.weights[place], one_roll)
  }

  @play_hands(setup, setup.game.rerolls)
}

// Works out how the turn ends from this position. Every lane has the same.
pub fn Flow.follow_from(edit self, setup: Setup, layout: Layout, table: [F64], position: Position) {
  @find_advice(setup, layout, table, [position.sheet], position.rerolls)
  for place in setup.blocks.hand_places { @chances[place] = zeros }
  @chances[setup.blocks.places[setup.numbering.number(position.hand)]] = [1.0; lanes]
  @play_hands(setup, position.rerolls)
}

// Finds the advice for every hand, with up to this many rerolls left.
inline fn Flow.find_advice(
  edit self,
  setup: Setup,
  layout: Layout,
  table: [F64],
  sheets: [Sheet],
  most_rerolls: Rerolls,
) {
  places = setup.blocks.places.size
  @turn.start(setup, layout, table, sheets)
  if most_rerolls > 0 { @turn.step_back(setup, 1) }  // The hands are still in the cache.
  @picks.pick_boxes(setup, @turn.endings, edit @chances[..places])
  for rerolls in 1..=most_rerolls {
    if rerolls > 1 { @turn.step_back(setup, rerolls) }
    @picks.pick_keeps(setup, @turn, rerolls, edit @chances[..places])
  }
}

// Carries the chance of each hand on to the outcomes.
inline fn Flow.play_hands(edit self, setup: Setup, rerolls_left: Rerolls) {
  (blocks, places) = (setup.blocks, setup.blocks.places.size)
  for edit chance in @chances[places..] { chance = zeros }
  for rerolls in reverse 1..=rerolls_left {
    for place in blocks.keep_places { @chances[place] = zeros }
    decide(@routes, @picks.advice[rerolls], edit @chances, edit @split)
    sweeps.roll(blocks, edit @chances[..places])
    if rerolls % rolls_between_raises == 0 {
      for place in blocks.hand_places { keep_possible(edit @chances[place]) }
    }
  }

  decide(@routes, @picks.advice[0], edit @chances, edit @split)
}

// The boxes that are open on any of the sheets.
pub inline fn Flow.open(self) -> BoxSet { @turn.endings.open }

// The chance that the turn ends this way, for the sheet in each lane. It's 0 only if that can't
// happen, or the sheet is never reached.
pub inline fn Flow.chances_of(self, setup: Setup, outcome: Int) -> Lanes {
  @chances[setup.blocks.places.size + outcome]
}

inline fn keep_possible(edit chances: Lanes) {
  for k in 0..lanes {
    chances[k] = if (chances[k] > 0.0) & (chances[k] < least_chance) {
      least_chance
    } else {
      chances[k]
    }
  }
}

// Adds the chance of each hand to the keep or the outcome that's advised for it.
//
// Neighboring sheets mostly get the same advice. So this first moves all the lanes that agree with
// the first, then those that agree with the last, and only the few that are left one by one.
simd fn decide(routes: Routes, advice: [Tags], edit chances: [Lanes], edit split: [u32]) {
  require advice.size == routes.size, chances.size == routes.size, split.size == routes.hands.size

  simd512.enable()
  destinations = routes.destinations
  var count = 0
  for at, place in routes.hands {
    // This takes the guard off `split[count]`.
    invariant 0 <= count <= at

    (tags, held) = (advice[place], chances[place])
    first = tags[0]
    add_where(edit chances[destinations[first]], held, k => tags[k] == first)
    split[count] = place
    count += Int(any_lane(k => tags[k] != first))
  }

  var left = 0
  for at in 0..count {
    place = split[at]
    (tags, held) = (advice[place], chances[place])
    (first, last) = (tags[0], tags[lanes - 1])
    add_where(edit chances[destinations[last]], held, k => (tags[k] == last) & (tags[k] != first))
    split[left] = place
    left += Int(any_lane(k => (tags[k] != first) & (tags[k] != last)))
  }

  for place in split[..left] {
    tags = advice[place]
    (first, last) = (tags[0], tags[lanes - 1])
    var rest = zeros
    add_where(edit rest, chances[place], k => (tags[k] != first) & (tags[k] != last))
    for k in 1..lanes - 1 { chances[destinations[tags[k]]][k] += rest[k] }
  }
}

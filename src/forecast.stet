// Works out how each box ends up under perfect play. Nothing is sampled: the chance of reaching
// each sheet is carried forward from the blank one, a layer at a time.
//
// A float here is 0 only for what can't happen. One that's 1 may just have been rounded, so the
// chance that a thing doesn't happen is added up too.
import cores
import cpu/simd
import cpu/simd512
import ./chance { Chance }
import ./flow { Flow }
import ./game { BoxSet, each_box, with_box }
import ./lanes { Lanes, add, is_any_above, lanes, sum_of, zeros }
import ./layout { Layout, Slots }
import ./points { exactly, millionths }
import ./setup { Setup }
import ./sheet { Sheet }
import ./solver { Solution, chunk_size }

// A box is sacrificed when it's filled for 0 points.
pub data BoxForecast { average: F64, sacrificed: Chance }

pub data Forecast { boxes: List<BoxForecast>, bonus: Chance }

// A share of the games, in percent.
pub type Threshold = Int where 1 <= it <= 100

// The chance that a game has each outcome in one of its turns, that it earns the bonus, and that a
// turn puts the bonus out of reach. Each is the sum of its lanes.
type Tally { outcomes: List<Lanes>, bonus: Lanes = zeros, lost_bonus: Lanes = zeros }

// Each lane adds to the chance of reaching a slot, which is counted from the start of its layer.
type Arrival { slots: Slots, chances: Lanes }

// What comes of one turn from some sheets.
type Results { tally: Tally, arrivals: List<Arrival> = [] }

// The results of the turns so far. `reached` is the chance of reaching each slot of the next layer.
type Accumulator { tally: Tally, reached: List<F64> }

// The solution has to start from the blank sheet. Once the games have arrived in a layer, its
// values aren't needed again, so its part of the table takes the chance of reaching each slot.
pub fn forecast(take solution: Solution) -> Forecast {
  (setup, layout, values) = solution.into_parts()
  var table = values
  table[layout.slot(Sheet.blank(setup.game))] = 1.0

  var so_far = Accumulator { tally: Tally(setup), reached: [] }
  so_far.reached.reserve_exact(layout.largest_layer())
  for open in reverse 1..=setup.game.boxes.size {
    (next, start, end) = (layout.layers[open - 1], layout.layers[open], layout.layers[open + 1])
    so_far.reached.clear()
    so_far.reached.grow_to(start - next, 0.0)

    // Adding these up in order gives the same floats on any number of cores.
    size = chunk_size(end - start)
    so_far = cores.fold(
      List.filled_by((end - start).ceil_div(size), chunk => start + chunk * size),
      :in_order,
      so_far,
      first => play_turn(setup, layout, table, first, min(first + size, end), next),
      (edit sums, take results) => sums.add(results),
    )
    table[next..start].copy_from(so_far.reached)
  }

  Forecast {
    boxes: List.filled_by(setup.game.boxes.size, box => so_far.tally.for_box(setup, box)),

    // No turn loses a bonus that's out of reach from the start, but then none earns it either.
    bonus: Chance(sum_of(so_far.tally.bonus), does_not: sum_of(so_far.tally.lost_bonus)),
  }
}

// The boxes that are sacrificed in at least `threshold` percent of games.
pub fn Forecast.nearly_always_sacrificed(self, threshold: Threshold) -> BoxSet {
  var found: BoxSet = 0
  for box, expected in @boxes {
    if meets(expected.sacrificed, threshold) { found = with_box(found, box) }
  }

  found
}

// This goes by the chance before it's rounded for printing.
fn meets(chance: Chance, threshold: Threshold) -> Bool {
  // Only what's certain happens in 100% of games, however close a float comes.
  claim if threshold == 100 { result == (chance == :certain) }

  match chance {
    :impossible => false
    :uncertain(share) => threshold < 100 and millionths(100.0 * share) >= exactly(threshold)
    :certain => true
  }
}

// Plays from the slots start..end that are ever reached, into the layer that starts at `next`.
fn play_turn(
  setup: Setup,
  layout: Layout,
  table: [F64],
  start: Size,
  end: Size,
  next: Size,
) -> Results {
  var sheets = List<Sheet>(), chances = List<F64>()
  for at, sheet in layout.sheets(start, end) {
    if table[start + at] == 0.0 { continue }
    sheets.push(sheet)
    chances.push(table[start + at])
  }

  var results = Results { tally: Tally(setup) }
  if sheets.is_empty() { return results }
  var flow = Flow(setup)
  for at in 0..sheets.size by lanes {
    group = sheets[at..].first_items(lanes)
    var reached = zeros
    reached[..group.size].copy_from(chances[at..at + group.size])
    flow.follow(setup, layout, table, group, reached)
    results.add_turn(setup, layout, flow, group, u32(next))
  }

  results
}

simd fn Results.add_turn(
  edit self,
  setup: Setup,
  layout: Layout,
  flow: Flow,
  sheets: [Sheet],
  next: u32,
) {
  simd.enable_gathers()
  simd512.enable()
  group = layout.group(sheets)
  starts = setup.outcomes.starts
  each_box(flow.open(), box => {
    var in_box = zeros
    for outcome in starts[box]..starts[box + 1] {
      add(edit in_box, flow.chances_of(setup, outcome))
      add(edit @tally.outcomes[outcome], flow.chances_of(setup, outcome))
    }

    if not setup.game.counts_for_bonus(box) {
      return @arrive(layout.next(group, box), in_box, next)
    }

    rows = layout.next_rows(group, box)
    for at, score in layout.scores(box) {
      chances = flow.chances_of(setup, starts[box] + at)
      for k in 0..lanes {
        @tally.bonus[k] += if group.earns(k, score) { chances[k] } else { 0.0 }
        @tally.lost_bonus[k] += if group.loses(rows, k, score) { chances[k] } else { 0.0 }
      }

      @arrive(layout.next_with(group, rows, score), chances, next)
    }
  })
}

// A lane whose box was already filled has no slot, and no chance.
inline fn Results.arrive(edit self, slots: Slots, chances: Lanes, next: u32) {
  if not is_any_above(chances, zeros) { return }
  var in_layer: Slots = [0; lanes]
  for k in 0..lanes {
    in_layer[k] = if slots[k] == 0 { 0 } else { slots[k] - next }
  }

  @arrivals.push(Arrival { slots: in_layer, chances })
}

fn Accumulator.add(edit self, results: Results) {
  for outcome, chances in results.tally.outcomes { add(edit @tally.outcomes[outcome], chances) }

  add(edit @tally.bonus, results.tally.bonus)
  add(edit @tally.lost_bonus, results.tally.lost_bonus)
  for arrival in results.arrivals {
    for k in 0..lanes { @reached[arrival.slots[k]] += arrival.chances[k] }
  }
}

fn Tally.new(setup: Setup) -> Tally {
  Tally { outcomes: List.filled(setup.outcomes.points.size, zeros) }
}

fn Tally.for_box(self, setup: Setup, box: Int) -> BoxForecast {
  var average = 0.0, sacrificed = 0.0, scored = 0.0
  for at, points in setup.outcomes.scores(box) {
    chance = sum_of(@outcomes[setup.outcomes.starts[box] + at])
    average += chance * F64(points)
    if points == 0 { sacrificed = chance } else { scored += chance }
  }

  BoxForecast { average, sacrificed: Chance(sacrificed, does_not: scored) }
}

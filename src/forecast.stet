// Works out how each box ends up under perfect play. Nothing is sampled: the chance of reaching
// each sheet is carried forward from the blank one, through a second table with the same layout.
import parallel
import ./flow { Flow }
import ./game { each_box }
import ./lanes { lanes }
import ./setup { Setup }
import ./sheet { Sheet }
import ./solver { Solution }

// A core takes a chunk of slots at a time. Their results wait in memory until a batch is done.
const chunk_size = 64 * lanes
const batch_size = 64 * chunk_size

// A box is sacrificed when it's filled for 0 points.
pub data BoxForecast { average: F64, sacrifice_chance: F64 }

pub data Forecast { boxes: List<BoxForecast>, bonus_chance: F64 }

// The chance that a game has each outcome in one of its turns, and that it earns the bonus.
type Tally { outcomes: List<F64>, bonus: F64 = 0.0 }

// What comes of one turn from some sheets. Each arrival adds to the chance of reaching a slot.
type Results { tally: Tally, arrivals: List<(Int, F64)> = [] }

pub fn forecast(solution: Solution) -> Forecast { forecast_in_batches(solution, batch_size) }

fn forecast_in_batches(solution: Solution, batch: Size) -> Forecast {
  setup = solution.setup
  var tally = Tally(setup), reached = List.filled(solution.table.size, 0.0)
  reached[solution.layout.slot(Sheet.blank(setup.game))] = 1.0
  for open in reverse 1..=setup.game.boxes.size {
    layer_end = solution.layout.layers[open + 1]
    for start in solution.layout.layers[open]..layer_end by batch {
      end = min(start + batch, layer_end)
      chunks = parallel.filled_by((end - start).ceil_div(chunk_size), chunk => {
        first = start + chunk * chunk_size
        play_turn(solution, first, reached[first..min(first + chunk_size, end)])
      })

      // Adding these up in order gives the same floats on any number of cores.
      for results in chunks {
        tally.add(results.tally)
        for (slot, chance) in results.arrivals { reached[slot] += chance }
      }
    }
  }

  Forecast {
    boxes: List.filled_by(setup.game.boxes.size, box => tally.for_box(setup, box)),
    bonus_chance: tally.bonus,
  }
}

// `reached` has the chance of reaching each slot from `start` on. Most are never reached.
fn play_turn(solution: Solution, start: Size, reached: [F64]) -> Results {
  setup = solution.setup
  var sheets = List<Sheet>(), chances = List<F64>()
  for at, sheet in solution.layout.sheets(start, start + reached.size) {
    if reached[at] == 0.0 { continue }
    sheets.push(sheet)
    chances.push(reached[at])
  }

  var results = Results { tally: Tally(setup) }
  if sheets.is_empty() { return results }
  var flow = Flow(setup)
  for at in 0..sheets.size by lanes {
    group = sheets[at..].first_items(lanes)
    flow.follow(solution, group)
    for lane, sheet in group {
      results.add_turn(solution, flow, lane, sheet, chances[at + lane])
    }
  }

  results
}

fn Results.add_turn(
  edit self,
  solution: Solution,
  flow: Flow,
  lane: Int,
  sheet: Sheet,
  reached: F64,
) {
  setup = solution.setup
  each_box(setup.game.all_boxes() & ~sheet.filled, box => {
    for outcome in setup.outcomes.starts[box]..setup.outcomes.starts[box + 1] {
      chance = reached * flow.chances(setup, outcome)[lane]
      if chance == 0.0 { continue }
      (next, _) = sheet.fill(setup.game, box, setup.outcomes.points[outcome])
      @tally.outcomes[outcome] += chance
      if sheet.needed > 0 and next.needed == 0 { @tally.bonus += chance }
      @arrivals.push((solution.layout.slot(next), chance))
    }
  })
}

fn Tally.new(setup: Setup) -> Tally {
  Tally { outcomes: List.filled(setup.outcomes.points.size, 0.0) }
}

fn Tally.add(edit self, other: Tally) {
  for outcome, chance in other.outcomes { @outcomes[outcome] += chance }
  @bonus += other.bonus
}

fn Tally.for_box(self, setup: Setup, box: Int) -> BoxForecast {
  var average = 0.0, sacrifice_chance = 0.0
  for at, points in setup.outcomes.scores(box) {
    chance = @outcomes[setup.outcomes.starts[box] + at]
    average += chance * F64(points)
    if points == 0 { sacrifice_chance = chance }
  }

  BoxForecast { average, sacrifice_chance }
}

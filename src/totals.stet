// Measures the points that can still be added to a sheet. They're counted in steps, above the least
// that its open boxes can score, so a game that scores in thousands has the same steps as one that
// scores in ones.
import ./game { BoxId, each_box }
import ./setup { Setup }
import ./sheet { Sheet }

pub type Ruler {
  least: Int,
  step: Int,

  // Each box's lowest score.
  lowest: List<Int>,
}

// Covers this sheet and those that can follow it.
pub fn Ruler.new(setup: Setup, first: Sheet) -> Ruler {
  lowest = List.filled_by(setup.game.boxes.size, box => setup.outcomes.scores(box)[0])
  var least = 0, divisor = bonus_in_reach(setup, first)
  each_box(setup.game.all_boxes() & ~first.filled, box => {
    least += lowest[box]
    for points in setup.outcomes.scores(box) { divisor = divisor.gcd(points - lowest[box]) }
  })

  Ruler { least, step: if divisor == 0 { 1 } else { divisor }, lowest }
}

// The steps for a turn that ends in this box, and adds these points with any bonus.
pub fn Ruler.steps(self, box: BoxId, points: Int) -> u32 { u32((points - @lowest[box]) / @step) }

// The points that the rest of the game adds to the first sheet, if its turns add these steps.
pub fn Ruler.points(self, steps: Int) -> Int { @least + steps * @step }

// This is 0 if there's no bonus, if it's been paid or if the open boxes can't earn it.
fn bonus_in_reach(setup: Setup, sheet: Sheet) -> Int {
  bonus = setup.game.bonus else return 0
  var most = 0
  each_box(bonus.boxes & ~sheet.filled, box => {
    most += setup.outcomes.points[setup.outcomes.starts[box + 1] - 1]
  })

  if 0 < sheet.needed <= most { bonus.points } else { 0 }
}

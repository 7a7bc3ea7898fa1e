import random
import ./game { max_boxes }
import ./input { Mistake }
import ./report
import ./samples
import ./scoring { ScoreBox }
import ./solver { solve }

test "the count that solve prints is the size of the table that it solved" (seed: u32) {
  var rng = random.new(seed)
  solution = solve(Setup(samples.uneven(edit rng)))
  expect report.solved(solution).lines()[2].words().last() == solution.table.size.with_commas()
}

// Each box that's added outside the bonus doubles the table.
test "a game is accepted until its table would have over 2^28 slots" (seed: u32) {
  var rng = random.new(seed), game = samples.uneven(edit rng)
  var slots = solve(Setup(game)).table.size
  while game.boxes.size < max_boxes {
    game.boxes.push(ScoreBox { name: "b{game.boxes.size}", formula: :sum })
    slots *= 2
    if slots <= 1 << 28 {
      _ = Setup(game)
    } else {
      expect Setup(game) fails Mistake { message: "this game has over 268,435,456 states", .. }
    }
  }
}

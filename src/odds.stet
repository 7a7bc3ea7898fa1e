// The figures that are given for a game's final totals.
import ./chance { Chance }
import ./outlook { Outlook }
import ./points { Millionths, millionths }

// Sums of floats can fall this far short of a share that's met exactly.
const noise = 1e-10

// The shares of games, in percent, that get a grade.
pub const graded_shares = [99, 90, 75, 50, 25, 10, 1]

pub type Odds {
  // Every total that can happen, from the lowest.
  pub readonly totals: List<Int>,

  // The chance of each, and of it or more.
  chances: List<F64>,
  reached: List<F64>,

  pub readonly average: Millionths,
  pub readonly spread: Millionths,
}
  claim @totals.size > 0 and @reached.size == @totals.size
  claim every at, total in @totals {
    every earlier in 0..at { @totals[earlier] < total }
  }

// `average` is the table's expected total for the same position.
pub fn Odds.new(take outlook: Outlook, average: Millionths) -> Odds {
  claim result.totals == (old outlook).totals

  Outlook { totals, chances } = take outlook
  var reached = List.filled(chances.size, 0.0), sum = 0.0, mean = 0.0
  for at, chance in reverse chances {
    sum += chance
    mean += chance * F64(totals[at])
    reached[at] = sum
  }

  // Each of a game's few thousand decisions may be a tie that loses a millionth of a point.
  mean /= sum
  if not ((sum - 1.0).abs() < 1e-6 and (mean - F64(average) / 1e6).abs() < 0.005 + 1e-7 * mean) {
    panic("the chances don't add up to the table's value")
  }

  // Dividing by the sum takes out the drift that a long game's rolls have in common.
  var variance = 0.0
  for at, chance in chances {
    variance += chance / sum * (F64(totals[at]) - mean).powi(2)
    reached[at] /= sum
  }

  Odds { totals, chances, reached, average, spread: millionths(variance.sqrt()) }
}

pub fn Odds.lowest(self) -> Int {
  claim @totals.has(result) and every total in @totals { total >= result }

  @totals[0]
}

pub fn Odds.highest(self) -> Int {
  claim @totals.has(result) and every total in @totals { total <= result }

  @totals[@totals.size - 1]
}

pub fn Odds.exactly(self, total: Int) -> Chance {
  claim (result == :impossible) == not @totals.has(total)
  claim (result == :certain) == every other in @totals { other == total }

  at = @totals.partition_point(other => other < total)
  if @totals.get(at) != total { return :impossible }
  if @totals.size == 1 { :certain } else { :uncertain(@chances[at]) }
}

pub fn Odds.at_least(self, total: Int) -> Chance {
  claim (result == :impossible) == every other in @totals { other < total }
  claim (result == :certain) == every other in @totals { other >= total }

  at = @totals.partition_point(other => other < total)
  if at == @totals.size { return :impossible }
  if at == 0 { :certain } else { :uncertain(@reached[at]) }
}

// The highest total that at least this many games in 100 reach.
pub fn Odds.grade(self, percent: Int) -> Int {
  claim @totals.has(result)

  at = @reached.find_last_where(chance => chance >= F64(percent) / 100.0 - noise)
    else panic("every game reaches the lowest total")
  @totals[at]
}

// The bonus boxes' scores and the need for the bonus, in steps, and what those boxes can add up to.
// A stage is a set of those boxes that are filled. Its number has bit n set if the nth one is.
part proofs/scale

import ./game { BoxId, BoxSet, Game, has_box, max_boxes, with_box }
import ./outcomes { Outcomes, highest_of }
import ./sheet { Sheet, open_for_bonus }

// The first sheet's open bonus boxes, with their scores and its need in steps.
pub type Scale {
  pub readonly boxes: BoxSet,
  pub readonly step: Int,
  pub readonly target: Int,
  pub readonly scores: List<List<Int>>,
}
  claim @step > 0 and @scores.size <= max_boxes
  claim every scores in @scores { is_rising(scores) }

spec fn is_rising(scores: [Int]) -> Bool {
  scores.size > 0 and every score in scores { 0 <= score <= scores[scores.size - 1] }
}

// The scores of the first sheet's open bonus boxes are whole numbers of steps.
pub spec fn Scale.is_for(self, game: Game, outcomes: Outcomes, first: Sheet) -> Bool {
  @boxes == open_for_bonus(game, first)
    and @target == first.needed.ceil_div(@step)
    and @scores.size == position_of(@boxes, game.boxes.size)
    and every box in 0..game.boxes.size {
      if has_box(@boxes, box) {
        @scores.get(position_of(@boxes, box)) is some(steps)
          and is_in_steps(steps, @step, outcomes.scores(box))
      }
    }
}

pub spec fn is_in_steps(steps: [Int], step: Int, scores: [Int]) -> Bool {
  steps.size == scores.size and every at, count in steps { count * step == scores[at] }
}

pub fn Scale.new(game: Game, outcomes: Outcomes, first: Sheet) -> Scale {
  proved require outcomes.is_ordered(game.boxes.size)
  claim result.is_for(game, outcomes, first)

  boxes = first.open_bonus_boxes(game)
  var divisor = 0, scores = List<List<Int>>()
  for box in 0..game.boxes.size {
    invariant divisor >= 0 and scores.size == position_of(boxes, box) <= box
    invariant every listed in scores { is_rising(listed) }
    invariant every earlier in 0..box {
      if has_box(boxes, earlier) {
        scores.get(position_of(boxes, earlier)) is some(listed)
          and listed == outcomes.scores(earlier)
      }
    }

    invariant every earlier in 0..box {
      if has_box(boxes, earlier) { divides_all(divisor, outcomes.scores(earlier)) }
    }

    proof positions_count_boxes(boxes, box)
    if not has_box(boxes, box) { continue }
    scores.push(copy outcomes.scores(box))
    spec before = divisor
    divisor = common_divisor(divisor, outcomes.scores(box))
    prove every earlier in 0..box {
      if has_box(boxes, earlier) { divides_all(divisor, outcomes.scores(earlier)) }
    } by {
      factor_divides_all(divisor, before, outcomes.scores(earlier))
    }
  }

  step = if divisor == 0 { 1 } else { divisor }  // It's 0 if nothing scores toward a bonus.
  Scale {
    boxes,
    step,
    target: first.needed.ceil_div(step),
    scores: scores.map(box => in_steps(box, step)),
  }
}

fn in_steps(scores: [Int], step: Int) -> List<Int> {
  claim if step > 0 and is_rising(scores) { is_rising(result) }
  claim if step > 0 and divides_all(step, scores) { is_in_steps(result, step, scores) }

  scores.map(points => points / step)
}

spec fn divides(divisor: Int, number: Int) -> Bool {
  if divisor == 0 { number == 0 } else { number % divisor == 0 }
}

spec fn divides_all(divisor: Int, numbers: [Int]) -> Bool {
  every number in numbers { divides(divisor, number) }
}

fn common_divisor(first: Int, others: [Int]) -> Int {
  claim if first >= 0 {
    result >= 0 and divides(result, first) and divides_all(result, others)
  }

  var divisor = first
  for number in others { divisor = divisor.gcd(number) }

  divisor
}

pub fn Scale.can_be_settled(self, number: Size) -> Bool {
  claim result == (@most(number, :filled) >= @target or @most(number, :open) < @target)

  (in_filled, in_open) = @highest(number)
  in_filled >= @target or in_open < @target
}

// The most steps that a stage's filled boxes can have scored, and that its open ones can score.
pub fn Scale.highest(self, number: Size) -> (Int, Int) {
  claim result.0 == @most(number, :filled) and result.1 == @most(number, :open)

  var in_filled = 0, in_open = 0
  for box, scores in @scores {
    steps = highest_of(scores)
    if (number >> box) & 1 == 1 { in_filled += steps } else { in_open += steps }
  }

  (in_filled, in_open)
}

// Packs the bits that say which of these boxes are filled.
pub spec fn stage_of(boxes: BoxSet, filled: BoxSet) -> Int {
  decreases boxes
  claim 0 <= result < 1 << (32 - boxes.trailing_zeros()) and result < 1 << 32

  if boxes == 0 { return 0 }
  prove (boxes & u32(boxes - 1)).trailing_zeros() > boxes.trailing_zeros()
  Int((filled >> boxes.trailing_zeros()) & 1) + 2 * stage_of(boxes & u32(boxes - 1), filled)
}

// Where a box comes among these.
pub spec fn position_of(boxes: BoxSet, box: Int) -> Int {
  decreases boxes
  claim result >= 0

  if boxes == 0 or boxes.trailing_zeros() >= box { return 0 }
  1 + position_of(boxes & u32(boxes - 1), box)
}

pub spec type Side = filled | open

pub spec fn side_of(number: Size, box: BoxId) -> Side {
  opaque
  if (number >> box) & 1 == 1 { :filled } else { :open }
}

// Says whether filling the nth box leads from one stage to the other.
pub spec fn Scale.fills(self, before: Size, box: Int, after: Size) -> Bool {
  0 <= box < @scores.size and side_of(before, box) == :open and after == before + (1 << box)
}

pub spec fn Scale.most(self, number: Size, side: Side) -> Int {
  most_in(self, number, side, @scores.size)
}

pub spec fn Scale.totals_fit(self, number: Size) -> Bool {
  @most(number, :filled) < 1 << 63 and @most(number, :open) < 1 << 63
}

// Says whether a stage's filled boxes, or some of its open ones, can add up to this many steps.
pub spec fn Scale.can_add(self, number: Size, side: Side, total: Int) -> Bool {
  can_add_in(self, number, side, @scores.size, total)
}

pub spec fn Scale.options(self, box: Int, side: Side) -> [Int] {
  scores = @scores.get(box) else return []
  if side == :open { [0] + scores } else { scores }
}

spec fn can_add_in(scale: Scale, number: Size, side: Side, boxes: Int, total: Int) -> Bool {
  decreases max(boxes, 0)

  if boxes <= 0 or boxes > scale.scores.size { return total == 0 }
  if side_of(number, boxes - 1) != side { return can_add_in(scale, number, side, boxes - 1, total) }
  any score in scale.options(boxes - 1, side) {
    can_add_in(scale, number, side, boxes - 1, total - score)
  }
}

spec fn most_in(scale: Scale, number: Size, side: Side, boxes: Int) -> Int {
  claim result >= 0

  if boxes <= 0 or boxes > scale.scores.size { return 0 }
  most_in(scale, number, side, boxes - 1)
    + if side_of(number, boxes - 1) == side { scale.top(boxes - 1) } else { 0 }
}

pub spec fn Scale.top(self, box: Int) -> Int {
  claim result >= 0 and every score in @options(box, :open) { 0 <= score <= result }

  scores = @scores.get(box) else return 0
  scores[scores.size - 1]
}

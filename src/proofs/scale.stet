// Lemmas about steps and stages.
part of scale

proof fn factor_divides_all(factor: Int, divisor: Int, numbers: [Int]) {
  claim if divides(factor, divisor) and divides_all(divisor, numbers) {
    divides_all(factor, numbers)
  }
}

pub proof fn other_boxes_keep_the_stage(boxes: BoxSet, a: BoxSet, b: BoxSet) {
  require a & boxes == b & boxes
  decreases boxes
  claim stage_of(boxes, a) == stage_of(boxes, b)

  if boxes != 0 { other_boxes_keep_the_stage(boxes & u32(boxes - 1), a, b) }
}

proof fn positions_count_boxes(boxes: BoxSet, box: BoxId) {
  decreases boxes
  claim position_of(boxes, box + 1) == position_of(boxes, box) + Int(has_box(boxes, box))

  if boxes != 0 {
    rest = boxes & u32(boxes - 1)
    positions_count_boxes(rest, box)
    prove rest == 0 or rest.trailing_zeros() > boxes.trailing_zeros()
  }
}

// Filling a bonus box sets its bit in the stage's number.
pub proof fn filling_sets_a_bit(boxes: BoxSet, filled: BoxSet, box: BoxId) {
  require has_box(boxes, box), not has_box(filled, box)
  decreases boxes

  spec position = position_of(boxes, box)
  claim position <= box - boxes.trailing_zeros()
  claim (stage_of(boxes, filled) >> position) & 1 == 0
  claim stage_of(boxes, with_box(filled, box)) == stage_of(boxes, filled) + (1 << position)

  rest = boxes & u32(boxes - 1)
  if boxes.trailing_zeros() == box {
    other_boxes_keep_the_stage(rest, filled, with_box(filled, box))
  } else {
    prove has_box(rest, box)
      and boxes.trailing_zeros() < box
      and rest.trailing_zeros() > boxes.trailing_zeros()
    filling_sets_a_bit(rest, filled, box)
    shifted_bit(stage_of(rest, filled), Int((filled >> boxes.trailing_zeros()) & 1), position - 1)
  }
}

proof fn shifted_bit(number: Size, low: Int, position: BoxId) {
  require 0 <= low <= 1
  claim ((low + 2 * number) >> (position + 1)) & 1 == (number >> position) & 1
}

pub proof fn no_box_is_filled_at_first(boxes: BoxSet, filled: BoxSet) {
  require boxes & filled == 0
  decreases boxes
  claim stage_of(boxes, filled) == 0

  if boxes != 0 { no_box_is_filled_at_first(boxes & u32(boxes - 1), filled) }
}

proof fn filling_changes_one_side(scale: Scale, before: Size, box: BoxId, after: Size) {
  require scale.fills(before, box, after)
  claim every other in 0..28 {
    side_of(after, other) == if other == box { :filled } else { side_of(before, other) }
  }

  prove every other in 0..28 {
    (after >> other) & 1 == if other == box { 1 } else { (before >> other) & 1 }
  } by bits
}

pub proof fn filling_stays_in_the_stages(scale: Scale, before: Size, box: BoxId, after: Size) {
  require scale.fills(before, box, after), before < 1 << scale.scores.size
  claim after < 1 << scale.scores.size
}

pub proof fn totals_are_bounded(scale: Scale, number: Size, side: Side, total: Int) {
  claim if scale.can_add(number, side, total) { 0 <= total <= scale.most(number, side) }
  claim scale.can_add(number, :open, 0)

  bounded_in(scale, number, side, scale.scores.size, total)
  nothing_in(scale, number, scale.scores.size)
}

proof fn bounded_in(scale: Scale, number: Size, side: Side, boxes: Size, total: Int) {
  require boxes <= scale.scores.size
  decreases boxes
  claim if can_add_in(scale, number, side, boxes, total) {
    0 <= total <= most_in(scale, number, side, boxes)
  }

  if boxes > 0 {
    bounded_in(scale, number, side, boxes - 1, total)
    prove every score in scale.options(boxes - 1, side) {
      if can_add_in(scale, number, side, boxes - 1, total - score) {
        0 <= total <= most_in(scale, number, side, boxes - 1) + scale.top(boxes - 1)
      }
    } by {
      bounded_in(scale, number, side, boxes - 1, total - score)
    }
  }
}

proof fn nothing_in(scale: Scale, number: Size, boxes: Size) {
  require boxes <= scale.scores.size
  claim can_add_in(scale, number, :open, boxes, 0)

  if boxes > 0 { nothing_in(scale, number, boxes - 1) }
}

pub proof fn the_first_stage_has_no_total(scale: Scale, total: Int) {
  claim scale.can_add(0, :filled, total) == (total == 0)
}

pub proof fn the_last_stage_has_nothing_open(scale: Scale) {
  spec last = (1 << scale.scores.size) - 1
  claim scale.most(last, :open) == 0
}

// The order in which boxes are added up makes no difference, so any of them can be taken out.
pub proof fn filling_moves_a_score(
  scale: Scale,
  before: Size,
  box: BoxId,
  after: Size,
  total: Int,
) {
  require scale.fills(before, box, after)
  claim scale.most(after, :filled) == scale.most(before, :filled) + scale.top(box)
  claim scale.most(before, :open) == scale.most(after, :open) + scale.top(box)
  claim scale.can_add(after, :filled, total)
    == any score in scale.options(box, :filled) { scale.can_add(before, :filled, total - score) }
  claim scale.can_add(before, :open, total)
    == any score in scale.options(box, :open) { scale.can_add(after, :open, total - score) }

  filling_changes_one_side(scale, before, box, after)
  take_out(scale, after, before, box, :filled, scale.scores.size, total)
  take_out(scale, before, after, box, :open, scale.scores.size, total)
  prove every score in scale.options(box, :filled) {
    if scale.can_add(before, :filled, total - score) { scale.can_add(after, :filled, total) }
  } by {
    put_in(scale, after, before, box, :filled, scale.scores.size, total, score)
  }

  prove every score in scale.options(box, :open) {
    if scale.can_add(after, :open, total - score) { scale.can_add(before, :open, total) }
  } by {
    put_in(scale, before, after, box, :open, scale.scores.size, total, score)
  }
}

// The box is on this side in the first stage and not in the second, which are otherwise the same.
spec fn differ_at(whole: Size, rest: Size, box: BoxId, side: Side) -> Bool {
  side_of(whole, box) == side and side_of(rest, box) != side and every other in 0..28 {
    other == box or side_of(whole, other) == side_of(rest, other)
  }
}

proof fn same_below(
  scale: Scale,
  whole: Size,
  rest: Size,
  box: BoxId,
  side: Side,
  boxes: Size,
  total: Int,
) {
  require differ_at(whole, rest, box, side), boxes <= box < scale.scores.size
  decreases boxes
  claim can_add_in(scale, whole, side, boxes, total) == can_add_in(scale, rest, side, boxes, total)

  if boxes > 0 {
    same_below(scale, whole, rest, box, side, boxes - 1, total)
    prove every score in scale.options(boxes - 1, side) {
      can_add_in(scale, whole, side, boxes - 1, total - score)
        == can_add_in(scale, rest, side, boxes - 1, total - score)
    } by {
      same_below(scale, whole, rest, box, side, boxes - 1, total - score)
    }
  }
}

proof fn put_in(
  scale: Scale,
  whole: Size,
  rest: Size,
  box: BoxId,
  side: Side,
  boxes: Size,
  total: Int,
  score: Int,
) {
  require differ_at(whole, rest, box, side),
    box < boxes <= scale.scores.size,
    scale.options(box, side).has(score)
  require can_add_in(scale, rest, side, boxes, total - score)
  decreases boxes
  claim can_add_in(scale, whole, side, boxes, total)

  last = boxes - 1
  if last == box {
    same_below(scale, whole, rest, box, side, last, total - score)
  } else if side_of(whole, last) != side {
    put_in(scale, whole, rest, box, side, last, total, score)
  } else if scale.options(last, side)
        .first_where(other => can_add_in(scale, rest, side, last, total - score - other))
      is some(other) {
    put_in(scale, whole, rest, box, side, last, total - other, score)
  }
}

proof fn take_out(
  scale: Scale,
  whole: Size,
  rest: Size,
  box: BoxId,
  side: Side,
  boxes: Size,
  total: Int,
) {
  require differ_at(whole, rest, box, side), box < boxes <= scale.scores.size
  decreases boxes
  claim if can_add_in(scale, whole, side, boxes, total) {
    any score in scale.options(box, side) { can_add_in(scale, rest, side, boxes, total - score) }
  }

  last = boxes - 1
  if last != box and side_of(whole, last) != side {
    take_out(scale, whole, rest, box, side, last, total)
  } else if scale.options(last, side)
        .first_where(other => can_add_in(scale, whole, side, last, total - other))
      is some(other) {
    if last == box {
      same_below(scale, whole, rest, box, side, last, total - other)
    } else {
      take_out(scale, whole, rest, box, side, last, total - other)
    }
  }
}

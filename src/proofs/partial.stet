// What some boxes can add up to, given the possible scores in each.
part of partial

// Each box has a score, and lists its lowest first and its highest last.
spec fn are_scores(boxes: [List<Int>]) -> Bool {
  every scores in boxes {
    scores.size > 0 and every score in scores { 0 <= scores[0] <= score <= scores[scores.size - 1] }
  }
}

// Says whether one score from each box can add up to this total.
spec fn can_add(boxes: [List<Int>], total: Int) -> Bool {
  scores = boxes.last() else return total == 0
  any score in scores { can_add(boxes[..boxes.size - 1], total - score) }
}

spec fn least_in(boxes: [List<Int>]) -> Int { boxes.sum(scores => scores.first() else 0) }

spec fn most_in(boxes: [List<Int>]) -> Int { boxes.sum(scores => scores.last() else 0) }

spec fn is_just_missed(boxes: [List<Int>], needed: Int, slack: Int) -> Bool {
  any short in 1..slack + 1 { can_add(boxes, needed - short) }
}

proof fn the_most_can_be_added(boxes: [List<Int>]) {
  require are_scores(boxes)
  claim can_add(boxes, most_in(boxes))

  if boxes.size > 0 { the_most_can_be_added(boxes[..boxes.size - 1]) }
}

proof fn totals_are_between(boxes: [List<Int>], total: Int) {
  require are_scores(boxes), can_add(boxes, total)
  decreases boxes.size
  claim least_in(boxes) <= total <= most_in(boxes)

  if boxes.last() is some(scores) {
    earlier = boxes[..boxes.size - 1]
    prove every score in scores {
      if can_add(earlier, total - score) { least_in(earlier) <= total - score <= most_in(earlier) }
    } by {
      totals_are_between(earlier, total - score)
    }
  }
}

proof fn one_more_box(boxes: [List<Int>], at: Size, needed: Int, slack: Int) {
  require at < boxes.size
  claim is_just_missed(boxes[..at + 1], needed, slack)
    == any score in boxes[at] { is_just_missed(boxes[..at], needed - score, slack) }
}

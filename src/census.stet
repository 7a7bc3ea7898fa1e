// Counts the different needs that needs.stet would list, without listing them. It makes the same
// marks, but 64 at a time, and drops a stage's once they're counted, so it takes a few megabytes.
import ./outcomes { highest_of }
import ./scale { Scale }

// Marks on some of the numbers of steps in a stage's range. The first bit is for `least`.
type Marks { least: Int, most: Int, words: List<u64> }

// The bonus boxes are dealt one by one into two piles, the filled and the open.
type Pile {
  // The most steps that they can score.
  highest: Int,

  // The needs that they can leave if they're filled, or can meet exactly if they're open.
  marks: Marks,
}

// `total` is the most that all the boxes can score. `count` starts with one need for each stage.
type Census { target: Int, total: Int, limit: Int, count: Int }

// Adds up the sizes of all the stages, but may stop once it's over the limit.
pub fn count_needs(scale: Scale, limit: Int) -> Int {
  (target, total) = (scale.target, scale.highest(0).1)
  var filled = Pile { highest: 0, marks: Marks(target, 0, total) }
  if 0 < target <= total { filled.marks.add(target) }
  var census = Census { target, total, limit, count: 1 << scale.scores.size }

  // Each box is added twice as often as the one before, and that takes a pass for each score.
  boxes = scale.scores.sorted_by(scores => -scores.size)
  census.add(boxes, filled, Pile { highest: 0, marks: Marks(target, total, 0) })
  census.count
}

// Counts the stages that come from each way of putting the remaining boxes in the two piles. If the
// filled ones leave no need, each of those stages has just the one that it started with.
fn Census.add(edit self, remaining: [List<Int>], filled: Pile, open: Pile) {
  if @count > @limit or filled.marks.words.all(word => word == 0) { return }
  if remaining.first() is some(scores) {
    @add(remaining[1..], filled.with_filled(scores, @target, @total), open)
    @add(remaining[1..], filled, open.with_open(scores, @target, @total))
  } else {
    can_be_settled = filled.highest >= @target or open.highest < @target
    @count += Int(can_be_settled) + count_different(filled.marks, open.marks) - 1
  }
}

fn Pile.with_filled(self, scores: [Int], target: Int, total: Int) -> Pile {
  highest = @highest + highest_of(scores)
  var marks = Marks(target, highest, total - highest)
  for score in between(scores, @marks.least - marks.most, @marks.most - marks.least) {
    marks.carry(@marks, score)
  }

  Pile { highest, marks }
}

// An open box may also score 0, as in needs.stet.
fn Pile.with_open(self, scores: [Int], target: Int, total: Int) -> Pile {
  highest = @highest + highest_of(scores)
  var marks = Marks(target, total - highest, highest)
  marks.carry(@marks, 0)
  for score in between(scores, marks.least, marks.most) { marks.add(score) }
  for score in between(scores, marks.least - @marks.most, marks.most - @marks.least) {
    marks.carry(@marks, -score)
  }

  Pile { highest, marks }
}

// The scores in least..=most. Where ranges are narrow, these are the few that can leave a mark.
fn between(scores: [Int], least: Int, most: Int) -> [Int] {
  rest = scores[scores.partition_point(score => score < least)..]
  rest[..rest.partition_point(score => score <= most)]
}

// Needs count as one up to each that can be scored, and after the last of those. Adding a mark to
// the run of unscored bits that it's in carries a 1 to the bit that ends the run.
fn count_different(left: Marks, scored: Marks) -> Int {
  var count = 0, carry: i128 = 0
  for at, ends in scored.words {
    sum = i128(~ends) + (left.words[at] & ~ends) + carry
    count += ((u64.wrap(sum) | left.words[at]) & ends).count_ones()
    carry = sum >> 64
  }

  count + Int(carry)
}

// For a stage whose filled and open boxes can score this much. None is marked yet.
fn Marks.new(target: Int, in_filled: Int, in_open: Int) -> Marks {
  (least, most) = (max(target - in_filled, 1), min(target, in_open))
  Marks { least, most, words: List.filled(max(most - least + 1, 0).ceil_div(64), u64(0)) }
}

fn Marks.add(edit self, steps: Int) {
  @words[(steps - @least) / 64] |= u64(1) << ((steps - @least) % 64)
}

// Marks each number if the source has a mark on the one that's this much higher.
fn Marks.carry(edit self, source: Marks, higher: Int) {
  offset = @least + higher - source.least
  (words, bits) = (offset.floor_div(64), offset.floor_mod(64))
  merge(edit @words, source.words, words, word => word >> bits)
  if bits > 0 {
    merge(edit @words, source.words, words + 1, word => word <<% (64 - bits))
  }

  // Clear the last word's bits that are past the range.
  if edit @words.last() is some(last) { last &= u64.max_value() >> (63 - (@most - @least) % 64) }
}

// Adds to each word the shifted bits of the source's word that's this much further on.
inline fn merge(edit words: [u64], source: [u64], further: Int, shift: fn(u64) -> u64) {
  (start, end) = (max(-further, 0), min(words.size, source.size - further))
  if start >= end { return }
  from = source[start + further..end + further]
  for at, edit word in words[start..end] { word |= shift(from[at]) }
}

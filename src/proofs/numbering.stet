// Why no two handfuls have the same number, and why they're listed in that order.
part of numbering

proof fn count_grows(faces: Int, fewer: Int, more: Int) {
  require faces > 0, fewer <= more
  claim count_of(faces, fewer) <= count_of(faces, more)
}

proof fn count_grows_with_faces(fewer: Int, more: Int, dice: Int) {
  require 0 <= fewer <= more
  claim count_of(fewer, dice) <= count_of(more, dice)
}

proof fn rank_is_in_range(handful: [u8], faces: Int) {
  require 0 <= faces <= handful.size
  claim 0 <= rank(handful, faces) < count_of(faces, dice_count(handful[..faces]))

  if faces > 0 {
    rank_is_in_range(handful, faces - 1)
    count_grows(faces, dice_count(handful[..faces - 1]), dice_count(handful[..faces]))
  }
}

// The fewer dice that show the last face, the lower the rank.
proof fn ranks_differ(a: [u8], b: [u8], faces: Int) {
  require 0 <= faces <= a.size, faces <= b.size
  require dice_count(a[..faces]) == dice_count(b[..faces]), rank(a, faces) == rank(b, faces)
  claim a[..faces] == b[..faces]

  if faces > 0 {
    (in_a, in_b) = (dice_count(a[..faces - 1]), dice_count(b[..faces - 1]))
    rank_is_in_range(a, faces - 1)
    if in_a < in_b { count_grows(faces, in_a, in_b - 1) }
    if in_b < in_a { count_grows(faces, in_b, in_a - 1) }
    ranks_differ(a, b, faces - 1)
  }
}

proof fn later_faces_rank_higher(a: [u8], b: [u8], faces: Int) {
  require 0 <= faces <= a.size, faces <= b.size, dice_count(a[..faces]) == dice_count(b[..faces])
  claim has_later_faces(a, b, faces) == (rank(a, faces) > rank(b, faces))

  if faces > 0 {
    (in_a, in_b) = (dice_count(a[..faces - 1]), dice_count(b[..faces - 1]))
    rank_is_in_range(a, faces - 1)
    if in_a < in_b { count_grows(faces, in_a, in_b - 1) }
    if in_b < in_a { count_grows(faces, in_b, in_a - 1) }
    if in_a == in_b { later_faces_rank_higher(a, b, faces - 1) }
  }
}

proof fn rank_ignores_later_faces(a: [u8], b: [u8], faces: Int) {
  require 0 <= faces <= a.size, faces <= b.size, a[..faces] == b[..faces]
  claim rank(a, faces) == rank(b, faces)

  if faces > 0 { rank_ignores_later_faces(a, b, faces - 1) }
}

// The handfuls that show only the first few faces come first.
proof fn low_faces_come_first(handful: [u8], few: Int, faces: Int) {
  require 0 <= few <= faces <= handful.size
  claim if every face in few..faces { handful[face] == 0 } {
    rank(handful, faces) == rank(handful, few)
      and dice_count(handful[..faces]) == dice_count(handful[..few])
  } else {
    rank(handful, faces) >= count_of(few, dice_count(handful[..faces]))
  }

  if few < faces {
    low_faces_come_first(handful, few, faces - 1)
    (lower, dice) = (dice_count(handful[..faces - 1]), dice_count(handful[..faces]))
    if handful[faces - 1] > 0 {
      rank_is_in_range(handful, faces - 1)
      count_grows(faces, lower, dice - 1)
      count_grows_with_faces(few, faces - 1, dice)
    }
  }
}

proof fn adding_a_highest_die(handful: [u8], larger: [u8], face: Int) {
  require 0 <= face < handful.size, adds_die(handful, face, larger)
  require every later in face + 1..handful.size { handful[later] == 0 }
  claim rank(larger, larger.size)
    == count_of(face, dice_count(handful) + 1) + rank(handful, handful.size)

  low_faces_come_first(handful, face + 1, handful.size)
  low_faces_come_first(larger, face + 1, larger.size)
  rank_ignores_later_faces(handful, larger, face)
}

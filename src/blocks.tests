import ./samples

test "each handful has its own place, and each link adds or takes away one outer die" {
  (faces, dice) = samples.shapes[each(0..samples.shapes.size)]
  numbering = Numbering(faces, dice)
  blocks = Blocks(numbering, List.filled_by(faces, face => F64(face)))
  expect blocks.places.sorted() == List.filled_by(numbering.handfuls.size, place => u32(place))

  var held = copy numbering.handfuls
  for number, place in blocks.places { held[place] = numbering.handfuls[number] }
  for is_upward in [true, false] {
    for run in if is_upward { blocks.upward } else { blocks.downward } {
      for link, start in run.links {
        own = Int(run.start) + link / run.links_each * run.size
        face = run.chances[link].to_int() else panic("each face's chance is its number")
        for at in 0..if is_upward { run.keeps } else { run.size } {
          var expected = copy held[own + at]
          expected[face] = if is_upward { expected[face] + 1 } else { expected[face] - 1 }
          expect held[start + at] == expected
        }
      }
    }
  }
}

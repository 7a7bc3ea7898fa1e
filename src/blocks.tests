import ./samples

test "each handful has its own place, and each link adds or takes away one outer die" {
  (faces, dice) = samples.shapes[each(0..samples.shapes.size)]
  numbering = Numbering(faces, dice)
  blocks = Blocks(numbering, List.filled_by(faces, face => F64(face)))
  expect blocks.places.sorted() == List.filled_by(numbering.handfuls.size, place => u32(place))

  var held = copy numbering.handfuls
  for number, place in blocks.places { held[place] = numbering.handfuls[number] }
  for is_upward in [true, false] {
    for run in if is_upward { blocks.upward } else { blocks.downward } {
      for link, start in run.links {
        own = Int(run.start) + link / run.links_each * run.size
        face = run.chances[link].to_int() else panic("each face's chance is its number")
        for at in 0..if is_upward { run.keeps } else { run.size } {
          var expected = copy held[own + at]
          expected[face] = if is_upward { expected[face] + 1 } else { expected[face] - 1 }
          expect held[start + at] == expected
        }
      }
    }
  }
}

test "blocks pass their check for dice of every small shape, and for the most dice" {
  set_time_limit(120s)
  (faces, dice) = each((each(1..=7), each(1..=7)), (each(1..=2), 62), (3, 20), (40, 2))
  (numbering, chances) = (Numbering(faces, dice), List.filled_by(faces, face => F64(face)))
  expect Blocks(numbering, chances).are_right(numbering, chances)
}

fn sample() -> (Numbering, List<F64>, Blocks) {
  (numbering, chances) = (Numbering(5, 4), List.filled_by(5, face => F64(face)))
  (numbering, chances, Blocks(numbering, chances))
}

test "the check of blocks finds a wrong place, link or chance, and a run that's missing" {
  (numbering, chances, right) = sample()
  var blocks = copy right
  match each(0..9) {
    0 => blocks.places.swap(3, 4)
    1 => blocks.inner_chances.swap(0, 1)
    2 => blocks.inner_link_chances.swap(0, 1)
    3 => blocks.upward[1] = Run { ..right.upward[1], chances: right.upward[1].chances.reversed() }
    4 => blocks.upward[1] = Run { ..right.upward[1], links: right.upward[1].links.reversed() }
    5 => blocks.downward[1] = Run {
      ..right.downward[1],
      chances: right.downward[1].chances.reversed(),
    }
    6 => blocks.downward[2] = Run { ..right.downward[2], links: right.downward[2].links.reversed() }
    7 => blocks.upward.truncate(3)
    else => _ = blocks.upward.remove(1)
  }

  expect right.are_right(numbering, chances) and not blocks.are_right(numbering, chances)
}

// Passes over every handful, a block at a time. Most of the program's time is spent here.
//
// The start of each block, up to six inner dice, is swept by unrolled code. That takes it in parts
// which fit in the processor's registers: positions 0..20 have up to three inner dice, 20..35 have
// four, 35..56 five and 56..84 six. Plain loops do the rest, and dice with under three faces.
import ./blocks { Blocks, Run, inner_faces }
import ./lanes { Lanes, add_times, lanes, raise, zeros }
import ./numbering { Numbering }

const unrolled_keeps = 56
const unrolled_size = 84

// Where one more inner die of each face leads from each position.
const plus_one: List<u32> = Numbering(inner_faces, 6).larger

// Where one fewer leads, or -1 if there's no such die.
const less_one: List<Int> = reverse_links(plus_one)

// Gives each keep the value of keeping it, and rolling the rest to make a hand.
//
// Rolling several dice is the same as rolling one at a time. So this is an average over the faces
// of a single die, and not over all the ways that the rest could fall.
pub simd fn value_keeps(blocks: Blocks, edit values: [Lanes]) {
  is_unrolled = blocks.inner.faces == inner_faces
  for run in reverse blocks.upward {
    (start, end) = (Int(run.start), run.end())
    done = if is_unrolled { unrolled_keeps } else { 0 }
    if run.keeps > done {
      average_rest(blocks, run, done, edit values[start..end], values[end..])
    }

    if not is_unrolled { continue }

    chances = blocks.inner_chances
    match run.keeps {
      1 => average_run<1, 4>(run, chances, edit values[start..end], values[end..])
      4 => average_run<4, 10>(run, chances, edit values[start..end], values[end..])
      10 => average_run<10, 20>(run, chances, edit values[start..end], values[end..])
      20 => average_run<20, 35>(run, chances, edit values[start..end], values[end..])
      35 => average_run<35, 56>(run, chances, edit values[start..end], values[end..])
      else => average_run<56, 84>(run, chances, edit values[start..end], values[end..])
    }
  }
}

// Raises each handful's value to that of its best part.
//
// The best part of a handful is the whole, or else the best part of what's left without one die.
pub simd fn choose_keeps(blocks: Blocks, edit values: [Lanes]) {
  is_unrolled = blocks.inner.faces == inner_faces
  for run in blocks.downward {
    (start, end) = (Int(run.start), run.end())
    if is_unrolled {
      match run.size {
        1 => choose_run<1>(run, values[..start], edit values[start..end])
        4 => choose_run<4>(run, values[..start], edit values[start..end])
        10 => choose_run<10>(run, values[..start], edit values[start..end])
        20 => choose_run<20>(run, values[..start], edit values[start..end])
        35 => choose_run<35>(run, values[..start], edit values[start..end])
        56 => choose_run<56>(run, values[..start], edit values[start..end])
        else => choose_run<84>(run, values[..start], edit values[start..end])
      }
    }

    done = if is_unrolled { unrolled_size } else { 0 }
    if run.size > done {
      choose_rest(blocks, run, done, values[..start], edit values[start..end])
    }
  }
}

// Passes a small count as a literal, so that the loops over it are unrolled.
inline fn with_literal(count: u32, work: fn(Int)) {
  match count {
    1 => work(1)
    2 => work(2)
    3 => work(3)
    4 => work(4)
    else => work(count)
  }
}

simd fn average_run<keeps, size>(run: Run, chances: [F64], edit own: [Lanes], later: [Lanes]) {
  inner = [chances[0], chances[1], chances[2]]
  stride = if size < unrolled_size { size } else { Int(run.size) }
  with_literal(run.links_each, count => {
    outer = run.chances[..count]
    for at in reverse 0..Int(run.blocks) {
      edit block = own[at * stride..at * stride + size]
      links = run.links[at * count..at * count + count]
      if keeps > 35 { average_part<35, 21>(edit block, inner, later, links, outer) }
      if keeps > 20 { average_part<20, 15>(edit block, inner, later, links, outer) }
      if keeps >= 20 {
        average_part<0, 20>(edit block, inner, later, links, outer)
      } else {
        average_part<0, keeps>(edit block, inner, later, links, outer)
      }
    }
  })
}

inline fn average_part<first, n>(
  edit block: [Lanes],
  inner: [F64; inner_faces],
  later: [Lanes],
  links: [u32],
  outer: [F64],
) {
  var sums = [zeros; n]
  for link in 0..outer.size {
    at = Int(links[link]) + first
    larger = later[at..at + n]
    for i in 0..n { add_times(edit sums[i], outer[link], larger[i]) }
  }

  for i in reverse 0..n {
    for face in 0..inner_faces {
      at = Int(plus_one[(first + i) * inner_faces + face])
      larger = if at < first + n { sums[at - first] } else { block[at] }
      add_times(edit sums[i], inner[face], larger)
    }

    block[first + i] = sums[i]
  }
}

simd fn average_rest(blocks: Blocks, run: Run, first: Size, edit own: [Lanes], later: [Lanes]) {
  for at in 0..run.blocks {
    edit block = own.chunk(at, run.size)
    links = run.links.chunk(at, run.links_each)
    for i in reverse first..run.keeps {
      var sum = zeros
      for link, start in links { add_times(edit sum, run.chances[link], later[start + i]) }
      for face, larger in blocks.inner.plus_one(i) {
        add_times(edit sum, blocks.inner_chances[face], block[larger])
      }

      block[i] = sum
    }
  }
}

simd fn choose_run<size>(run: Run, earlier: [Lanes], edit own: [Lanes]) {
  stride = if size < unrolled_size { size } else { Int(run.size) }
  with_literal(run.links_each, count => {
    for at in 0..Int(run.blocks) {
      edit block = own[at * stride..at * stride + size]
      links = run.links[at * count..at * count + count]
      if size >= 20 {
        choose_part<0, 20>(edit block, earlier, links, count)
      } else {
        choose_part<0, size>(edit block, earlier, links, count)
      }

      if size > 20 { choose_part<20, 15>(edit block, earlier, links, count) }
      if size > 35 { choose_part<35, 21>(edit block, earlier, links, count) }
      if size > 56 { choose_part<56, 28>(edit block, earlier, links, count) }
    }
  })
}

inline fn choose_part<first, n>(edit block: [Lanes], earlier: [Lanes], links: [u32], count: Int) {
  var best = [zeros; n]
  for i in 0..n { best[i] = block[first + i] }
  for link in 0..count {
    at = Int(links[link]) + first
    smaller = earlier[at..at + n]
    for i in 0..n { raise(edit best[i], smaller[i]) }
  }

  for i in 0..n {
    for face in 0..inner_faces {
      at = less_one[(first + i) * inner_faces + face]
      if at >= 0 {
        raise(edit best[i], if at >= first { best[at - first] } else { block[at] })
      }
    }

    block[first + i] = best[i]
  }
}

simd fn choose_rest(blocks: Blocks, run: Run, first: Size, earlier: [Lanes], edit own: [Lanes]) {
  for at in 0..run.blocks {
    edit block = own.chunk(at, run.size)
    links = run.links.chunk(at, run.links_each)
    for i in first..run.size {
      var best = block[i]
      for start in links { raise(edit best, earlier[start + i]) }
      for smaller in blocks.inner.less_one(i) { raise(edit best, block[smaller]) }
      block[i] = best
    }
  }
}

fn reverse_links(links: [u32]) -> List<Int> {
  var reversed = List.filled(unrolled_size * inner_faces, -1)
  for at, larger in links {
    reversed[Int(larger) * inner_faces + at % inner_faces] = at / inner_faces
  }

  reversed
}

// Passes over every handful, a block at a time. Most of the program's time is spent here.
//
// The start of each block, up to six inner dice, is swept by unrolled code. That takes it in parts
// which fit in the processor's registers: positions 0..20 have up to three inner dice, 20..35 have
// four, 35..56 five and 56..84 six. Plain loops do the rest, and dice with under three faces.
part proofs/sweeps

import ./blocks { Blocks, Run, inner_faces, is_chance, plus_one }
import ./handful { adds_die, dice_count }
import ./lanes { Lanes, add, add_times, lanes, raise, zeros }
import ./numbering { fewer_dice_come_first }
import ./reroll { Reroll }
import ./setup { Setup }

const unrolled_keeps = 56
const unrolled_size = 84

// Where one fewer inner die of each face leads from each position, or -1 if there's no such die.
const less_one: List<Int> = reverse_links(plus_one)

// Gives each keep the value of keeping it, and rolling the rest to make a hand.
//
// Rolling several dice is the same as rolling one at a time. So this is an average over the faces
// of a single die, and not over all the ways that the rest could fall.
pub simd fn value_keeps(setup: Setup, edit values: [Lanes]) {
  require values.size == setup.blocks.places.size
  claim Reroll { setup, hands: old values }.is_averaged(values)

  blocks = setup.blocks
  reroll: ProofOnly<Reroll> = proof_only(Reroll { setup, hands: values })
  prove are_done(reroll, values, blocks.end_of_runs(blocks.upward.size), values.size) by {
    prove every place in blocks.end_of_runs(blocks.upward.size)..values.size {
      is_done(reroll, values, place)
    } by {
      hands_are_done(reroll, place)
    }
  }

  done = if blocks.inner.faces == inner_faces { unrolled_keeps } else { 0 }
  chances = blocks.inner_chances
  for at, run in reverse blocks.upward {
    invariant stays_done(reroll, reroll.hands, values)
    invariant are_done(reroll, values, blocks.end_of_runs(at), values.size)

    proof run_is_upward(reroll, run)
    if run.keeps > done { average_rest(blocks, run, done, edit values, reroll) }
    if done > 0 { average_start(run, chances, edit values, reroll) }
    proof blocks_fill_the_run(reroll, values, run, run.blocks)
  }

  proof all_are_averaged(reroll, values)
}

// Raises each handful's value to that of its best part.
//
// The best part of a handful is the whole, or else the best part of what's left without one die.
pub simd fn choose_keeps(blocks: Blocks, edit values: [Lanes]) {
  var best = Best {}
  build_up(blocks, edit best, edit values)
}

// Does the same, but adds up the hands' values in place of storing them. `weights` is by place.
pub simd fn total_of_best(blocks: Blocks, weights: [F64], edit values: [Lanes]) -> Lanes {
  var total = Total { weights }
  build_up(blocks, edit total, edit values)
  add(edit total.sums[0], total.sums[1])
  total.sums[0]
}

// Moves the chance of each keep on to the hands that it's rolled into, a die at a time. What the
// hands had is overwritten.
pub simd fn roll(blocks: Blocks, edit chances: [Lanes]) {
  var rolling = Rolling {}
  build_up(blocks, edit rolling, edit chances)
}

// A sweep that builds each handful's value from those with one die fewer.
pub trait Building {
  // The value that a handful starts with, given what's stored at its place.
  start(self, stored: Lanes, place: Int, is_hand: Bool) -> Lanes

  // Takes in the value of a handful that lacks a die, whose face has this chance.
  absorb(self, edit value: Lanes, chance: F64, smaller: Lanes)

  // No other handful is built on a hand, so its value needn't be stored. `parity` is 0 or 1, and
  // mostly differs from the last hand's.
  finish_hand(edit self, edit stored: Lanes, value: Lanes, place: Int, parity: Int)
}

type Best {}

Best is Building {
  inline fn start(self, stored: Lanes, _place: Int, _is_hand: Bool) -> Lanes { stored }

  inline fn absorb(self, edit value: Lanes, _chance: F64, smaller: Lanes) {
    raise(edit value, smaller)
  }

  inline fn finish_hand(edit self, edit stored: Lanes, value: Lanes, _place: Int, _parity: Int) {
    stored = value
  }
}

// Hands go to the two sums by their parity, so that an addition needn't wait for the last.
type Total { weights: [F64], sums: [Lanes; 2] = [zeros; 2] }

Total is Building {
  inline fn start(self, stored: Lanes, _place: Int, _is_hand: Bool) -> Lanes { stored }

  inline fn absorb(self, edit value: Lanes, _chance: F64, smaller: Lanes) {
    raise(edit value, smaller)
  }

  inline fn finish_hand(edit self, edit _stored: Lanes, value: Lanes, place: Int, parity: Int) {
    add_times(edit @sums[parity], @weights[place], value)
  }
}

type Rolling {}

Rolling is Building {
  inline fn start(self, stored: Lanes, _place: Int, is_hand: Bool) -> Lanes {
    if is_hand { zeros } else { stored }
  }

  inline fn absorb(self, edit value: Lanes, chance: F64, smaller: Lanes) {
    add_times(edit value, chance, smaller)
  }

  inline fn finish_hand(edit self, edit stored: Lanes, value: Lanes, _place: Int, _parity: Int) {
    stored = value
  }
}

pub inline fn build_up<B: Building>(blocks: Blocks, edit job: B, edit values: [Lanes]) {
  require values.size == blocks.places.size

  done = if blocks.inner.faces == inner_faces { unrolled_size } else { 0 }
  chances = blocks.inner_chances
  for run in blocks.downward {
    if done > 0 {
      match run.size {
        1 => build_run<B, 0, 1>(run, chances, edit job, edit values)
        4 => build_run<B, 1, 4>(run, chances, edit job, edit values)
        10 => build_run<B, 4, 10>(run, chances, edit job, edit values)
        20 => build_run<B, 10, 20>(run, chances, edit job, edit values)
        35 => build_run<B, 20, 35>(run, chances, edit job, edit values)
        56 => build_run<B, 35, 56>(run, chances, edit job, edit values)
        84 => build_run<B, 56, 84>(run, chances, edit job, edit values)
        else => build_run<B, 84, 84>(run, chances, edit job, edit values)
      }
    }

    if run.size > done { build_rest(blocks, run, done, edit job, edit values) }
  }
}

// Passes a small count as a literal, so that the loops over it are unrolled.
inline fn with_literal(count: Int, work: fn(Int)) {
  match count {
    1 => work(1)
    2 => work(2)
    3 => work(3)
    4 => work(4)
    else => work(count)
  }
}

// Does the part of each block that unrolled code handles.
inline fn average_start(run: Run, chances: [F64], edit values: [Lanes], reroll: ProofOnly<Reroll>) {
  proved require can_unroll(reroll, run, chances) and is_ready(reroll, values, run)
  proved require are_blocks_done(reroll, values, run, 0, run.blocks, min(unrolled_keeps, run.keeps))
  claim stays_done(reroll, old values, values)
    and are_blocks_done(reroll, values, run, 0, run.blocks, 0)

  match run.keeps {
    1 => average_run<1, 4>(run, chances, edit values, reroll)
    4 => average_run<4, 10>(run, chances, edit values, reroll)
    10 => average_run<10, 20>(run, chances, edit values, reroll)
    20 => average_run<20, 35>(run, chances, edit values, reroll)
    35 => average_run<35, 56>(run, chances, edit values, reroll)
    else => average_run<56, 84>(run, chances, edit values, reroll)
  }
}

// Works on the first `keeps` positions of each block, and reads the first `size`.
simd fn average_run<keeps, size>(
  run: Run,
  chances: [F64],
  edit values: [Lanes],
  reroll: ProofOnly<Reroll>,
) {
  require run.reach <= values.size, keeps <= run.shared, chances.size == inner_faces
  require if keeps < unrolled_keeps { size == run.size } else { size <= run.size }
  proved require can_unroll(reroll, run, chances) and is_ready(reroll, values, run)
  proved require are_blocks_done(reroll, values, run, 0, run.blocks, keeps)
  claim stays_done(reroll, old values, values)
    and are_blocks_done(reroll, values, run, 0, run.blocks, 0)

  inner = [chances[0], chances[1], chances[2]]
  stride = if keeps < unrolled_keeps { size } else { run.size }
  proof run_is_unrolled(reroll, run, inner, chances)
  with_literal(run.links_each, count => {
    for at in reverse 0..run.blocks {
      average_block<keeps>(run, at, stride, count, inner, edit values, reroll)
    }
  })
}

inline fn average_block<keeps>(
  run: Run,
  at: Int,
  stride: Int,
  count: Int,
  inner: [F64; inner_faces],
  edit values: [Lanes],
  reroll: ProofOnly<Reroll>,
) {
  proved require 0 <= at < run.blocks
    and stride == run.size
    and count == run.links_each
    and keeps <= run.keeps
  proved require are_unrolled(reroll, run, inner) and is_partway(reroll, values, run, at + 1, keeps)
  claim stays_done(reroll, old values, values) and is_partway(reroll, values, run, at, keeps)

  start = run.start + at * stride
  links = run.links[at * count..at * count + count]
  outer = run.chances[..count]
  prove is_unrolled(reroll, run, start, inner, links, outer)
    and is_block_done(reroll, values, run, start, keeps)
  if keeps > 35 {
    average_part<35, 21>(edit values, start, inner, links, outer, run, reroll)
  }

  if keeps > 20 {
    average_part<20, 15>(edit values, start, inner, links, outer, run, reroll)
  }

  if keeps >= 20 {
    average_part<0, 20>(edit values, start, inner, links, outer, run, reroll)
  } else {
    average_part<0, keeps>(edit values, start, inner, links, outer, run, reroll)
  }
}

// Works on n positions of the block that's at `start`.
inline fn average_part<first, n>(
  edit values: [Lanes],
  start: Int,
  inner: [F64; inner_faces],
  links: [u32],
  outer: [F64],
  run: Run,
  reroll: ProofOnly<Reroll>,
) {
  proved require first + n <= min(run.keeps, unrolled_keeps)
    and is_unrolled(reroll, run, start, inner, links, outer)
  proved require is_ready(reroll, values, run)
    and is_block_done(reroll, values, run, start, first + n)
  claim stays_done(reroll, old values, values) and is_block_done(reroll, values, run, start, first)

  var sums = [zeros; n]
  prove every i in 0..n { is_sum(reroll, sums[i], start + first + i, 0) }

  for link, chance in outer {
    invariant every i in 0..n { is_sum(reroll, sums[i], start + first + i, link) }

    for i in 0..n {
      larger = Int(links[link]) + first + i
      add_term(
        edit sums[i],
        chance,
        values[larger],
        proof_only(Term { place: start + first + i, number: link, larger }),
        reroll,
      )
    }
  }

  for i in reverse 0..n {
    invariant stays_done(reroll, old values, values)
      and is_block_done(reroll, values, run, start, first + i)
    invariant every j in i..n { is_average(reroll, sums[j], start + first + j) }

    var sum = sums[i]
    for face in 0..inner_faces {
      invariant is_sum_so_far(reroll, sum, start + first + i, outer.size + face)

      at = Int(plus_one[(first + i) * inner_faces + face])
      larger = if at < first + n { sums[at - first] } else { values[start + at] }
      add_term(
        edit sum,
        inner[face],
        larger,
        proof_only(
          Term { place: start + first + i, number: outer.size + face, larger: start + at }
        ),
        reroll,
      )
    }

    sums[i] = sum
    values[start + first + i] = sum
  }
}

inline fn add_term(
  edit sum: Lanes,
  chance: F64,
  larger: Lanes,
  term: ProofOnly<Term>,
  reroll: ProofOnly<Reroll>,
) {
  proved require is_term(reroll, term.place, term.number, term.larger, chance)
  proved require is_sum(reroll, sum, term.place, term.number)
    and is_average(reroll, larger, term.larger)
  claim is_sum_so_far(reroll, sum, term.place, term.number + 1)

  spec before = sum
  add_times(edit sum, chance, larger)
  proof one_more_term(reroll, term.place, term.number, term.larger, chance, larger, before, sum)
}

simd fn average_rest(
  blocks: Blocks,
  run: Run,
  first: Size,
  edit values: [Lanes],
  reroll: ProofOnly<Reroll>,
) {
  proved require identical(blocks, reroll.setup.blocks)
    and is_upward(reroll, run)
    and first <= run.keeps
  proved require is_ready(reroll, values, run)
    and are_blocks_done(reroll, values, run, 0, run.blocks, run.keeps)
  claim stays_done(reroll, old values, values)
    and are_blocks_done(reroll, values, run, 0, run.blocks, first)

  for at in 0..run.blocks {
    invariant stays_done(reroll, old values, values)
      and are_blocks_done(reroll, values, run, 0, at, first)

    start = run.start + at * run.size
    links = run.links.chunk(at, run.links_each)
    prove is_linked(reroll, run, start, links)
      and is_block_done(reroll, values, run, start, run.keeps)
    spec earlier = values
    for i in reverse first..run.keeps {
      invariant stays_done(reroll, earlier, values) and is_block_done(reroll, values, run, start, i)

      var sum = zeros
      proof no_terms(reroll, start + i)
      for link, other in links {
        invariant is_sum_so_far(reroll, sum, start + i, link)

        add_term(
          edit sum,
          run.chances[link],
          values[other + i],
          proof_only(Term { place: start + i, number: link, larger: other + i }),
          reroll,
        )
      }

      for face, larger in blocks.inner.plus_one(i) {
        invariant is_sum_so_far(reroll, sum, start + i, links.size + face)

        prove is_inner_term(reroll, run, start, i, face, larger)
        add_term(
          edit sum,
          blocks.inner_chances[face],
          values[start + larger],
          proof_only(Term { place: start + i, number: links.size + face, larger: start + larger }),
          reroll,
        )
      }

      values[start + i] = sum
    }

    proof blocks_stay_done(reroll, earlier, values, run, 0, at, first)
  }
}

// Works on the first `size` positions of each block, of which the first `keeps` are keeps.
simd fn build_run<B: Building, keeps, size>(
  run: Run,
  chances: [F64],
  edit job: B,
  edit values: [Lanes],
) {
  require run.reach <= values.size, size <= run.shared, chances.size == inner_faces
  require if keeps < size { size == run.size } else { size <= run.size }

  inner = [chances[0], chances[1], chances[2]]
  stride = if keeps < size { size } else { run.size }
  with_literal(run.links_each, count => {
    for at in 0..run.blocks {
      block = Block {
        start: run.start + at * stride,
        links: run.links[at * count..at * count + count],
        outer: run.chances[at * count..at * count + count],
        inner,
      }

      if size >= 20 {
        build_part<B, 0, 20, keeps>(block, count, edit job, edit values)
      } else {
        build_part<B, 0, size, keeps>(block, count, edit job, edit values)
      }

      if size > 20 {
        build_part<B, 20, 15, keeps>(block, count, edit job, edit values)
      }

      if size > 35 {
        build_part<B, 35, 21, keeps>(block, count, edit job, edit values)
      }

      if size > 56 {
        build_part<B, 56, 28, keeps>(block, count, edit job, edit values)
      }
    }
  })
}

// Where a block starts, where its linked blocks do, and the chances of the faces.
type Block { start: Int, links: [u32], outer: [F64], inner: [F64; inner_faces] }

inline fn build_part<B: Building, first, n, keeps>(
  block: Block,
  count: Int,
  edit job: B,
  edit values: [Lanes],
) {
  var built = [zeros; n]
  for i in 0..n {
    place = block.start + first + i
    built[i] = job.start(values[place], place, first + i >= keeps)
  }

  for link in 0..count {
    for i in 0..n {
      job.absorb(edit built[i], block.outer[link], values[Int(block.links[link]) + first + i])
    }
  }

  for i in 0..n {
    for face in 0..inner_faces {
      at = less_one[(first + i) * inner_faces + face]
      if at < 0 { continue }
      smaller = if at >= first { built[at - first] } else { values[block.start + at] }
      job.absorb(edit built[i], block.inner[face], smaller)
    }

    place = block.start + first + i
    if first + i < keeps {
      values[place] = built[i]
    } else {
      job.finish_hand(edit values[place], built[i], place, i % 2)
    }
  }
}

simd fn build_rest<B: Building>(
  blocks: Blocks,
  run: Run,
  first: Size,
  edit job: B,
  edit values: [Lanes],
) {
  inner = blocks.inner
  for at in 0..run.blocks {
    start = run.start + at * run.size
    links = run.links.chunk(at, run.links_each)
    outer = run.chances.chunk(at, run.links_each)
    for i in first..run.size {
      var built = job.start(values[start + i], start + i, i >= run.keeps)
      for link, other in links { job.absorb(edit built, outer[link], values[other + i]) }
      for link in inner.smaller_starts[i]..inner.smaller_starts[i + 1] {
        job.absorb(edit built, blocks.inner_link_chances[link], values[start + inner.smaller[link]])
      }

      if i < run.keeps {
        values[start + i] = built
      } else {
        job.finish_hand(edit values[start + i], built, start + i, 0)
      }
    }
  }
}

fn reverse_links(links: [u32]) -> List<Int> {
  var reversed = List.filled(unrolled_size * inner_faces, -1)
  for at, larger in links {
    reversed[Int(larger) * inner_faces + at % inner_faces] = at / inner_faces
  }

  reversed
}

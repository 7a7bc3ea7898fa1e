// Why `value_keeps` gives every keep its average. A place is done once it has its handful's
// average. Each write leaves a place done, so what's been done stays done.
part of sweeps

spec fn held(reroll: Reroll, place: Int) -> [u8] {
  number = reroll.setup.blocks.numbers.get(place) else return []
  reroll.setup.numbering.handfuls.get(number) else []
}

spec fn is_average(reroll: Reroll, value: Lanes, place: Int) -> Bool {
  opaque
  every lane in 0..lanes {
    identical(value[lane], reroll.average(lane, held(reroll, place)))
  }
}

spec fn is_sum(reroll: Reroll, sum: Lanes, place: Int, terms: Int) -> Bool {
  opaque
  every lane in 0..lanes {
    identical(sum[lane], reroll.sum(lane, held(reroll, place), terms))
  }
}

// With a term for every face, a sum is the average.
spec fn is_sum_so_far(reroll: Reroll, sum: Lanes, place: Int, terms: Int) -> Bool {
  is_sum(reroll, sum, place, terms)
    and (terms == 0 or terms != reroll.setup.game.faces.size or is_average(reroll, sum, place))
}

spec data Term { place: Int, number: Int, larger: Int }

spec fn is_done(reroll: Reroll, values: [Lanes], place: Int) -> Bool {
  0 <= place < values.size and is_average(reroll, values[place], place)
}

spec fn are_done(reroll: Reroll, values: [Lanes], start: Int, end: Int) -> Bool {
  every place in start..end { is_done(reroll, values, place) }
}

spec fn stays_done(reroll: Reroll, before: [Lanes], values: [Lanes]) -> Bool {
  values.size == before.size and every place in 0..values.size {
    if is_done(reroll, before, place) { is_done(reroll, values, place) }
  }
}

// The keep at `place` gets this term from the handful at `larger`, with this chance.
spec fn is_term(reroll: Reroll, place: Int, term: Int, larger: Int, chance: F64) -> Bool {
  opaque
  face = reroll.face_of(term)
  term >= 0
    and dice_count(held(reroll, place)) < reroll.setup.game.dice
    and held(reroll, place).size == reroll.setup.game.faces.size
    and adds_die(held(reroll, place), face, held(reroll, larger))
    and reroll.setup.face_chances.get(face) is some(expected)
    and identical(chance, expected)
}

// What a sweep needs to know about the block that's at `start`.
spec fn is_linked(reroll: Reroll, run: Run, start: Int, links: [u32]) -> Bool {
  blocks = reroll.setup.blocks
  links.size == run.links_each
    and links.size <= run.chances.size
    and links.size + blocks.inner.faces == reroll.setup.game.faces.size
    and blocks.inner_chances.size == blocks.inner.faces
    and run.keeps * blocks.inner.faces <= blocks.inner.larger.size
    and 0 <= start
    and run.keeps < run.size
    and (every at in 0..run.keeps {
      every link, other in links {
        run.end() <= other
          and other + at < blocks.places.size
          and is_term(reroll, start + at, link, other + at, run.chances[link])
      }
    })
    and every at in 0..run.keeps {
      every face in 0..blocks.inner.faces {
        is_inner_term(
          reroll,
          run,
          start,
          at,
          face,
          blocks.inner.larger[at * blocks.inner.faces + face],
        )
      }
    }
}

spec fn is_inner_term(
  reroll: Reroll,
  run: Run,
  start: Int,
  at: Int,
  face: Int,
  larger: Int,
) -> Bool {
  at < larger < run.size
    and reroll.setup.blocks.inner_chances.get(face) is some(chance)
    and is_term(reroll, start + at, run.links_each + face, start + larger, chance)
}

spec fn is_upward(reroll: Reroll, run: Run) -> Bool {
  run.shared == run.keeps and run.keeps < run.size and every at in 0..run.blocks {
    (at + 1) * run.links_each <= run.links.size
      and is_linked(
        reroll,
        run,
        run.start + at * run.size,
        run.links[at * run.links_each..(at + 1) * run.links_each],
      )
  }
}

spec fn can_unroll(reroll: Reroll, run: Run, chances: [F64]) -> Bool {
  is_upward(reroll, run)
    and reroll.setup.blocks.inner.faces == inner_faces
    and identical(chances, reroll.setup.blocks.inner_chances[..])
}

// Like `is_linked`, for the arguments and the table that the unrolled code has.
spec fn is_unrolled(
  reroll: Reroll,
  run: Run,
  start: Int,
  inner: [F64; inner_faces],
  links: [u32],
  outer: [F64],
) -> Bool {
  opaque
  links.size == outer.size
    and outer.size + inner_faces == reroll.setup.game.faces.size
    and (every at in 0..run.keeps {
      every link, other in links {
        run.end() <= other
          and other + at < reroll.setup.blocks.places.size
          and is_term(reroll, start + at, link, other + at, outer[link])
      }
    })
    and every at in 0..min(run.keeps, unrolled_keeps) {
      every face in 0..inner_faces {
        at < plus_one[at * inner_faces + face] < run.size
          and is_term(
            reroll,
            start + at,
            outer.size + face,
            start + plus_one[at * inner_faces + face],
            inner[face],
          )
      }
    }
}

spec fn are_unrolled(reroll: Reroll, run: Run, inner: [F64; inner_faces]) -> Bool {
  opaque
  count = run.links_each
  every at in 0..run.blocks {
    at * count + count <= run.links.size
      and count <= run.chances.size
      and is_unrolled(
        reroll,
        run,
        run.start + at * run.size,
        inner,
        run.links[at * count..at * count + count],
        run.chances[..count],
      )
  }
}

// The places that come after the run are done.
spec fn is_ready(reroll: Reroll, values: [Lanes], run: Run) -> Bool {
  values.size == reroll.setup.blocks.places.size
    and are_done(reroll, values, run.end(), values.size)
}

// These blocks of the run are done, from this position on.
spec fn are_blocks_done(
  reroll: Reroll,
  values: [Lanes],
  run: Run,
  first_block: Int,
  end_block: Int,
  first: Int,
) -> Bool {
  every at in first_block..end_block {
    is_block_done(reroll, values, run, run.start + at * run.size, first)
  }
}

// The blocks from `at` on are done, and the earlier ones have just their first `keeps` to do.
spec fn is_partway(reroll: Reroll, values: [Lanes], run: Run, at: Int, keeps: Int) -> Bool {
  opaque
  is_ready(reroll, values, run)
    and are_blocks_done(reroll, values, run, 0, at, keeps)
    and are_blocks_done(reroll, values, run, at, run.blocks, 0)
}

spec fn is_block_done(reroll: Reroll, values: [Lanes], run: Run, start: Int, first: Int) -> Bool {
  are_done(reroll, values, start + first, start + run.size)
}

proof fn no_terms(reroll: Reroll, place: Int) { claim is_sum(reroll, zeros, place, 0) }

proof fn one_more_term(
  reroll: Reroll,
  place: Int,
  term: Int,
  larger: Int,
  chance: F64,
  value: Lanes,
  before: Lanes,
  sum: Lanes,
) {
  require is_term(reroll, place, term, larger, chance), is_average(reroll, value, larger)
  require is_sum(reroll, before, place, term)
  require every lane in 0..lanes {
    identical(sum[lane], chance.mul_add(value[lane], before[lane]))
  }

  claim is_sum(reroll, sum, place, term + 1)
  claim if term + 1 == reroll.setup.game.faces.size { is_average(reroll, sum, place) }
}

proof fn link_is_term(reroll: Reroll, place: Int, term: Size, larger: Int, chance: F64) {
  spec setup = reroll.setup

  require 0 <= reroll.face_of(term) < 1 << 60, 0 <= place < 1 << 60, 0 <= larger < 1 << 60
  require setup.blocks.leads(setup.numbering, place, reroll.face_of(term), larger)
  require is_chance(chance, setup.face_chances, reroll.face_of(term))

  claim is_term(reroll, place, term, larger, chance) and larger < setup.blocks.places.size

  fewer_dice_come_first(held(reroll, place), setup.game.dice)
}

proof fn hands_are_done(reroll: Reroll, place: Int) {
  spec setup = reroll.setup

  require reroll.hands.size == setup.blocks.places.size, 0 <= place < 1 << 60
  require setup.blocks.is_hand_at(setup.numbering, place)

  claim is_done(reroll, reroll.hands, place)

  fewer_dice_come_first(held(reroll, place), setup.game.dice)
}

proof fn block_is_linked(reroll: Reroll, run: Run, start: Size, links: [u32]) {
  spec setup = reroll.setup
  spec blocks = setup.blocks

  require links.size == run.links_each, blocks.links_up(setup.numbering, setup.face_chances, run)
  require blocks.is_block(setup.numbering, start, run.keeps, run.size, links),
    every other in links { other >= run.end() }

  claim is_linked(reroll, run, start, links)

  prove run.keeps == 0 or blocks.inner.plus_one(run.keeps - 1).size == blocks.inner.faces
  prove every at in 0..run.keeps {
    every link, other in links {
      other + at < blocks.places.size
        and is_term(reroll, start + at, link, other + at, run.chances[link])
    }
  } by {
    link_is_term(reroll, start + at, link, other + at, run.chances[link])
  }

  prove every at in 0..run.keeps {
    every face in 0..blocks.inner.faces {
      is_inner_term(
        reroll,
        run,
        start,
        at,
        face,
        blocks.inner.larger[at * blocks.inner.faces + face],
      )
    }
  } by {
    larger = blocks.inner.plus_one(at)[face]
    link_is_term(
      reroll,
      start + at,
      run.links_each + face,
      start + larger,
      blocks.inner_chances[face],
    )
  }
}

proof fn run_is_upward(reroll: Reroll, run: Run) {
  spec setup = reroll.setup

  require reroll.hands.size == setup.blocks.places.size
  require setup.blocks.links_up(setup.numbering, setup.face_chances, run)

  claim is_upward(reroll, run)
  claim are_blocks_done(reroll, reroll.hands, run, 0, run.blocks, run.keeps)

  prove every at in 0..run.blocks {
    (at + 1) * run.links_each <= run.links.size
      and is_linked(
        reroll,
        run,
        run.start + at * run.size,
        run.links[at * run.links_each..(at + 1) * run.links_each],
      )
  } by {
    block_is_linked(reroll, run, run.start + at * run.size, run.links.chunk(at, run.links_each))
  }

  prove every at in 0..run.blocks {
    every place in run.start + at * run.size + run.keeps..run.start + at * run.size + run.size {
      is_done(reroll, reroll.hands, place)
    }
  } by {
    start = run.start + at * run.size
    prove setup.blocks.is_block(
      setup.numbering,
      start,
      run.keeps,
      run.size,
      run.links.chunk(at, run.links_each),
    )
    prove setup.blocks.is_hand_at(setup.numbering, start + (place - start))
    hands_are_done(reroll, place)
  }
}

proof fn run_is_unrolled(reroll: Reroll, run: Run, inner: [F64; inner_faces], chances: [F64]) {
  require can_unroll(reroll, run, chances), chances.size == inner_faces
  require every face in 0..inner_faces { identical(inner[face], chances[face]) }
  claim are_unrolled(reroll, run, inner)

  count = run.links_each
  prove every at in 0..run.blocks {
    at * count + count <= run.links.size
      and count <= run.chances.size
      and is_unrolled(
        reroll,
        run,
        run.start + at * run.size,
        inner,
        run.links[at * count..at * count + count],
        run.chances[..count],
      )
  }
}

proof fn blocks_stay_done(
  reroll: Reroll,
  before: [Lanes],
  values: [Lanes],
  run: Run,
  first_block: Int,
  end_block: Int,
  first: Int,
) {
  require stays_done(reroll, before, values),
    are_blocks_done(reroll, before, run, first_block, end_block, first)
  claim are_blocks_done(reroll, values, run, first_block, end_block, first)
}

proof fn blocks_fill_the_run(reroll: Reroll, values: [Lanes], run: Run, blocks: Size) {
  require are_blocks_done(reroll, values, run, 0, blocks, 0)
  claim are_done(reroll, values, run.start, run.start + blocks * run.size)

  if blocks > 0 { blocks_fill_the_run(reroll, values, run, blocks - 1) }
}

proof fn all_are_averaged(reroll: Reroll, values: [Lanes]) {
  require are_done(reroll, values, 0, reroll.setup.blocks.places.size)
  claim reroll.is_averaged(values)

  prove every number, place in reroll.setup.blocks.places {
    held(reroll, place) == reroll.setup.numbering.handfuls[number]
      and is_done(reroll, values, place)
  }
}

// Checks the blocks once they're laid out, which takes about as long as one sweep. Proofs rely on
// this check, and not on how the blocks are made.
part of blocks

// Each handful has its own place. Each link adds or takes away one die, and has that face's chance.
pub fn Blocks.are_right(self, numbering: Numbering, chances: [F64]) -> Bool {
  chances.size == numbering.faces
    and @are_placed(numbering)
    and @has_inner_chances(chances)
    and @matches_unrolled_code()
    and (@upward.all(run => @links_up(numbering, chances, run)))
    and (@downward.all(run => @links_down(numbering, chances, run)))
    and @cover_the_keeps(numbering)
}

pub fn Blocks.are_placed(self, numbering: Numbering) -> Bool {
  @places.size == numbering.handfuls.size
    and @numbers.size == @places.size
    and (every number, place in @places { @numbers.get(place) is some(found) and found == number })
    and every place, number in @numbers { @places.get(number) is some(found) and found == place }
}

pub fn Blocks.is_hand_at(self, numbering: Numbering, place: Int) -> Bool {
  @numbers.get(place) is some(number) and number >= numbering.first_hand()
}

// Says whether adding a die with this face to the handful at one place gives that at the other.
pub fn Blocks.leads(self, numbering: Numbering, place: Int, face: Int, larger: Int) -> Bool {
  @numbers.get(place) is some(number)
    and @numbers.get(larger) is some(other)
    and numbering.leads(number, face, other)
}

pub fn is_chance(chance: F64, chances: [F64], face: Int) -> Bool {
  chances.get(face) is some(expected) and chance.bits() == expected.bits()
}

pub fn Blocks.has_inner_chances(self, chances: [F64]) -> Bool {
  @inner_chances.size == @inner.faces
    and (every face, chance in @inner_chances { is_chance(chance, chances, face) })
    and every at in 0..@inner.handfuls.size {
      every link in @inner.smaller_starts[at]..@inner.smaller_starts[at + 1] {
        any face in 0..@inner.faces {
          @inner.leads(@inner.smaller[link], face, at)
            and is_chance(@inner_link_chances[link], chances, face)
        }
      }
    }
}

pub fn Blocks.matches_unrolled_code(self) -> Bool {
  @inner.faces != inner_faces
    or every at in 0..min(@inner.larger.size, plus_one.size) { @inner.larger[at] == plus_one[at] }
}

pub fn Run.end(self) -> Int { @start + @blocks * @size }

// Every block has a link for each outer face, in order, to a block that comes after the run.
pub fn Blocks.links_up(self, numbering: Numbering, chances: [F64], run: Run) -> Bool {
  run.links_each == numbering.faces - @inner.faces
    and run.blocks > 0
    and run.shared == run.keeps
    and run.keeps < run.size
    and (every link in 0..run.links_each {
      is_chance(run.chances[link], chances, @inner.faces + link)
    })
    and (run.links.all(link => link >= run.end()))
    and every at in 0..run.blocks {
      @is_block(
        numbering,
        run.start + at * run.size,
        run.keeps,
        run.size,
        run.links.chunk(at, run.links_each),
      )
    }
}

// A block has its keeps and then its hands, and an inner die leads further along it.
pub fn Blocks.is_block(
  self,
  numbering: Numbering,
  start: Int,
  keeps: Size,
  size: Size,
  links: [u32],
) -> Bool {
  (every at in keeps..size { @is_hand_at(numbering, start + at) }) and every at in 0..keeps {
    (every link, other in links {
      @leads(numbering, start + at, @inner.faces + link, other + at)
    })
      and every face, larger in @inner.plus_one(at) {
        at < larger < size and @leads(numbering, start + at, face, start + larger)
      }
  }
}

fn Blocks.links_down(self, numbering: Numbering, chances: [F64], run: Run) -> Bool {
  every link, other in run.links {
    (face, start) = (run.faces[link], run.start + link / run.links_each * run.size)
    is_chance(run.chances[link], chances, face)
      and other + run.size <= run.start
      and every at in 0..run.size { @leads(numbering, other + at, face, start + at) }
  }
}

// The upward runs follow one another from the first place, and only hands come after them.
pub fn Blocks.cover_the_keeps(self, numbering: Numbering) -> Bool {
  (every at, run in @upward { run.start == @end_of_runs(at) })
    and every place in @end_of_runs(@upward.size)..@places.size { @is_hand_at(numbering, place) }
}

pub fn Blocks.end_of_runs(self, runs: Size) -> Int {
  if runs == 0 { 0 } else { @upward[runs - 1].end() }
}

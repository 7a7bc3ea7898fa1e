// Says what a keep is worth, given what each hand is. This is only for claims, and the code that
// works it out is in sweeps.stet.
import ./handful { dice_count, with_die }
import ./lanes { Lane, Lanes, lanes }
import ./numbering { number_of }
import ./setup { Setup }

// `hands` has the value of each hand, at its place.
pub spec data Reroll { setup: Setup, hands: List<Lanes> }

// The value of keeping these dice and rolling the rest. It's the average over the next die's faces.
pub spec fn Reroll.average(self, lane: Lane, kept: [u8]) -> F64 {
  decreases (max(@setup.game.dice - dice_count(kept), 0), kept.size + 1)

  if dice_count(kept) < @setup.game.dice { return @sum(lane, kept, kept.size) }
  place = @setup.blocks.places.get(number_of(kept)) else return F64.nan()
  hand = @hands.get(place) else return F64.nan()
  hand[lane]
}

// The first few terms of that average. Each is a face's chance, times the value with that die.
pub spec fn Reroll.sum(self, lane: Lane, kept: [u8], terms: Int) -> F64 {
  decreases (max(@setup.game.dice - dice_count(kept), 0), max(terms, 0))

  if terms <= 0 or dice_count(kept) >= @setup.game.dice { return 0.0 }
  face = @face_of(terms - 1)
  chance = @setup.face_chances.get(face) else return F64.nan()
  if face >= kept.size or kept[face] == 255 { return F64.nan() }
  chance.mul_add(@average(lane, with_die(kept, face)), @sum(lane, kept, terms - 1))
}

// Floats are added in a certain order, which has the inner faces last.
pub spec fn Reroll.face_of(self, term: Int) -> Int {
  inner = @setup.blocks.inner.faces
  outer = @setup.game.faces.size - inner
  if term < outer { inner + term } else { term - outer }
}

// Says whether every handful has its average, at its place.
pub spec fn Reroll.is_averaged(self, values: [Lanes]) -> Bool {
  every number, handful in @setup.numbering.handfuls {
    @setup.blocks.places.get(number) is some(place)
      and values.get(place) is some(value)
      and every lane in 0..lanes { identical(value[lane], @average(lane, handful)) }
  }
}

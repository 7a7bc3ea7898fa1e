// Lists the hands that make each outcome, by their places.
import ./game { BoxId, BoxSet, has_box }
import ./outcomes { Outcomes }

// Places come in fours, to unroll the loops over them. The last four is filled up with 0, which is
// the place of the empty handful.
type Four = [u32; 4]

pub type Scorers {
  // An outcome has fours[starts[outcome]..starts[outcome + 1]].
  fours: List<Four>,
  starts: List<u32>,
  pub readonly places: Size,

  // The boxes, from the one in which the most hands beat its lowest score.
  busiest_first: List<BoxId>,
}
  where fours.all(
    four => four[0] < places and four[1] < places and four[2] < places and four[3] < places
  )

pub fn Scorers.new(outcomes: Outcomes, places: [u32], first_hand: Size) -> Scorers {
  boxes = outcomes.starts.size - 1
  var lists = List.filled(outcomes.points.size, List<u32>())
  for hand, place in places[first_hand..] {
    for outcome in outcomes.of_hand.chunk(hand, boxes) { lists[outcome].push(place) }
  }

  var fours = List<Four>(), starts: List<u32> = [0]
  for list in lists {
    for some_places in list.sorted().chunks(4) {
      var four: Four = [0; 4]
      four[..some_places.size].copy_from(some_places)
      fours.push(four)
    }

    starts.push(u32(fours.size))
  }

  busiest_first =
    List.filled_by(boxes, box => BoxId(box)).sorted_by(box => lists[outcomes.starts[box]].size)
  Scorers { fours, starts, places: places.size, busiest_first }
}

pub inline fn Scorers.busiest(self, boxes: BoxSet) -> BoxId {
  @busiest_first.first_where(box => has_box(boxes, box)) else panic("no box is open")
}

// Visits the place of each hand that makes this outcome, and may also visit place 0.
pub inline fn Scorers.each_place(self, outcome: Size, visit: fn(u32)) {
  for four in @fours[@starts[outcome]..@starts[outcome + 1]] {
    visit(four[0])
    visit(four[1])
    visit(four[2])
    visit(four[3])
  }
}

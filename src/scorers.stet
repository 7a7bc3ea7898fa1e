// Lists the hands that make each outcome, by their places.
import ./game { BoxId, BoxSet, has_box }
import ./outcomes { Outcomes }

// Places come in fours, to unroll the loops over them. The last four is filled up with 0, which is
// the place of the empty handful.
type Four = [u32; 4]

pub type Scorers {
  // An outcome has fours[starts[outcome]..starts[outcome + 1]].
  fours: List<Four> = [],
  starts: List<u32> = [0],

  // The boxes, from the one in which the most hands beat its lowest score.
  busiest_first: List<BoxId> = [],
}

pub fn Scorers.new(outcomes: Outcomes, hand_places: [u32]) -> Scorers {
  boxes = outcomes.starts.size - 1
  var places = List.filled(outcomes.points.size, List<u32>())
  for hand, place in hand_places {
    for outcome in outcomes.of_hand.chunk(hand, boxes) { places[outcome].push(place) }
  }

  var scorers = Scorers { busiest_first: List.filled_by(boxes, box => BoxId(box)) }
  scorers.busiest_first.sort_by(box => places[outcomes.starts[box]].size)
  for list in places {
    for some_places in list.sorted().chunks(4) {
      var four: Four = [0; 4]
      four[..some_places.size].copy_from(some_places)
      scorers.fours.push(four)
    }

    scorers.starts.push(u32(scorers.fours.size))
  }

  scorers
}

pub inline fn Scorers.busiest(self, boxes: BoxSet) -> BoxId {
  @busiest_first.first_where(box => has_box(boxes, box)) else panic("no box is open")
}

// Visits the place of each hand that makes this outcome, and may also visit place 0.
pub inline fn Scorers.each_place(self, outcome: Size, visit: fn(u32)) {
  for four in @fours[@starts[outcome]..@starts[outcome + 1]] {
    visit(four[0])
    visit(four[1])
    visit(four[2])
    visit(four[3])
  }
}

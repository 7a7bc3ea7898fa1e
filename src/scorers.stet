// Lists the hands that make each outcome, by their places.
import ./game { BoxId, BoxSet, has_box }
import ./outcomes { Outcomes }

// Places come in fours, to unroll the loops over them. The last four is filled up with 0, which is
// the place of the empty handful.
type Four = [u32; 4]

pub type Scorers {
  // An outcome has fours[starts[outcome]..starts[outcome + 1]].
  fours: List<Four>,
  starts: List<u32>,

  // The other way around: the place of each hand, and for each box in turn, each hand's outcome.
  hands: List<u32>,
  columns: List<u32>,

  // The boxes, from the one in which the most hands beat its lowest score.
  busiest_first: List<BoxId>,
  pub readonly places: Size,
  pub readonly outcomes: Size,
}
  // These take the guards out of the loops over hands.
  where fours.all(four => max(max(four[0], four[1]), max(four[2], four[3])) < places),
    hands.all(place => place < places),
    columns.all(outcome => outcome < outcomes)

pub fn Scorers.new(outcomes: Outcomes, places: [u32], first_hand: Size) -> Scorers {
  boxes = outcomes.starts.size - 1
  hand_places = places[first_hand..]
  var lists = List.filled(outcomes.points.size, List<u32>()), columns = List<u32>()
  order = List.filled_by(hand_places.size, hand => hand).sorted_by(hand => hand_places[hand])
  for box in 0..boxes {
    for hand in order {
      outcome = outcomes.of_hand[hand * boxes + box]
      lists[outcome].push(hand_places[hand])
      columns.push(outcome)
    }
  }

  var fours = List<Four>(), starts: List<u32> = [0]
  for list in lists {
    for some_places in list.chunks(4) {
      var four: Four = [0; 4]
      four[..some_places.size].copy_from(some_places)
      fours.push(four)
    }

    starts.push(u32(fours.size))
  }

  Scorers {
    fours,
    starts,
    hands: hand_places.sorted(),
    columns,
    busiest_first: List
      .filled_by(boxes, box => BoxId(box))
      .sorted_by(box => lists[outcomes.starts[box]].size),
    places: places.size,
    outcomes: lists.size,
  }
}

pub inline fn Scorers.busiest(self, boxes: BoxSet) -> BoxId? {
  at = try @busiest_first.find_where(box => has_box(boxes, box))
  @busiest_first[at]
}

// Visits every hand, with its place and its outcomes in these two boxes.
pub inline fn Scorers.each_hand(self, first: BoxId, second: BoxId, visit: fn(u32, u32, u32)) {
  (in_first, in_second) = (@columns.chunk(first, @hands.size), @columns.chunk(second, @hands.size))
  for hand, place in @hands { visit(place, in_first[hand], in_second[hand]) }
}

// Visits the place of each hand that makes this outcome, and may also visit place 0.
pub inline fn Scorers.each_place(self, outcome: Size, visit: fn(u32)) {
  for four in @fours[@starts[outcome]..@starts[outcome + 1]] {
    visit(four[0])
    visit(four[1])
    visit(four[2])
    visit(four[3])
  }
}

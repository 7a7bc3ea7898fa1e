// Why both ways of picking compare two choices just as the advice does.
part of picks

spec fn tag_of(setup: Setup, hand: [u8], choice: Choice) -> Int {
  match choice {
    :score(box) => {
      at = number_of(hand) - setup.numbering.first_hand()
      outcome_tag(setup, setup.outcomes.of_hand.get(at * setup.game.boxes.size + box) else 0)
    }
    :keep(kept) => number_of(kept)
  }
}

spec fn is_open_to(setup: Setup, position: Position, choice: Choice) -> Bool {
  is_hand(setup.game, position.hand) and is_legal(setup.game, position, choice)
}

// Says whether the advice would be `a` rather than `b`, if they had these values.
spec fn is_advised_over(a: Choice, a_value: F64, b: Choice, b_value: F64) -> Bool {
  millionths(a_value) > millionths(b_value)
    or (millionths(a_value) == millionths(b_value) and is_preferred(a, b))
}

pub proof fn packed_keys_follow_the_advice(
  setup: Setup,
  position: Position,
  packing: Packing,
  lane: Lane,
  a: Choice,
  a_value: F64,
  a_tag: u32,
  b: Choice,
  b_value: F64,
  b_tag: u32,
) {
  require is_open_to(setup, position, a), a_tag == tag_of(setup, position.hand, a)
  require is_open_to(setup, position, b), b_tag == tag_of(setup, position.hand, b)
  require a_value.abs() < 2e9, packing.has_room(lane, millionths(a_value), a_tag)
  require b_value.abs() < 2e9, packing.has_room(lane, millionths(b_value), b_tag)
  claim (packing.key(lane, a_value, a_tag) > packing.key(lane, b_value, b_tag))
    == is_advised_over(a, a_value, b, b_value)

  tags_go_by_preference(setup, position, a, b)
  keys_are_in_order(packing, lane, a_value, a_tag, b_value, b_tag)
}

pub proof fn pairs_follow_the_advice(
  setup: Setup,
  position: Position,
  a: Choice,
  a_value: F64,
  a_tag: u32,
  b: Choice,
  b_value: F64,
  b_tag: u32,
) {
  require is_open_to(setup, position, a), a_tag == tag_of(setup, position.hand, a)
  require is_open_to(setup, position, b), b_tag == tag_of(setup, position.hand, b)
  require a_value.abs() < 2e9, b_value.abs() < 2e9
  claim better((rounded(a_value), a_tag), (rounded(b_value), b_tag)).1
    == if is_advised_over(a, a_value, b, b_value) { a_tag } else { b_tag }

  tags_go_by_preference(setup, position, a, b)
}

proof fn tags_go_by_preference(setup: Setup, position: Position, a: Choice, b: Choice) {
  require is_open_to(setup, position, a), is_open_to(setup, position, b)
  claim is_preferred(a, b) == (tag_of(setup, position.hand, a) > tag_of(setup, position.hand, b))

  tag_is_in_its_range(setup, position, a)
  if a is :keep(kept) and b is :keep(other) { later_handfuls_have_higher_numbers(kept, other) }
}

// The keeps have the lowest tags, and then each box has a run of its own.
proof fn tag_is_in_its_range(setup: Setup, position: Position, choice: Choice) {
  require is_open_to(setup, position, choice)

  spec tag = tag_of(setup, position.hand, choice)
  spec starts = setup.outcomes.starts
  claim match choice {
    :score(box) => outcome_tag(setup, starts[box + 1]) < tag <= outcome_tag(setup, starts[box])
    :keep(_) => 0 <= tag < setup.numbering.first_hand()
  }

  match choice {
    :score(box) => {
      fewer_dice_come_first(position.hand, setup.game.dice + 1)
      at = number_of(position.hand) - setup.numbering.first_hand()
      prove setup.outcomes.is_outcome(
        setup.outcomes.of_hand[at * setup.game.boxes.size + box],
        box,
        setup.game.score(box, setup.numbering.hands()[at]),
      )
    }
    :keep(kept) => {
      // A keep leaves a die out, so it's numbered before every hand.
      a_part_has_fewer_dice(kept, position.hand)
      fewer_dice_come_first(kept, setup.game.dice)
    }
  }
}

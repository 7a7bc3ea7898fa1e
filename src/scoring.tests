// Scores ordinary dice, where the face at position 0 is the 1.
fn scored(take formula: Formula, take conditions: List<Condition>, dice: [Int]) -> Int {
  faces = List.filled_by(6, at => Face { name: "{at + 1}", points: at + 1, sides: 1 })
  hand = List.filled_by(6, at => u8(dice.count(die => die == at + 1)))
  ScoreBox { name: "box", formula, conditions }.score(faces, hand)
}

fn meets(take condition: Condition, dice: [Int]) -> Bool {
  scored(:fixed(1), [condition], dice) == 1
}

test "each formula scores the dice that it names" {
  expect scored(:fixed(25), [], [1, 2]) == 25
  expect scored(:sum, [], [6, 6, 1]) == 13
  expect scored(:sum_of([1, 3]), [], [2, 2, 3, 4]) == 8
  expect scored(:per(50, [0, 4]), [], [1, 5, 5, 6]) == 150
  expect scored(:sum_of_alike([2]), [], [3, 3, 3, 5, 5]) == 10
  expect scored(:sum_of_alike([2, 3]), [], [3, 3, 3, 5, 5]) == 19
  expect scored(:sum_of_alike([2, 2]), [], [5, 5, 5, 5, 1]) == 0
}

test "each condition is met by one hand, and missed by a near one" {
  expect meets(:alike([3]), [2, 2, 2, 2, 1]) and not meets(:alike([3]), [2, 2, 1, 1, 3])
  expect meets(:alike([2, 3]), [6, 6, 6, 1, 1]) and not meets(:alike([3, 2]), [4, 4, 4, 4, 4])
  expect meets(:run(4), [1, 3, 4, 5, 6]) and not meets(:run(4), [1, 2, 3, 5, 6])
  expect meets(:has([0, 0, 5]), [1, 1, 1, 6]) and not meets(:has([0, 0, 5]), [1, 6, 6])
  expect meets(:only([1, 3]), [2, 2, 2]) and not meets(:only([1, 3]), [2, 4, 6])
  expect meets(:sum_at_least(7), [3, 4]) and not meets(:sum_at_least(8), [3, 4])
  expect meets(:sum_at_most(7), [3, 4]) and not meets(:sum_at_most(6), [3, 4])
}

test "a hand has to meet every condition" {
  expect scored(:sum, [:alike([2]), :sum_at_most(8)], [2, 2, 4]) == 8
  expect scored(:sum, [:alike([2]), :sum_at_most(8)], [2, 2, 5]) == 0
}

// Tries every face for each group in turn.
fn groups_by_search(faces: [Face], hand: [u8], sizes: [Size], used: List<Int>) -> Int? {
  size = sizes.first() else return 0
  var totals = List<Int>()
  for face, count in hand {
    if count < size or used.has(face) { continue }
    rest = groups_by_search(faces, hand, sizes[1..], used + [face]) else continue
    totals.push(size * faces[face].points + rest)
  }

  totals.max()
}

type Few = Int where 0 <= it <= 4
type GroupSize = Int where 1 <= it <= 4

test "the groups that are chosen are the best" (shown: [(Few, Few); 5], groups: [GroupSize; 3]) {
  faces = shown.map(((_, points)) => Face { name: "", points, sides: 1 })
  hand = shown.map(((count, _)) => u8(count))
  sizes: List<Size> = groups.map(size => Size(size))
  for count in 1..=3 {
    expect best_groups(faces, hand, sizes[..count])
      == groups_by_search(faces, hand, sizes[..count], [])
  }
}

fn thousand_faces() -> List<Face> {
  List.filled_by(1000, at => Face { name: "{at}", points: at, sides: 1 })
}

// Adds up the scores of 20,000 hands of two dice. That takes a moment, unless each of them goes
// through a whole list for each face, and then the test runs out of time.
fn total_of_many(box: ScoreBox) -> Int {
  faces = thousand_faces()
  var total = 0
  for low in 0..20 {
    for high in 0..1000 {
      var hand = List.filled(1000, u8(0))
      hand[low] += 1
      hand[high] += 1
      total += box.score(faces, hand)
    }
  }

  total
}

test "a box that allows only the even faces of a thousand is quick to score" {
  even = List.filled_by(500, at => Size(2 * at))
  expect total_of_many(ScoreBox { name: "", formula: :fixed(1), conditions: [:only(even)] }) == 5000
}

test "every formula and condition is quick to score, with the longest list" {
  (all, sizes) = (List.filled_by(1000, at => Size(at)), List.filled(1000, Size(1)))
  sum = 1000 * 190 + 20 * 499_500
  (formula, conditions, total): (Formula, List<Condition>, Int) = each(
    (:sum_of(all), [], sum),
    (:per(3, all), [], 20_000 * 6),
    (:sum_of_alike(sizes), [], 0),
    (:sum, [:only(all), :sum_at_least(0), :sum_at_most(2000)], sum),
    (:fixed(1), [:has(all)], 0),
    (:fixed(1), [:alike(sizes)], 0),
    (:fixed(1), [:run(2)], 19 + 20),
  )
  expect total_of_many(ScoreBox { name: "", formula, conditions }) == total
}

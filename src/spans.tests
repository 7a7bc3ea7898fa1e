fn spans_of(numbers: Set<Int>) -> List<Span> {
  sorted = numbers.keys().sorted()
  starts = sorted.filter(number => not numbers.has(number - 1))
  lasts = sorted.filter(number => not numbers.has(number + 1))
  List.filled_by(starts.size, at => Span { start: u32(starts[at]), end: u32(lasts[at] + 1) })
}

test "a union has just the shifted numbers, in the fewest spans" (sets: List<(List<u8>, u8)>) {
  lists = sets.map(((numbers, _)) => spans_of(Set.of(numbers.map(number => Int(number)))))
  parts = List.filled_by(sets.size, at => Shifted { spans: lists[at], shift: sets[at].1 })
  all = Set.of(sets.flat_map(((numbers, shift)) => numbers.map(number => Int(number) + shift)))
  expect union(parts) == spans_of(all)
  expect union_up_to(parts, most: all.size) == spans_of(all)
  expect union_up_to(parts, most: all.size - 1) is none
}

test "a union of very many parts is quick" {
  zero = [Span { start: 0, end: 1 }]
  parts = List.filled_by(200_000, at => Shifted { spans: zero, shift: u32(2 * at) })
  expect union(parts).size == 200_000
  expect (try union_up_to(parts, most: 200_000)).size == 200_000
}

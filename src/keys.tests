// With 10 bits for a tag, 42 are left for the millionths. Two points of those are spare.
const widest = F64((1 << 42) - 2_000_001) / 1e6

fn packing_of(floor: F64, ceiling: F64) -> Packing? {
  Packing.between([floor; lanes], [ceiling; lanes], 10)
}

test "values are packed until they're a millionth too far apart" {
  floor = each(0.0, 1.7e9)
  expect packing_of(floor, floor + widest) is not none
  expect packing_of(floor, floor + widest + 1e-6) is none
}

test "at the ends of the widest packing, a millionth beats any tag" {
  packing = packing_of(5.0, 5.0 + widest) else panic("they fit")
  value = each(5.0, 5.0 + widest)
  expect packing.key(0, value, 0) > packing.key(0, value - 1e-6, 1023)
  expect packing.key(0, value - 1e-7, 1023) > packing.key(0, value, 1022)
  expect packing.key(0, value, 0) > packing.key(0, forbidden, 1023)
  expect packing.tag(packing.key(0, value, 1023)) == 1023
}

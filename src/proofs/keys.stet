// Why a key keeps the order of its value and its tag.
part of keys

// The additions are exact, and floats above 0 are in the order of their bits.
proof fn heights_are_in_order(low: Int, a: Int, b: Int) {
  require -(1 << 51) < low < a < 1 << 51, low < b < 1 << 51

  spec offset = F64((1 << 52) - low)
  claim height(F64(a), offset) > 0
  claim (height(F64(a), offset) > height(F64(b), offset)) == (a > b)

  sum_is_exact(a, (1 << 52) - low)
  bits_are_in_order(F64(a) + offset, F64(b) + offset)
}

proof fn bits_are_in_order(a: F64, b: F64) {
  require a >= 1.0, b >= 1.0
  claim (a > b) == (a.bits() > b.bits())
}

proof fn sum_is_exact(a: Int, b: Int) {
  require a.abs() <= 1 << 51, 0 <= b <= 3 << 51
  claim F64(a) + F64(b) == F64(a + b)
}

proof fn packed_in_order(shift: Shift, a: u64, a_tag: u32, b: u64, b_tag: u32) {
  require a < 1 << (52 - shift), b < 1 << (52 - shift), a_tag < 1 << shift, b_tag < 1 << shift
  claim (F64.from_bits(pack(a, shift, a_tag)) > F64.from_bits(pack(b, shift, b_tag)))
    == ((a, a_tag) > (b, b_tag))
  claim u32.wrap(F64.from_bits(pack(a, shift, a_tag)).bits()) & ((u32(1) << shift) - 1) == a_tag

  (of_a, of_b) = (pack(a, shift, a_tag), pack(b, shift, b_tag))
  prove lowest_bits <= of_a < lowest_bits + (1 << 52)
    and lowest_bits <= of_b < lowest_bits + (1 << 52) by bits
  prove (of_a > of_b) == (a > b or (a == b and a_tag > b_tag)) by bits
}

// The totals that a player asks about.

// A list such as 150,100. Each total is kept as its digits, since it may be too large for an Int.
pub type Entries { totals: List<Text> }

// An entry such as 000 is likely to be part of one total, as in 2,500,000.
pub type Reach = Entries
  where it.are_plain(), "write totals without separators or leading zeros, as in 2500000"

pub fn Entries.are_plain(self) -> Bool {
  @totals.all(digits => digits == "0" or not digits.starts_with("0"))
}

pub Entries is Shown, FromText {
  misfit = "must be whole numbers from 0 up, as in 150,100"

  fn text(self) -> Text { @totals.join(",") }

  fn read(text: Str) -> Entries? {
    var totals = List<Text>()
    for digits in text.split(',') {
      if digits.is_empty() or not digits.bytes.all(byte => byte.is_digit()) { return none }
      totals.push(digits)
    }

    Entries { totals }
  }
}

// Each list rises and has no repeats. The huge totals come after the others, and no game has them.
pub data Asked { totals: List<Int>, huge: List<Text> }

pub fn asked(lists: [Reach], others: [Int]) -> Asked {
  var totals = copy others, huge = List<Text>()
  for list in lists {
    for digits in list.totals {
      if digits.parse_digits(10) is some(total) { totals.push(total) } else { huge.push(digits) }
    }
  }

  totals.sort()
  totals.dedup()
  huge.sort_by(digits => (digits.size, digits[..]))
  huge.dedup()
  Asked { totals, huge }
}

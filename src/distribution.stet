// The chance of each of some whole numbers. Which numbers can happen is kept apart from the floats,
// so one whose chance is too small for a float is still known to be possible.
import ./spans { Shifted, Span, has, is_tidy, union }

pub type Distribution {
  pub readonly possible: List<Span>,

  // One for each number that's possible, from the lowest.
  pub readonly chances: List<F64>,
}
  claim is_tidy(@possible)

// With this chance, the number is `shift` more than one that's drawn from `rest`.
pub data Part { chance: F64, shift: u32, rest: read Distribution }

// This takes no memory, and stands in for one that isn't known.
pub fn Distribution.empty() -> Distribution { Distribution { possible: [], chances: [] } }

pub fn Distribution.always_zero() -> Distribution {
  Distribution { possible: [Span { start: 0, end: 1 }], chances: [1.0] }
}

// Each of the parts has to be possible.
pub simd fn mix(parts: [Part]) -> Distribution {
  // A number is possible just if one of the parts can give it, whatever the floats do.
  claim every number: Int {
    has(result.possible, number)
      == any part in parts { has(part.rest.possible, number - part.shift) }
  }

  sets = parts.map(part => Shifted { spans: part.rest.possible, shift: part.shift })
  possible = union(sets)

  // Where each span's chances start.
  var firsts = List<Int>(), size = 0
  for span in possible {
    firsts.push(size)
    size += span.size()
  }

  var chances = List.filled(size, 0.0)
  for part in parts {
    var from = 0, into = 0
    for span in part.rest.possible {
      start = span.start + part.shift
      if possible[into].end <= start {
        into = possible.partition_point(other => other.end <= start)
      }

      to = firsts[into] + (start - possible[into].start)
      add_times(
        edit chances[to..][..span.size()],
        part.chance,
        part.rest.chances[from..][..span.size()],
      )
      from += span.size()
    }
  }

  Distribution { possible, chances }
}

inline fn add_times(edit sums: [F64], factor: F64, others: [F64]) {
  require sums.size == others.size

  for at, edit sum in sums { sum += factor * others[at] }
}

// The numbers that are possible, from the lowest.
pub fn Distribution.numbers(self) -> List<Int> {
  claim every number: Int { result.has(number) == has(@possible, number) }

  var numbers = List<Int>()
  for span in @possible {
    for number in span.start..span.end { numbers.push(number) }
  }

  numbers
}

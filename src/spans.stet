// Sets of whole numbers, each as a rising list of spans with gaps between them. Such a set is small
// whether its numbers are close together or few and far apart.

// The numbers start..end. No game's total reaches 2^31.
pub data Span { start: u32, end: u32 }

// A set, with `shift` added to each of its numbers.
pub data Shifted { spans: [Span], shift: u32 }

pub fn Span.size(self) -> Int { Int(@end) - @start }

pub fn count(spans: [Span]) -> Int { spans.sum(span => span.size()) }

// Returns the numbers that are in any of the parts, or none if there are more than `most`.
pub fn union(parts: [Shifted], most: Int) -> List<Span>? {
  // Merging by halves keeps this from being quadratic when there are very many small parts.
  spans = match parts {
    [] => List<Span>()
    [only] => merge(only, Shifted { spans: [], shift: 0 })
    [first, second] => merge(first, second)
    else => {
      half = (parts.size / 2).round_up(2)
      (first, second) = (try union(parts[..half], most), try union(parts[half..], most))
      merge(Shifted { spans: first, shift: 0 }, Shifted { spans: second, shift: 0 })
    }
  }

  if count(spans) > most { none } else { spans }
}

fn merge(a: Shifted, b: Shifted) -> List<Span> {
  var merged = List<Span>(), in_a = 0, in_b = 0
  while in_a < a.spans.size or in_b < b.spans.size {
    if in_b == b.spans.size or (in_a < a.spans.size and a.span(in_a).start <= b.span(in_b).start) {
      add_last(edit merged, a.span(in_a))
      in_a += 1
    } else {
      add_last(edit merged, b.span(in_b))
      in_b += 1
    }
  }

  merged
}

pub inline fn Shifted.span(self, at: Size) -> Span {
  Span { start: @spans[at].start + @shift, end: @spans[at].end + @shift }
}

// None of the set's spans starts after this one.
inline fn add_last(edit spans: List<Span>, span: Span) {
  if edit spans.last() is some(last) and span.start <= last.end {
    last.end = max(last.end, span.end)
  } else {
    spans.push(span)
  }
}

// Sets of whole numbers, each as a rising list of spans with gaps between them. Such a set is small
// whether its numbers are close together or few and far apart.

// The numbers start..end. No game's total reaches 2^31.
pub data Span { start: u32, end: u32 }

// A set, with `shift` added to each of its numbers.
pub data Shifted { spans: [Span], shift: u32 }

pub spec fn has(spans: [Span], number: Int) -> Bool {
  any span in spans { span.start <= number < span.end }
}

pub spec fn Shifted.has(self, number: Int) -> Bool { has(@spans, number - @shift) }

// The spans rise, with a gap after each, and none is empty.
pub spec fn is_tidy(spans: [Span]) -> Bool {
  every at, span in spans {
    span.start < span.end and every earlier in 0..at { spans[earlier].end < span.start }
  }
}

pub fn Span.size(self) -> Int { Int(@end) - @start }

pub fn count(spans: [Span]) -> Int { spans.sum(span => span.size()) }

// Returns the spans that have a number in least..=most.
pub fn touching(spans: [Span], least: Int, most: Int) -> [Span] {
  proved require is_tidy(spans)
  claim is_tidy(result) and every span in result { span.start <= most and span.end > least }
  claim every number: Int {
    if least <= number <= most { has(result, number) == has(spans, number) }
  }

  rest = spans[spans.partition_point(span => span.end <= least)..]
  rest[..rest.partition_point(span => span.start <= most)]
}

// Returns the numbers that are in any of the parts.
pub fn union(parts: [Shifted]) -> List<Span> {
  proved require every part in parts { is_tidy(part.spans) }
  claim is_tidy(result)
  claim every number: Int {
    has(result, number) == any part in parts { part.has(number) }
  }

  match parts {
    [] => List<Span>()
    [only] => merge(only, unshifted([]))
    [first, second] => merge(first, second)
    else => {
      half = halfway(parts)
      (first, second) = (union(parts[..half]), union(parts[half..]))
      merge(unshifted(first), unshifted(second))
    }
  }
}

// The same, but it returns none as soon as it has found more than `most` numbers.
pub fn union_up_to(parts: [Shifted], most: Int) -> List<Span>? {
  proved require every part in parts { is_tidy(part.spans) }
  claim if result is some(found) {
    is_tidy(found) and every number: Int {
      has(found, number) == any part in parts { part.has(number) }
    }
  }

  spans = if parts.size <= 2 {
    union(parts)
  } else {
    half = halfway(parts)
    (first, second) = (try union_up_to(parts[..half], most), try union_up_to(parts[half..], most))
    merge(unshifted(first), unshifted(second))
  }

  if count(spans) > most { none } else { spans }
}

// Merging by halves keeps a union from being quadratic when there are very many small parts.
fn halfway(parts: [Shifted]) -> Size { (parts.size / 2).round_up(2) }

fn unshifted(spans: [Span]) -> Shifted { Shifted { spans, shift: 0 } }

// Counting totals is a fifth slower if this isn't inlined.
inline fn merge(a: Shifted, b: Shifted) -> List<Span> {
  proved require is_tidy(a.spans) and is_tidy(b.spans)
  claim is_tidy(result)
  claim every number: Int { has(result, number) == (a.has(number) or b.has(number)) }

  var merged = List<Span>(), in_a = 0, in_b = 0
  while in_a < a.spans.size or in_b < b.spans.size {
    invariant 0 <= in_a <= a.spans.size and 0 <= in_b <= b.spans.size and is_tidy(merged)
    invariant every span in merged {
      (in_a == a.spans.size or span.start <= a.spans[in_a].start + a.shift)
        and (in_b == b.spans.size or span.start <= b.spans[in_b].start + b.shift)
    }

    invariant every number: Int {
      has(merged, number)
        == (has(a.spans[..in_a], number - a.shift) or has(b.spans[..in_b], number - b.shift))
    }

    if in_b == b.spans.size or (in_a < a.spans.size and a.span(in_a).start <= b.span(in_b).start) {
      add_last(edit merged, a.span(in_a))
      in_a += 1
    } else {
      add_last(edit merged, b.span(in_b))
      in_b += 1
    }
  }

  merged
}

pub inline fn Shifted.span(self, at: Size) -> Span {
  Span { start: @spans[at].start + @shift, end: @spans[at].end + @shift }
}

inline fn add_last(edit spans: List<Span>, span: Span) {
  proved require is_tidy(spans) and span.start < span.end
  proved require every other in spans { other.start <= span.start }
  claim is_tidy(spans) and every other in spans { other.start <= span.start }
  claim every number: Int {
    has(spans, number) == (has(old spans, number) or span.start <= number < span.end)
  }

  if edit spans.last() is some(last) and span.start <= last.end {
    last.end = max(last.end, span.end)
  } else {
    spans.push(span)
  }
}

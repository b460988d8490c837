// Stretches of time, and lists of them that are in order and don't overlap.

// It has `from`, and not `until`.
pub data Span { from: Moment, until: Moment }

// Returns the same times as these spans have, which may overlap and be in any order.
pub fn merged(spans: [Span]) -> List<Span> {
  var joined = List<Span>()
  for span in spans.sorted_by(span => span.from) {
    if edit joined.last() is some(last) and span.from <= last.until {
      last.until = max(last.until, span.until)
    } else {
      joined.push(span)
    }
  }

  joined
}

// Returns the times that are in both lists.
pub fn overlap(left: [Span], right: [Span]) -> List<Span> {
  left.flat_map(one => right.filter_map(other => {
    both = Span { from: max(one.from, other.from), until: min(one.until, other.until) }
    if both.from < both.until { both } else { none }
  }))
}

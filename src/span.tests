type Second = Int where 0 <= it <= 12

fn spans_of(ends: [(Second, Second)]) -> List<Span> {
  ends.map(((a, b)) => Span {
    from: Moment.from_seconds(min(a, b)),
    until: Moment.from_seconds(max(a, b)),
  })
}

test "a time that's in two lists is in their overlap once, and no other is" (
  left_ends: List<(Second, Second)>,
  right_ends: List<(Second, Second)>,
) {
  (left, right) = (spans_of(left_ends), spans_of(right_ends))
  both = overlap(merged(left), merged(right))
  for second in 0..=12 {
    at = Moment.from_seconds(second)
    is_in_both = [left, right].all(spans => spans.any(span => span.from <= at < span.until))
    expect both.count(span => span.from <= at < span.until) == if is_in_both { 1 } else { 0 }
  }
}

fn mark(fact: Fact, start: Minute, end: Minute) -> Mark { Mark { fact, span: Span { start, end } } }

test "the timeline is cut wherever either account changes" {
  slices = cut([mark(:work, 10, 30)], [mark(:work, 20, 30)])
  expect slices.map(slice => slice.span.end) == [10, 20, 30, latest]
  expect slices[1] == Slice { span: Span { start: 10, end: 20 }, owner: [:work], customer: [] }
}

import ./counting { Exception, full }

fn mark(fact: Fact, start: Minute, end: Minute) -> Mark { Mark { fact, span: Span { start, end } } }

test "the timeline is cut wherever either account changes" {
  slices = cut([mark(:work, 10, 30)], [mark(:work, 20, 30)])
  expect slices.map(slice => slice.span.end) == [10, 20, 30, latest]
  expect slices[1] == Slice { span: Span { start: 10, end: 20 }, owner: [:work], customer: [] }
}

test "a minute that's marked twice, in any order, is taken off once" {
  rules = Rules { exceptions: [Exception { cause: "rain", share: full / 2, scope: :until_spent }] }
  marks = [
    mark(:completed, 100, latest),
    mark(:cause("rain"), 20, 50),
    mark(:cause("rain"), 10, 40),
    mark(:waiting, earliest, 0),
  ]
  expect time_counted(rules, 1000 * full, marks) == 80 * full
}

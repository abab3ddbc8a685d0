// Why running the clock a slice at a time comes to the same as a minute at a time.
part of timeline

pub proof fn slices_add_up(
  rules: Rules,
  allowance: Int,
  diary: fn(Int) -> [Fact],
  slices: [Slice],
  runs: [Stretch],
  end: Int,
) {
  require tiles(slices, end), runs.size == slices.size
  require every i in 0..slices.size { follows(runs[i], rules, slices[i].span, diary) }

  claim clock.after_stretches(allowance, runs) == minute_by_minute(rules, allowance, diary, end)

  if slices.size > 0 {
    last = slices.size - 1
    slices_add_up(rules, allowance, diary, slices[..last], runs[..last], slices[last].span.start)
    minutes_add_up(rules, allowance, diary, slices[last].span, runs[last], runs[last].length)
  }
}

proof fn minutes_add_up(
  rules: Rules,
  allowance: Int,
  diary: fn(Int) -> [Fact],
  span: Span,
  stretch: Stretch,
  n: Int,
) {
  require follows(stretch, rules, span, diary), 0 <= n <= stretch.length

  spec before = minute_by_minute(rules, allowance, diary, span.start)
  claim clock.after_minutes(allowance, before, stretch, n)
    == minute_by_minute(rules, allowance, diary, span.start + n)

  if n > 0 {
    minutes_add_up(rules, allowance, diary, span, stretch, n - 1)
    prove is_stretch_of(stretch, rules, span, diary(span.start + n - 1))
  }
}

pub proof fn alike_diaries_count_the_same(
  rules: Rules,
  allowance: Int,
  a: fn(Int) -> [Fact],
  b: fn(Int) -> [Fact],
  end: Int,
) {
  require every minute in earliest..end { count_alike(rules, a(minute), b(minute)) }
  decreases max(end - earliest, 0)

  claim minute_by_minute(rules, allowance, a, end) == minute_by_minute(rules, allowance, b, end)

  if end > earliest {
    alike_diaries_count_the_same(rules, allowance, a, b, end - 1)
  }
}

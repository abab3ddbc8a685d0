// Why running the clock a slice at a time comes to the same as a minute at a time.
part of timeline

pub proof fn slices_add_up(
  rules: Rules,
  allowance: Int,
  diary: fn(Int) -> [Fact],
  slices: [Slice],
  runs: [Stretch],
  end: Int,
) {
  require tiles(slices, end), runs.size == slices.size
  require every i in 0..slices.size { follows(runs[i], rules, slices[i].span, diary) }

  claim clock.after_stretches(allowance, runs) == minute_by_minute(rules, allowance, diary, end)

  if slices.size > 0 {
    last = slices.size - 1
    slices_add_up(rules, allowance, diary, slices[..last], runs[..last], slices[last].span.start)
    minutes_add_up(rules, allowance, diary, slices[last].span, runs[last], runs[last].length)
  }
}

proof fn minutes_add_up(
  rules: Rules,
  allowance: Int,
  diary: fn(Int) -> [Fact],
  span: Span,
  stretch: Stretch,
  n: Int,
) {
  require follows(stretch, rules, span, diary), 0 <= n <= stretch.length

  spec before = minute_by_minute(rules, allowance, diary, span.start)
  claim clock.after_minutes(allowance, before, stretch, n)
    == minute_by_minute(rules, allowance, diary, span.start + n)

  if n > 0 {
    minutes_add_up(rules, allowance, diary, span, stretch, n - 1)
  }
}

pub proof fn alike_diaries_count_the_same(
  rules: Rules,
  allowance: Int,
  a: fn(Int) -> [Fact],
  b: fn(Int) -> [Fact],
  end: Int,
) {
  require every minute in earliest..end { count_alike(rules, a(minute), b(minute)) }
  decreases max(end - earliest, 0)

  claim minute_by_minute(rules, allowance, a, end) == minute_by_minute(rules, allowance, b, end)

  if end > earliest {
    alike_diaries_count_the_same(rules, allowance, a, b, end - 1)
  }
}

pub proof fn slices_are_in_order(slices: [Slice], end: Int) {
  require tiles(slices, end)

  claim every j in 0..slices.size {
    slices[j].span.end <= end and every i in 0..j { slices[i].span.end <= slices[j].span.start }
  }

  if slices.size > 0 {
    slices_are_in_order(slices[..slices.size - 1], slices[slices.size - 1].span.start)
  }
}

// The position of the slice that has this minute.
pub spec fn slice_at(slices: [Slice], minute: Int) -> Int {
  claim if slices.size > 0 and slices[0].span.start <= minute {
    0 <= result < slices.size
      and slices[result].span.start <= minute
      and (result == slices.size - 1 or minute < slices[result + 1].span.start)
  }

  last = slices.last() else return 0
  if last.span.start <= minute {
    slices.size - 1
  } else {
    slice_at(slices[..slices.size - 1], minute)
  }
}

proof fn once_spent_always_spent(
  allowance: Int,
  slices: [Slice],
  runs: [Stretch],
  at: Int,
  split: Int,
) {
  require lines_up(slices, runs), 0 <= at < runs.size, 0 <= split < runs[at].length
  require every i in 0..at {
    every n in 0..runs[i].length { clock_within(allowance, runs, i, n) < allowance }
  }

  require every n in 0..runs[at].length {
    (n < split) == (clock_within(allowance, runs, at, n) < allowance)
  }

  claim is_spent_from(slices[at].span.start + split, allowance, slices, runs)

  prove every i in at + 1..runs.size { clock.after_stretches(allowance, runs[..i]) >= allowance }
}

pub proof fn spent_by_the_diary(
  rules: Rules,
  allowance: Int,
  diary: fn(Int) -> [Fact],
  slices: [Slice],
  runs: [Stretch],
  spent: Int,
  minute: Int,
) {
  require tiles(slices, latest), is_spent_from(spent, allowance, slices, runs)
  require every i in 0..slices.size { follows(runs[i], rules, slices[i].span, diary) }
  require earliest <= minute < latest

  claim (minute >= spent) == (minute_by_minute(rules, allowance, diary, minute) >= allowance)

  spec at = slice_at(slices, minute)
  spec span = slices[at].span
  slices_add_up(rules, allowance, diary, slices[..at], runs[..at], span.start)
  minutes_add_up(rules, allowance, diary, span, runs[at], minute - span.start)
}

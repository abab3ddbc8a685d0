// Why running the clock a slice at a time comes to the same as a minute at a time.
part of timekeeping

pub proof fn slices_add_up(
  rules: Rules,
  allowance: Int,
  diary: fn(Int) -> [Fact],
  slices: [Slice],
  runs: [Stretch],
  end: Int,
) {
  require tiles(slices, end), runs.size == slices.size
  require every i in 0..slices.size { follows(runs[i], rules, slices[i].span, diary) }

  claim clock.after_stretches(allowance, runs) == minute_by_minute(rules, allowance, diary, end)

  if slices.size > 0 {
    last = slices.size - 1
    slices_add_up(rules, allowance, diary, slices[..last], runs[..last], slices[last].span.start)
    minutes_add_up(rules, allowance, diary, slices[last].span, runs[last], runs[last].length)
  }
}

proof fn minutes_add_up(
  rules: Rules,
  allowance: Int,
  diary: fn(Int) -> [Fact],
  span: Span,
  stretch: Stretch,
  n: Int,
) {
  require follows(stretch, rules, span, diary), 0 <= n <= stretch.length

  spec before = minute_by_minute(rules, allowance, diary, span.start)
  claim clock.after_minutes(allowance, before, stretch, n)
    == minute_by_minute(rules, allowance, diary, span.start + n)

  if n > 0 {
    minutes_add_up(rules, allowance, diary, span, stretch, n - 1)
  }
}

proof fn once_spent_always_spent(
  allowance: Int,
  slices: [Slice],
  runs: [Stretch],
  at: Int,
  split: Int,
) {
  require lines_up(slices, runs), 0 <= at < runs.size, 0 <= split < runs[at].length
  require every i in 0..at {
    every n in 0..runs[i].length { clock_within(allowance, runs, i, n) < allowance }
  }

  require every n in 0..runs[at].length {
    (n < split) == (clock_within(allowance, runs, at, n) < allowance)
  }

  claim is_spent_from(slices[at].span.start + split, allowance, slices, runs)

  prove every i in at + 1..runs.size { clock.after_stretches(allowance, runs[..i]) >= allowance }
}

pub proof fn spent_by_the_diary(
  rules: Rules,
  allowance: Int,
  diary: fn(Int) -> [Fact],
  slices: [Slice],
  runs: [Stretch],
  spent: Int,
  minute: Int,
) {
  require tiles(slices, latest), is_spent_from(spent, allowance, slices, runs)
  require every i in 0..slices.size { follows(runs[i], rules, slices[i].span, diary) }
  require earliest <= minute < latest

  claim (minute >= spent) == (minute_by_minute(rules, allowance, diary, minute) >= allowance)

  spec at = slice_at(slices, minute)
  spec span = slices[at].span
  slices_add_up(rules, allowance, diary, slices[..at], runs[..at], span.start)
  minutes_add_up(rules, allowance, diary, span, runs[at], minute - span.start)
}

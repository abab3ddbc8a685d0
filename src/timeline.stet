// Lays the two accounts side by side, and cuts them wherever either one changes.
import ./clock { Stretch, Ticks }
import ./counting { Fact, Rules }
import ./minutes { Minute, Span, earliest, latest }

pub table Side | title: Str {
  owner        | "Owner"
  customer     | "Customer"
}

pub fn Side.other(self) -> Side {
  if self is :owner { :customer } else { :owner }
}

// An account's assertion that something was so throughout a span.
pub data Mark { fact: Fact, span: Span }

// A span in which neither account changes. A fact may be listed more than once.
pub data Slice { span: Span, owner: List<Fact>, customer: List<Fact> }

pub fn Slice.facts(self, side: Side) -> [Fact] {
  if side is :owner { @owner } else { @customer }
}

spec fn asserted_at(marks: [Mark], minute: Int) -> [Fact] {
  marks.filter(mark => mark.span.start <= minute < mark.span.end).map(mark => mark.fact)
}

// The slices run from the earliest minute to `end`, with no gap and no overlap.
pub spec fn tiles(slices: [Slice], end: Int) -> Bool {
  if slices.size == 0 { return end == earliest }
  slices[0].span.start == earliest
    and slices[slices.size - 1].span.end == end
    and every i in 1..slices.size { slices[i - 1].span.end == slices[i].span.start }
}

// In each of its minutes, the slice has just what this side's account asserts.
pub spec fn is_true_to(slice: Slice, side: Side, marks: [Mark]) -> Bool {
  every minute in slice.span.start..slice.span.end {
    asserted_at(marks, minute) == if side is :owner { slice.owner } else { slice.customer }
  }
}

fn facts_at(marks: [Mark], minute: Minute) -> List<Fact> {
  claim result == asserted_at(marks, minute)

  marks.filter(mark => mark.span.covers(minute)).map(mark => mark.fact)
}

fn next_change(marks: [Mark], after: Minute) -> Minute {
  require after < latest

  claim result > after
  claim every mark in marks {
    not (after < mark.span.start < result) and not (after < mark.span.end < result)
  }

  var next: Minute = latest
  for mark in marks {
    if mark.span.start > after { next = min(next, mark.span.start) }
    if mark.span.end > after { next = min(next, mark.span.end) }
  }

  next
}

pub fn cut(owner: [Mark], customer: [Mark]) -> List<Slice> {
  claim tiles(result, latest)
  claim every slice in result { is_true_to(slice, :owner, owner) }
  claim every slice in result { is_true_to(slice, :customer, customer) }

  var slices = List<Slice>(), start: Minute = earliest
  while start < latest {
    invariant tiles(slices, start)
    invariant every slice in slices { is_true_to(slice, :owner, owner) }
    invariant every slice in slices { is_true_to(slice, :customer, customer) }

    end = min(next_change(owner, start), next_change(customer, start))
    slices.push(Slice {
      span: Span { start, end },
      owner: facts_at(owner, start),
      customer: facts_at(customer, start),
    })

    start = end
  }

  slices
}

pub fn stretches(rules: Rules, slices: [Slice], side: Side) -> List<Stretch> {
  claim result.size == slices.size
  claim every i in 0..slices.size { is_stretch_of(result[i], rules, slices[i], side) }

  slices.map(slice => Stretch(rules, slice.facts(side), slice.span.length()))
}

// The first minute that begins with no allowance left, or `latest` if some is always left.
pub fn spent_at(allowance: Ticks, slices: [Slice], runs: [Stretch]) -> Minute {
  var counted = 0
  for at, stretch in runs {
    on_laytime = stretch.laytime_minutes(allowance, counted)
    if on_laytime < stretch.length { return slices[at].span.start + on_laytime }
    counted = stretch.advance(allowance, counted)
  }

  latest
}

// What an account means: the clock at `end`, when each earlier minute has added its one share.
pub spec fn minute_by_minute(rules: Rules, allowance: Int, marks: [Mark], end: Int) -> Int {
  decreases max(end - earliest, 0)

  if end <= earliest { return 0 }
  before = minute_by_minute(rules, allowance, marks, end - 1)
  before + counting.lowest_share(rules, asserted_at(marks, end - 1), before >= allowance)
}

// The time that one account puts on the clock, whatever the other says.
pub fn time_counted(rules: Rules, allowance: Ticks, marks: [Mark]) -> Ticks {
  claim result == minute_by_minute(rules, allowance, marks, latest)

  slices = cut(marks, [])
  runs = stretches(rules, slices, :owner)
  proof slices_add_up(rules, allowance, marks, slices, :owner, runs, latest)
  clock.run(allowance, runs)
}

spec fn is_stretch_of(stretch: Stretch, rules: Rules, slice: Slice, side: Side) -> Bool {
  facts = if side is :owner { slice.owner } else { slice.customer }
  stretch.length == slice.span.end - slice.span.start
    and stretch.on_laytime == counting.lowest_share(rules, facts, false)
    and stretch.on_demurrage == counting.lowest_share(rules, facts, true)
}

proof fn slices_add_up(
  rules: Rules,
  allowance: Int,
  marks: [Mark],
  slices: [Slice],
  side: Side,
  runs: [Stretch],
  end: Int,
) {
  require tiles(slices, end), runs.size == slices.size
  require every i in 0..slices.size {
    is_true_to(slices[i], side, marks) and is_stretch_of(runs[i], rules, slices[i], side)
  }

  claim clock.after_stretches(allowance, runs) == minute_by_minute(rules, allowance, marks, end)

  if slices.size > 0 {
    last = slices.size - 1
    slices_add_up(
      rules,
      allowance,
      marks,
      slices[..last],
      side,
      runs[..last],
      slices[last].span.start,
    )
    minutes_add_up(rules, allowance, marks, slices[last], side, runs[last], runs[last].length)
  }
}

proof fn minutes_add_up(
  rules: Rules,
  allowance: Int,
  marks: [Mark],
  slice: Slice,
  side: Side,
  stretch: Stretch,
  n: Int,
) {
  require is_true_to(slice, side, marks), is_stretch_of(stretch, rules, slice, side)
  require 0 <= n <= stretch.length

  spec before = minute_by_minute(rules, allowance, marks, slice.span.start)
  claim clock.after_minutes(allowance, before, stretch, n)
    == minute_by_minute(rules, allowance, marks, slice.span.start + n)

  if n > 0 {
    minutes_add_up(rules, allowance, marks, slice, side, stretch, n - 1)
  }
}

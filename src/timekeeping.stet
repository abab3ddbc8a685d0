// Runs the clock along a timeline's slices, to find the time counted and when the allowance is
// spent.
part proofs/timekeeping

import ./assertions { Mark, asserted_at }
import ./clock { Stretch, Ticks }
import ./counting { Fact, Rules, count_alike, lowest_share }
import ./diaries { minute_by_minute }
import ./minutes { Minute, Span, earliest, latest }
import ./sides { Side }
import ./timeline { Slice, slice_at, tiles }

pub fn stretches(rules: Rules, slices: [Slice], side: Side) -> List<Stretch> {
  claim result.size == slices.size
  claim every i in 0..slices.size {
    is_stretch_of(result[i], rules, slices[i].span, slices[i].says(side))
  }

  slices.map(slice => Stretch(rules, slice.facts(side), slice.span.length()))
}

// There's a stretch for each slice, of the same length.
pub spec fn lines_up(slices: [Slice], runs: [Stretch]) -> Bool {
  tiles(slices, latest)
    and runs.size == slices.size
    and every i in 0..slices.size { runs[i].length == slices[i].span.end - slices[i].span.start }
}

// The clock `n` minutes into the stretch at this position.
pub spec fn clock_within(allowance: Int, runs: [Stretch], at: Int, n: Int) -> Int {
  if at < 0 or at >= runs.size { return 0 }
  clock.after_minutes(allowance, clock.after_stretches(allowance, runs[..at]), runs[at], n)
}

pub spec fn is_spent_from(spent: Int, allowance: Int, slices: [Slice], runs: [Stretch]) -> Bool {
  runs.size == slices.size and every i in 0..runs.size {
    every n in 0..runs[i].length {
      (slices[i].span.start + n >= spent) == (clock_within(allowance, runs, i, n) >= allowance)
    }
  }
}

// The first minute that begins with no allowance left, or `latest` if some is always left.
pub fn spent_at(allowance: Ticks, slices: [Slice], runs: [Stretch]) -> Minute {
  claim if lines_up(slices, runs) { is_spent_from(result, allowance, slices, runs) }

  var counted = 0
  for at, stretch in runs {
    invariant counted == clock.after_stretches(allowance, runs[..at])

    on_laytime = stretch.laytime_minutes(allowance, counted)
    proof clock.laytime_comes_first(allowance, counted, stretch, on_laytime)
    if on_laytime < stretch.length {
      prove if lines_up(slices, runs) {
        is_spent_from(slices[at].span.start + on_laytime, allowance, slices, runs)
      } by {
        once_spent_always_spent(allowance, slices, runs, at, on_laytime)
      }

      return slices[at].span.start + on_laytime
    }

    counted = stretch.advance(allowance, counted)
  }

  latest
}

// The time that one account puts on the clock, whatever the other says.
pub fn time_counted(rules: Rules, allowance: Ticks, marks: [Mark]) -> Ticks {
  claim result == minute_by_minute(rules, allowance, minute => asserted_at(marks, minute), latest)

  slices = timeline.cut(marks, [])
  runs = stretches(rules, slices, :owner)
  prove every i in 0..slices.size {
    follows(runs[i], rules, slices[i].span, minute => asserted_at(marks, minute))
  } by {
    prove every minute in slices[i].span.start..slices[i].span.end {
      count_alike(rules, slices[i].owner, asserted_at(marks, minute))
    } by {
      counting.same_or_idle_facts_count_alike(rules, slices[i].owner, asserted_at(marks, minute))
    }
  }

  proof slices_add_up(rules, allowance, minute => asserted_at(marks, minute), slices, runs, latest)
  clock.run(allowance, runs)
}

pub spec fn is_stretch_of(stretch: Stretch, rules: Rules, span: Span, facts: [Fact]) -> Bool {
  stretch.length == span.end - span.start
    and stretch.on_laytime == lowest_share(rules, facts, false)
    and stretch.on_demurrage == lowest_share(rules, facts, true)
}

// The stretch has the diary's rates, in every minute of the span.
pub spec fn follows(stretch: Stretch, rules: Rules, span: Span, diary: fn(Int) -> [Fact]) -> Bool {
  stretch.length == span.end - span.start
    and every minute in span.start..span.end { is_stretch_of(stretch, rules, span, diary(minute)) }
}

// Lays the two accounts side by side, and cuts them wherever either one changes.
part proofs/timeline

import ./assertions { Mark }
import ./counting { Fact }
import ./minutes { Minute, Span, earliest, latest }
import ./sides { Side }

// A span in which neither account changes. A fact may be listed more than once.
pub data Slice { span: Span, owner: List<Fact>, customer: List<Fact> }

pub spec fn Slice.says(self, side: Side) -> [Fact] {
  if side is :owner { @owner } else { @customer }
}

pub fn Slice.facts(self, side: Side) -> [Fact] {
  if side is :owner { @owner } else { @customer }
}

// The slices run from the earliest minute to `end`, with no gap and no overlap.
pub spec fn tiles(slices: [Slice], end: Int) -> Bool {
  if slices.size == 0 { return end == earliest }
  slices[0].span.start == earliest
    and slices[slices.size - 1].span.end == end
    and every i in 1..slices.size { slices[i - 1].span.end == slices[i].span.start }
}

// The facts are those of the marks that cover this minute, in any order.
spec fn lists_all(facts: [Fact], marks: [Mark], minute: Int) -> Bool {
  (every mark in marks {
    if mark.span.start <= minute < mark.span.end { facts.has(mark.fact) }
  })
    and every fact in facts {
      any mark in marks {
        mark.fact == fact and mark.span.start <= minute < mark.span.end
      }
    }
}

// In each of its minutes, the slice has just what this side's account asserts.
pub spec fn is_true_to(slice: Slice, side: Side, marks: [Mark]) -> Bool {
  every minute in slice.span.start..slice.span.end {
    lists_all(if side is :owner { slice.owner } else { slice.customer }, marks, minute)
  }
}

// Goes forward through one account. `current` has the marks that have begun and not yet ended.
type Cursor { marks: List<Mark>, begun: Size = 0, current: List<Mark> = [] }

// The cursor is ready to move to this minute.
spec fn Cursor.is_ready(self, minute: Int) -> Bool {
  @begun <= @marks.size
    and (every i in 0..@marks.size {
      every j in i..@marks.size { @marks[i].span.start <= @marks[j].span.start }
    })
    and (every i in 0..@begun { @marks[i].span.end <= minute or @current.has(@marks[i]) })
    and every mark in @current { @marks.has(mark) and mark.span.start <= minute }
}

spec fn Cursor.reads(self, marks: [Mark], minute: Int) -> Bool {
  @is_ready(minute) and is_permutation(@marks, marks)
}

fn Cursor.new(marks: [Mark]) -> Cursor {
  claim result.reads(marks, earliest)

  Cursor { marks: marks.sorted_by(mark => mark.span.start) }
}

// Returns what's asserted at this minute, and until when that's sure to last.
fn Cursor.move_to(edit self, minute: Minute) -> (List<Fact>, Minute) {
  proved require minute < latest and @is_ready(minute)

  claim @marks == old @marks and result.1 > minute
  claim every later in minute..result.1 { lists_all(result.0, @marks, later) }
  claim every later in minute..=latest { @is_ready(later) }

  while @begun < @marks.size and @marks[@begun].span.start <= minute {
    @current.push(@marks[@begun])
    @begun += 1
  }

  @current.retain(mark => mark.span.end > minute)
  var until: Minute = if @begun < @marks.size { @marks[@begun].span.start } else { latest }
  for mark in @current { until = min(until, mark.span.end) }
  facts = @current.map(mark => mark.fact)
  prove every mark in @current {
    @marks.has(mark) and mark.span.start <= minute and until <= mark.span.end
  }

  prove every i in @begun..@marks.size { until <= @marks[i].span.start }
  prove every i in 0..@begun { @marks[i].span.end <= minute or @current.has(@marks[i]) }

  (facts, until)
}

pub fn cut(owner: [Mark], customer: [Mark]) -> List<Slice> {
  claim tiles(result, latest)
  claim every slice in result { slice.span.start < slice.span.end }
  claim every slice in result { is_true_to(slice, :owner, owner) }
  claim every slice in result { is_true_to(slice, :customer, customer) }

  var owner_cursor = Cursor(owner), customer_cursor = Cursor(customer)
  var slices = List<Slice>(), start: Minute = earliest
  while start < latest {
    (owner_facts, owner_until) = owner_cursor.move_to(start)
    (customer_facts, customer_until) = customer_cursor.move_to(start)
    end = min(owner_until, customer_until)
    slices.push(Slice { span: Span { start, end }, owner: owner_facts, customer: customer_facts })
    start = end
  }

  slices
}

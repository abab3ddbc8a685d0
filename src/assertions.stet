// What an account or the calendar asserts, as a list of marks, and how to take some of it back.
import ./counting { Fact }
import ./minutes { Span }

// An account's assertion that something was so throughout a span.
pub data Mark { fact: Fact, span: Span }

pub fn Mark.overlaps(self, other: Mark) -> Bool {
  @span.overlaps(other.span) and @fact == other.fact
}

pub spec fn asserts(marks: [Mark], fact: Fact, minute: Int) -> Bool {
  any mark in marks {
    mark.fact == fact and mark.span.start <= minute < mark.span.end
  }
}

pub spec fn asserted_at(marks: [Mark], minute: Int) -> [Fact] {
  opaque

  claim every fact: Fact { result.has(fact) == asserts(marks, fact, minute) }

  marks.filter(mark => mark.span.start <= minute < mark.span.end).map(mark => mark.fact)
}

// What's left of the marks, once all that `withdrawn` asserts has been cut out of them.
pub fn without(marks: [Mark], withdrawn: [Mark]) -> List<Mark> {
  claim every fact: Fact, minute: Int {
    asserts(result, fact, minute)
      == (asserts(marks, fact, minute) and not asserts(withdrawn, fact, minute))
  }

  var left = copy marks
  for gone in withdrawn { cut_out(edit left, gone) }
  left
}

fn cut_out(edit marks: List<Mark>, gone: Mark) {
  claim every fact: Fact, minute: Int {
    asserts(marks, fact, minute)
      == (asserts(old marks, fact, minute) and not (gone.fact == fact and gone.span.covers(minute)))
  }

  hit = marks.filter(mark => mark.overlaps(gone))
  if hit.is_empty() { return }
  marks.retain(mark => not mark.overlaps(gone))
  spec missed = marks
  for at, mark in hit {
    invariant every fact: Fact, minute: Int {
      asserts(marks, fact, minute)
        == (asserts(missed, fact, minute)
          or (asserts(hit[..at], fact, minute) and not gone.span.covers(minute)))
    }

    if mark.span.start < gone.span.start {
      marks.push(Mark { ..mark, span: Span { ..mark.span, end: gone.span.start } })
    }

    if gone.span.end < mark.span.end {
      marks.push(Mark { ..mark, span: Span { ..mark.span, start: gone.span.end } })
    }
  }
}

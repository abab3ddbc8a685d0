// A contract and the two accounts of one call, with what each account comes to.
part proofs/port_call

import ./account { Account }
import ./assertions { Mark, asserted_at, asserts }
import ./clock { Stretch, Ticks }
import ./contract { Contract }
import ./counting { Fact, count_alike }
import ./diaries
import ./minutes { Minute, Span, earliest, latest }
import ./money { Money }
import ./sides { Side }
import ./timekeeping
import ./timeline { Slice }

pub data PortCall { contract: Contract, owner: Account, customer: Account }

pub fn PortCall.account(self, side: Side) -> read Account {
  if side is :owner { @owner } else { @customer }
}

// All that one side's account and the contract's calendar say of a minute.
pub spec fn PortCall.facts_at(self, side: Side, minute: Int) -> [Fact] {
  opaque

  claim every fact: Fact {
    result.has(fact) == (@says(side, fact, minute) or @contract.fixes(fact, minute))
  }

  own = if side is :owner { @owner } else { @customer }
  own.facts_at(minute) + @contract.facts_at(minute)
}

pub spec fn PortCall.says(self, side: Side, fact: Fact, minute: Int) -> Bool {
  if side is :owner { @owner.says(fact, minute) } else { @customer.says(fact, minute) }
}

// This side has the fact at this minute, and the other doesn't.
pub spec fn PortCall.says_alone(self, side: Side, fact: Fact, minute: Int) -> Bool {
  @facts_at(side, minute).has(fact) and not @facts_at(side.other(), minute).has(fact)
}

// Whether both sides have the fact at this minute, from their accounts or from the calendar.
pub fn PortCall.shares(self, fact: Fact, minute: Minute) -> Bool {
  claim result == (@facts_at(:owner, minute).has(fact) and @facts_at(:customer, minute).has(fact))

  then = Mark { fact, span: Span { start: minute, end: minute + 1 } }
  (@owner.marks.any(mark => mark.overlaps(then))
      and @customer.marks.any(mark => mark.overlaps(then)))
    or @contract.marks(then.span).any(mark => mark.overlaps(then))
}

// The causes of exceptions that nothing brings into play, each once and in the contract's order.
pub fn PortCall.causes_without_event(self) -> List<Text> {
  claim every cause: Text {
    result.has(cause)
      == ((any rule in @contract.rules.exceptions { rule.cause == cause })
        and not (any entry in @contract.weekly { entry.0 == cause })
        and not (cause == "holiday" and @contract.holidays.size > 0)
        and not any mark in @owner.marks + @customer.marks { mark.fact == :cause(cause) })
  }

  // Nothing that either clock ever meets is listed.
  claim every cause in result {
    every side: Side, minute: Int { not @facts_at(side, minute).has(:cause(cause)) }
  }

  causes = Set.of(@contract.rules.exceptions.map(rule => rule.cause)).keys()
  causes.filter(cause => {
    fact = Fact.cause(cause)
    not (@contract.schedules(cause) or @owner.records(fact) or @customer.records(fact))
  })
}

// What one side's clock shows as this minute begins. Every figure in the report is claimed in terms
// of this, which has no slices and no span to lay the calendar over.
pub spec fn PortCall.clock_at(self, side: Side, end: Int) -> Int {
  diaries.minute_by_minute(
    @contract.rules,
    @contract.tariff.allowance.ticks,
    minute => @facts_at(side, minute),
    end,
  )
}

// What this minute adds to one side's clock.
pub spec fn PortCall.gain(self, side: Side, minute: Int) -> Int {
  @clock_at(side, minute + 1) - @clock_at(side, minute)
}

// Both accounts put this minute before the call, or both put it after.
pub spec fn PortCall.is_outside(self, minute: Int) -> Bool {
  (@owner.says(:completed, minute) and @customer.says(:completed, minute))
    or (@owner.says(:waiting, minute)
      and @customer.says(:waiting, minute)
      and not @owner.says(:work, minute)
      and not @customer.says(:work, minute))
}

// From the first notice or work in either account to the later completion.
pub fn PortCall.extent(self) -> Span {
  claim every minute in earliest..latest { result.covers(minute) or @is_outside(minute) }

  Span {
    start: min(@owner.extent.start, @customer.extent.start),
    end: max(@owner.extent.end, @customer.extent.end),
  }
}

// The calendar also has to reach any weekly cause that an account records before or after the call.
// Otherwise the other account would seem to deny it.
fn PortCall.calendar_span(self) -> Span {
  claim every minute in earliest..latest { result.covers(minute) or @is_outside(minute) }
  claim every fact: Fact, minute: Int {
    if @contract.recurs(fact) and (@owner.says(fact, minute) or @customer.says(fact, minute)) {
      result.covers(minute)
    }
  }

  extent = @extent()
  marks = with_marks(@owner, @customer.marks)
  var span = extent
  for at, mark in marks {
    invariant every i in 0..at {
      if @contract.recurs(marks[i].fact) {
        span.start <= marks[i].span.start and marks[i].span.end <= span.end
      }
    }

    if @contract.recurs(mark.fact) {
      span = Span { start: min(span.start, mark.span.start), end: max(span.end, mark.span.end) }
    }
  }

  span
}

fn with_marks(own: Account, more: [Mark]) -> List<Mark> {
  claim every fact: Fact, minute: Int {
    asserts(result, fact, minute) == (own.says(fact, minute) or asserts(more, fact, minute))
  }

  own.marks + more
}

// The slice has each side's facts for this minute. Outside the call, it may leave one of the
// calendar's off both sides.
pub spec fn PortCall.is_shown_by(self, slice: Slice, minute: Int) -> Bool {
  every fact: Fact {
    (slice.owner.has(fact) == @facts_at(:owner, minute).has(fact)
        and slice.customer.has(fact) == @facts_at(:customer, minute).has(fact))
      or (@is_outside(minute)
        and @contract.fixes(fact, minute)
        and not slice.owner.has(fact)
        and not slice.customer.has(fact))
  }
}

pub spec fn PortCall.is_cut_into(self, slices: [Slice]) -> Bool {
  timeline.tiles(slices, latest) and every i in 0..slices.size {
    slices[i].span.start < slices[i].span.end
      and every minute in slices[i].span.start..slices[i].span.end {
        @is_shown_by(slices[i], minute)
      }
  }
}

pub fn PortCall.slices(self) -> List<Slice> {
  claim @is_cut_into(result)

  calendar = @contract.marks(@calendar_span())
  owner = with_marks(@owner, calendar)
  customer = with_marks(@customer, calendar)
  slices = timeline.cut(owner, customer)
  prove every i in 0..slices.size {
    every minute in slices[i].span.start..slices[i].span.end { @is_shown_by(slices[i], minute) }
  } by {
    prove every fact: Fact { slices[i].owner.has(fact) == asserts(owner, fact, minute) }
  }

  slices
}

pub fn PortCall.time_counted(self, side: Side) -> Ticks {
  claim result == @clock_at(side, latest)

  own = @account(side)
  calendar = @contract.marks(own.extent)
  marks = with_marks(own, calendar)

  // Outside its own extent, an account is idle, so the rest of the calendar doesn't matter.
  proof same_or_idle_facts_keep_the_same_time(
    self,
    side,
    minute => asserted_at(marks, minute),
    latest,
  )
  timekeeping.time_counted(@contract.rules, @contract.tariff.allowance.ticks, marks)
}

pub fn PortCall.spent_at(self, side: Side) -> Minute {
  claim every minute in earliest..latest {
    (minute >= result) == (@clock_at(side, minute) >= @contract.tariff.allowance.ticks)
  }

  slices = @slices()
  runs = timekeeping.stretches(@contract.rules, slices, side)
  spent = timekeeping.spent_at(@contract.tariff.allowance.ticks, slices, runs)
  proof spent_by_the_clock(self, side, slices, runs, spent)
  spent
}

pub fn PortCall.charge(self, side: Side) -> Money {
  claim result.units == @contract.tariff.cents_for(@clock_at(side, latest))

  @contract.tariff.charge(@time_counted(side))
}

// It doesn't matter whose account it is, or what the other side says.
pub proof fn identical_accounts_cost_the_same(
  a: PortCall,
  a_side: Side,
  b: PortCall,
  b_side: Side,
) {
  require identical(a.contract, b.contract)
  require a.account(a_side).agrees_with(b.account(b_side))

  claim if a.charge(a_side) returns one and b.charge(b_side) returns other { one == other }

  same_or_idle_facts_keep_the_same_time(a, a_side, minute => b.facts_at(b_side, minute), latest)
}

// The contracts differ just in their `once spent` exceptions, and this side's account is the same.
spec fn differ_only_once_spent(a: PortCall, b: PortCall, side: Side) -> Bool {
  identical(a.contract, Contract { ..b.contract, rules: a.contract.rules })
    and counting.same_on_laytime(a.contract.rules, b.contract.rules)
    and every fact: Fact, minute: Int { a.says(side, fact, minute) == b.says(side, fact, minute) }
}

// Adding, changing or removing such exceptions never moves the minute at which the allowance is
// spent, and never changes the charge if it's never spent.
pub proof fn once_spent_leaves_laytime_alone(a: PortCall, b: PortCall, side: Side) {
  require differ_only_once_spent(a, b, side)

  claim if a.spent_at(side) returns one and b.spent_at(side) returns other { one == other }
  claim if a.spent_at(side) returns spent
      and spent == latest
      and a.charge(side) returns one
      and b.charge(side) returns other {
    one == other
  }

  prove every end: Int { agree_until_spent(a, b, side, end) } by {
    clocks_agree_until_spent(a, b, side, end)
  }
}

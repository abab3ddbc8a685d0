// Divides the call into periods, and says how each side's clock treats each one.
part proofs/periods

import ./counting { Fact, Rules, Share, full, lowest_share }
import ./minutes { Span, earliest, latest }
import ./port_call { PortCall }
import ./sides { Side }
import ./timeline { Slice }

pub data Counting {
  share: Share,
  is_spent: Bool,
  is_early: Bool,        // This is work that's done before the clock starts.
  in_force: List<Text>,  // These causes have an exception that applies.
  lifted: List<Text>,    // These have none, since it has lapsed or not begun, or work lifts it.
}

pub type Status = not_started | completed | counting(Counting)

pub fn Status.share(self) -> Share {
  if self is :counting(how) { how.share } else { 0 }
}

pub data Period { span: Span, owner: Status, customer: Status }

// The sides agree about a period if it adds the same to both clocks, even for different reasons.
pub fn Period.is_agreed(self) -> Bool { @owner.share() == @customer.share() }

// The clocks can then differ even if the facts are agreed.
pub fn Period.is_spent_on_one_side(self) -> Bool {
  @owner is :counting(owner)
    and @customer is :counting(customer)
    and owner.is_spent != customer.is_spent
}

spec fn share_of(status: Status) -> Int {
  if status is :counting(how) { how.share } else { 0 }
}

spec fn describes(status: Status, rules: Rules, facts: [Fact], is_spent: Bool) -> Bool {
  share_of(status) == lowest_share(rules, facts, is_spent)
    and if status is :counting(how) { how.is_spent == is_spent }
}

fn status(rules: Rules, facts: [Fact], is_spent: Bool) -> Status {
  claim result.share() == rules.share(facts, is_spent)
  claim describes(result, rules, facts, is_spent)

  if facts.has(:completed) { return :completed }
  if rules.base_share(facts) == 0 { return :not_started }

  present = rules.exceptions.filter(rule => rule.share < full and facts.has(:cause(rule.cause)))
  in_force = Set.of(present.filter(rule => rule.applies(facts, is_spent)).map(rule => rule.cause))
  lifted = Set.of(present.map(rule => rule.cause)).difference(in_force)
  :counting(Counting {
    share: rules.share(facts, is_spent),
    is_spent,
    is_early: facts.has(:waiting),
    in_force: in_force.keys(),
    lifted: lifted.keys(),
  })
}

// The periods run from `start` to `end`, with no gap and no overlap.
spec fn tiles(periods: [Period], start: Int, end: Int) -> Bool {
  if periods.size == 0 { return start == end }
  periods[0].span.start == start
    and periods[periods.size - 1].span.end == end
    and every i in 1..periods.size { periods[i - 1].span.end == periods[i].span.start }
}

// In each minute of the span, the status has what this side's clock gains, and whether its
// allowance is spent.
spec fn is_true_to(status: Status, call: PortCall, side: Side, span: Span) -> Bool {
  every minute in span.start..span.end {
    share_of(status) == call.gain(side, minute)
      and if status is :counting(how) {
        how.is_spent == (call.clock_at(side, minute) >= call.contract.tariff.allowance.ticks)
      }
  }
}

spec fn Period.is_true_to(self, call: PortCall) -> Bool {
  @span.start < @span.end
    and is_true_to(@owner, call, :owner, @span)
    and is_true_to(@customer, call, :customer, @span)
}

spec fn Period.time_counted(self, side: Side) -> Int {
  (@span.end - @span.start) * share_of(if side is :owner { @owner } else { @customer })
}

pub fn divide(call: PortCall) -> List<Period> {
  claim tiles(result, call.extent().start, call.extent().end)
  claim every period in result { period.is_true_to(call) }

  // A side's periods add up to its time counted, so no minute is lost or counted twice.
  claim every side: Side {
    result.sum(period => period.time_counted(side)) == call.clock_at(side, latest)
  }

  // No period hides a difference between the clocks, or makes one up.
  claim every period in result {
    every minute in period.span.start..period.span.end {
      period.is_agreed() == (call.gain(:owner, minute) == call.gain(:customer, minute))
    }
  }

  rules = call.contract.rules
  extent = call.extent()
  slices = call.slices()
  owner_spent = call.spent_at(:owner)
  customer_spent = call.spent_at(:customer)

  var periods = List<Period>(), start = extent.start, at = 0
  while start < extent.end {
    // The periods so far reach `start`, and each agrees with both clocks.
    invariant tiles(periods, extent.start, start)
      and every period in periods { period.is_true_to(call) }
    invariant 0 <= at < slices.size and slices[at].span.start <= start

    while slices[at].span.end <= start {
      invariant 0 <= at < slices.size and slices[at].span.start <= start

      at += 1
    }

    slice = slices[at]

    var end = min(slice.span.end, extent.end)
    if owner_spent > start { end = min(end, owner_spent) }
    if customer_spent > start { end = min(end, customer_spent) }

    next = Period {
      span: Span { start, end },
      owner: status(rules, slice.owner, start >= owner_spent),
      customer: status(rules, slice.customer, start >= customer_spent),
    }

    proof status_is_true(next.owner, call, :owner, slice, next.span, start >= owner_spent)
    proof status_is_true(next.customer, call, :customer, slice, next.span, start >= customer_spent)
    add_period(edit periods, next, proof_only(call))
    start = end
  }

  prove every side: Side {
    periods.sum(period => period.time_counted(side)) == call.clock_at(side, latest)
  } by {
    periods_add_up(periods, call, side, extent.start, extent.end)
    port_call.nothing_counts_outside(call, side, earliest, extent.start)
    port_call.nothing_counts_outside(call, side, extent.end, latest)
  }

  periods
}

// Joins the period to the one before it, if neither side tells them apart.
fn add_period(edit periods: List<Period>, take next: Period, call: ProofOnly<PortCall>) {
  proved require next.is_true_to(call) and every period in periods { period.is_true_to(call) }
  proved require periods.size == 0 or tiles(periods, periods[0].span.start, next.span.start)

  claim every period in periods { period.is_true_to(call) }
  claim tiles(
    periods,
    if (old periods).size == 0 { (old next).span.start } else { (old periods)[0].span.start },
    (old next).span.end,
  )

  if edit periods.last() is some(last)
      and last.owner == next.owner
      and last.customer == next.customer {
    last.span.end = next.span.end
  } else {
    periods.push(next)
  }
}

pub proof fn identical_accounts_have_no_disputed_period(call: PortCall) {
  require call.owner.agrees_with(call.customer)

  claim if divide(call) returns periods {
    every period in periods { period.is_agreed() }
  }

  prove every minute: Int {
    call.clock_at(:owner, minute) == call.clock_at(:customer, minute)
  } by {
    port_call.same_or_idle_facts_keep_the_same_time(
      call,
      :owner,
      at => call.facts_at(:customer, at),
      minute,
    )
  }

  if divide(call) returns periods {
    prove every period in periods { period.is_agreed() } by {
      prove call.gain(:owner, period.span.start) == call.gain(:customer, period.span.start)
    }
  }
}

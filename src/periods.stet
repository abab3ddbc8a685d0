// Divides the call into periods, and says how each side's clock treats each one.
import ./counting { Fact, Rules, Share, full }
import ./minutes { Span }
import ./port_call { PortCall }

pub data Counting {
  share: Share,
  is_spent: Bool,
  is_early: Bool,        // This is work that's done before the clock starts.
  in_force: List<Text>,  // These causes have an exception that applies.
  lifted: List<Text>,    // These have none, since it has lapsed or the time was used.
}

pub type Status = not_started | completed | counting(Counting)

pub fn Status.share(self) -> Share {
  if self is :counting(how) { how.share } else { 0 }
}

pub data Period { span: Span, owner: Status, customer: Status }

// The sides agree about a period if it adds the same to both clocks, even for different reasons.
pub fn Period.is_agreed(self) -> Bool { @owner.share() == @customer.share() }

// The clocks can then differ even if the facts are agreed.
pub fn Period.is_spent_on_one_side(self) -> Bool {
  @owner is :counting(owner)
    and @customer is :counting(customer)
    and owner.is_spent != customer.is_spent
}

fn status(rules: Rules, facts: [Fact], is_spent: Bool) -> Status {
  claim result.share() == rules.share(facts, is_spent)

  if facts.has(:completed) { return :completed }
  if rules.base_share(facts) == 0 { return :not_started }

  present = rules.exceptions.filter(rule => rule.share < full and facts.has(:cause(rule.cause)))
  in_force = Set.of(present.filter(rule => rule.applies(facts, is_spent)).map(rule => rule.cause))
  lifted = Set.of(present.map(rule => rule.cause)).difference(in_force)
  :counting(Counting {
    share: rules.share(facts, is_spent),
    is_spent,
    is_early: facts.has(:waiting),
    in_force: in_force.keys(),
    lifted: lifted.keys(),
  })
}

// The periods run from `start` to `end`, with no gap and no overlap.
spec fn tiles(periods: [Period], start: Int, end: Int) -> Bool {
  if periods.size == 0 { return start == end }
  periods[0].span.start == start
    and periods[periods.size - 1].span.end == end
    and every i in 1..periods.size { periods[i - 1].span.end == periods[i].span.start }
}

pub fn divide(call: PortCall) -> List<Period> {
  claim tiles(result, call.extent().start, call.extent().end)

  rules = call.contract.rules
  extent = call.extent()
  slices = call.slices()
  owner_spent = call.spent_at(:owner)
  customer_spent = call.spent_at(:customer)

  var periods = List<Period>(), start = extent.start, at = 0
  while start < extent.end {
    while slices[at].span.end <= start { at += 1 }
    slice = slices[at]

    var end = min(slice.span.end, extent.end)
    if owner_spent > start { end = min(end, owner_spent) }
    if customer_spent > start { end = min(end, customer_spent) }

    add_period(edit periods, Period {
      span: Span { start, end },
      owner: status(rules, slice.owner, start >= owner_spent),
      customer: status(rules, slice.customer, start >= customer_spent),
    })

    start = end
  }

  periods
}

// Joins the period to the one before it, if neither side tells them apart.
fn add_period(edit periods: List<Period>, take next: Period) {
  if edit periods.last() is some(last)
      and last.owner == next.owner
      and last.customer == next.customer {
    last.span.end = next.span.end
  } else {
    periods.push(next)
  }
}

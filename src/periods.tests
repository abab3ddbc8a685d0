import ./model { Story, Terms, call_of, horizon }

test "the periods and the charges match the model, minute by minute" (
  terms: Terms,
  owner: Story,
  customer: Story,
) {
  call = call_of(terms, owner, customer)
  owner_adds = terms.quarters(owner.diary(terms))
  customer_adds = terms.quarters(customer.diary(terms))
  found = divide(call)
  for minute in 0..horizon {
    covering = found.filter(period => period.span.covers(minute))
    if covering is [period] {
      expect period.owner.share() * 4 == owner_adds[minute] * full
      expect period.customer.share() * 4 == customer_adds[minute] * full
      expect period.is_agreed() == (owner_adds[minute] == customer_adds[minute])
      if period.owner is :counting(how) {
        expect how.is_spent == (owner_adds[..minute].sum() >= terms.allowance * 4)
      }
    } else {
      expect covering.is_empty() and owner_adds[minute] == 0 and customer_adds[minute] == 0
      expect not (owner.notice <= minute < owner.completed())
    }
  }

  expect call.charge(:owner).units == terms.cents(owner.diary(terms))
  expect call.charge(:customer).units == terms.cents(customer.diary(terms))
}

test "the order of an account's lines makes no difference" (terms: Terms, story: Story) {
  call = call_of(terms, story, Story { ..story, events: story.events.reversed() + story.events })
  expect divide(call).all(period => period.owner == period.customer)
  expect call.charge(:owner) == call.charge(:customer)
}

import ./models/long_call { LongCall }
import ./models/long_clock
import ./models/short_call { ShortAccount, ShortTerms, horizon_minutes, read_short_call }

test "the periods and the charges match the model, minute by minute" (
  terms: ShortTerms,
  owner: ShortAccount,
  customer: ShortAccount,
) {
  call = read_short_call(terms, owner, customer)
  owner_adds = terms.quarters(owner.diary(terms))
  customer_adds = terms.quarters(customer.diary(terms))
  found = divide(call)
  for minute in 0..horizon_minutes {
    covering = found.filter(period => period.span.covers(minute))
    if covering is [period] {
      expect period.owner.share() * 4 == owner_adds[minute] * full
      expect period.customer.share() * 4 == customer_adds[minute] * full
      expect period.is_agreed() == (owner_adds[minute] == customer_adds[minute])
      if period.owner is :counting(how) {
        expect how.is_spent == (owner_adds[..minute].sum() >= terms.allowance * 4)
      }
    } else {
      expect covering.is_empty() and owner_adds[minute] == 0 and customer_adds[minute] == 0
      expect not (owner.notice <= minute < owner.completed())
    }
  }

  expect call.charge(:owner).units == terms.cents(owner.diary(terms))
  expect call.charge(:customer).units == terms.cents(customer.diary(terms))
}

test "the order of an account's lines makes no difference" (terms: ShortTerms, told: ShortAccount) {
  call = read_short_call(terms, told, ShortAccount {
    ..told,
    events: told.events.reversed() + told.events,
  })

  expect divide(call).all(period => period.owner == period.customer)
  expect call.charge(:owner) == call.charge(:customer)
}

test "the periods and the charges match the model, across weekends and changes of the clocks" (
  generated: LongCall,
) {
  terms = generated.terms
  call = generated.read()
  found = divide(call)
  (start, end) = generated.extent()
  expect found.sum(period => period.span.length()) == (end - start) * 60
  for side in Side.all {
    diary = generated.diary(side)
    run = long_clock.run(terms, diary)
    expect call.time_counted(side) * 4 == run.counted * full
    expect call.charge(side).units == long_clock.cents(terms, diary)

    var minute = start * 60
    for period in found {
      expect terms.port.minute_of(period.span.start) == minute
      status = if side is :owner { period.owner } else { period.customer }
      last = minute + period.span.length() - 1
      if status is :counting(how) {
        expect how.is_spent == run.is_spent(minute) and how.is_spent == run.is_spent(last)
      }

      for hour in minute / 60..=last / 60 {
        expect status.share() * 4
          == long_clock.rate_of(terms, diary[hour], run.is_spent(minute)) * full
      }

      minute = last + 1
    }
  }
}

import ./port_call { PortCall }
import ./samples { account_from, contract_with, read_call }

fn at_11_000_per_day(cargo: Str, account: Str) -> PortCall {
  terms = contract_with("exception: rain, 0%, until spent", allowance: "{cargo} at 11,000 per day")
  read_call(terms, account, account)
}

test "a charge is rounded once, though the allowance isn't a round time" {
  // Four days less 30/11 is 14/11 of a day, which costs 30,545.4545...
  call = at_11_000_per_day("30,000", account_from("2027-03-01 00:00", "2027-03-05 00:00"))
  expect call.charge(:owner) == 30_545.45
}

test "an exception doesn't lapse while a sliver of the allowance is left" {
  // This allows a thousandth of a second more than 52h 22m, and the rain starts just before that.
  call = at_11_000_per_day(
    "24,001.389",
    """
      2027-03-01 00:00 notice
      2027-03-03 04:22 to 2027-03-04 04:22 rain
      2027-03-04 05:22 completed
      """,
  )
  expect call.charge(:owner) == 1000
}

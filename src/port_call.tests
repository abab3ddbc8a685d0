import ./report { write }
import ./samples { contract_with, day_with, read_call }

type Cause = rain | fog | strike | holiday
type Source = owner | customer | weekly | holiday_date

test "each exception is listed once, in the contract's order, unless something has its cause" (
  clauses: List<(Cause, Bool)>,
  sources: List<(Cause, Source)>,
) {
  var contract = contract_with(), listed = List<Text>()
  for (cause, is_capital) in clauses {
    written = if is_capital { cause.name.upper_ascii() } else { Text(cause.name) }
    contract.add("exception: {written}, 100%, always\n")
    listed.push_unique(cause.name)
  }

  // All of these fall outside the call.
  var owner = day_with([]), customer = day_with([])
  for (cause, source) in sources {
    if not clauses.any(clause => clause.0 == cause) { continue }
    match source {
      :owner => owner.add("2026-01-01 00:00 to 00:01 {cause.name}\n")
      :customer => customer.add("2028-01-01 00:00 to 00:01 {cause.name}\n")
      :weekly => contract.add("weekly: {cause.name}, Thu 08:00 to 09:00\n")
      :holiday_date if cause is :holiday => contract.add("holiday: 2027-12-25\n")
      :holiday_date => continue
    }

    listed.retain(name => name != cause.name)
  }

  line: Text = if listed.is_empty() {
    ""
  } else {
    "Exceptions with no event: {listed.join(", ")}\n"
  }

  expect write(read_call(contract, owner, customer))
    .contains("are the same.\n{line}\nAgreed periods")
}

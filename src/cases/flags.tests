// Points that affect each other.
import server/scenarios { CommandResult, run_command }
import ../main { golden, report_command, with_files }
import ../samples { contract_with, crane_and_strike, day_with, too_many_stoppages }

test "each group is flagged and priced by itself" with scenarios {
  customer = day_with([
    "02:00 to 04:00 crane",
    "03:00 to 05:00 strike",
    "07:00 to 08:00 crane",
    "10:00 to 15:00 strike",
    "11:00 to 12:00 crane",
    "13:00 to 14:00 crane",
  ])
  with_files(contract_with(crane_and_strike, allowance: "0h"), day_with([]), customer, () => {
    expect run_command(report_command) == CommandResult { stdout: golden("two_groups") }
  })
}

test "fifteen points that may affect each other are all flagged" with scenarios {
  terms = contract_with(crane_and_strike, allowance: "0h")
  with_files(terms, day_with([]), day_with(too_many_stoppages()), () => {
    expect run_command(report_command) == CommandResult { stdout: golden("too_many_to_try") }
  })
}

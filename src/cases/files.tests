// How the contract and the accounts are read, and what's refused.
import server/scenarios { CommandResult, run_command, write_file }
import ../main {
  example_contract, example_customer, example_owner, golden, report_command, with_files,
}
import ../samples { account_from, contract_with, crane_and_strike, day_with }

test "a comment doesn't swallow the event after a word processor's line break" with scenarios {
  with_files(() => {
    write_file("pasted", example_owner.replace("page 12\n", "page 12\u{2028}"))
    expect run_command("contract pasted owner").stdout.contains("The two charges are the same.")
  })
}

test "a cargo or a loading rate with a point for its thousands is refused" with scenarios {
  (allowance, figure) = each(("24.000 at 9,000", "24.000"), ("24,000 at 9.000", "9.000"))
  terms = example_contract.replace("24,000 at 9,000", allowance)
  with_files(terms, () => {
    expect run_command(report_command) == CommandResult {
      exit_code: 1,
      stderr: "port-time: contract:4: '{figure}' could be read two ways: thousands take a comma, "
        + "and for three decimal places, give both figures in a smaller unit, such as kilograms\n",
    }
  })
}

test "a zone with no slash is refused, and a good name is offered" with scenarios {
  name = each("GMT", "EST", "CET", "Singapore")
  terms = "currency: USD\nzone: {name}\nallowance: 10d\ndemurrage: 24,000 per day\n"
  agreed = account_from("2027-03-12 00:00", "2027-03-30 00:00")
  with_files(terms, agreed, agreed, () => {
    expect run_command(report_command) == CommandResult {
      exit_code: 1,
      stderr: "port-time: contract:2: '{name}' isn't UTC or a known time zone with a slash, "
        + "such as Europe/London\n",
    }

    // London's clocks skip an hour of the eight days on demurrage.
    write_file("contract", terms.replace(name, "Europe/London"))
    expect run_command(report_command).stdout.contains("USD 191,000.00 demurrage")
  })
}

test "a misspelled cause in an account is refused" with scenarios {
  terms = contract_with(crane_and_strike, allowance: "0h")
  with_files(terms, day_with([]), day_with(["02:00 to 04:00 crain"]), () => {
    expect run_command(report_command) == CommandResult {
      exit_code: 1,
      stderr: "port-time: customer:3: 'crain' isn't notice, work, completed "
        + "or one of the contract's exceptions\n",
    }
  })
}

test "an account with notices at different minutes is refused" with scenarios {
  owner = example_owner + "2027-03-03 11:00 notice  # tendered again\n"
  customer = example_customer + "2027-03-03 08:00 notice  # rejected\n"
  reason = "this notice differs from the one on line 2: "
    + "keep the one that this side relies on, and make the others comments\n"
  with_files(example_contract, owner, customer, () => {
    expect run_command(report_command)
      == CommandResult { exit_code: 1, stderr: "port-time: owner:9: {reason}" }

    write_file("owner", example_owner)
    expect run_command(report_command)
      == CommandResult { exit_code: 1, stderr: "port-time: customer:10: {reason}" }
  })
}

test "a notice may be repeated at the same minute, and others kept as comments" with scenarios {
  terms = example_contract.replace("24,000 at", "24,000.500 at")
  owner = example_owner
    + "2027-03-03 08:00 notice  # and by hand\n# 2027-03-03 11:00 notice, tendered again\n"
  customer = example_customer + "# 2027-03-03 08:00 notice, rejected\n"
  with_files(terms, owner, customer, () => {
    expect run_command(report_command) == CommandResult { stdout: golden("notice_repeated") }
  })
}

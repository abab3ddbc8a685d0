// These tests run the real main on a simulated machine.
import server/scenarios { CommandResult, run_command, write_file }
import ./samples { account_from, contract_with, crane_and_strike, day_with, too_many_stoppages }

const example_contract: Str = embed "../examples/contract.txt"
const example_owner: Str = embed "../examples/owner.txt"
const example_customer: Str = embed "../examples/customer.txt"
const example_report: Str = embed "../examples/report.txt"
const example_settlement: Str = embed "../examples/settlement.txt"
const example_settled: Str = embed "../examples/settled.txt"

const golden_files = embed "golden/"

// The report in golden/NAME.txt.
fn golden(name: Str) -> Text {
  file = golden_files.first_where(file => file.0 == "{name}.txt") else panic("no such golden file")
  file.1.utf8() else panic("a report is text")
}

const report_command = "contract owner customer"
const settle_command = "contract owner customer --settle settlement"

// Runs the scene on a machine that has those four files. Any that isn't given is the example's.
fn with_files(
  contract: Str = example_contract,
  owner: Str = example_owner,
  customer: Str = example_customer,
  settlement: Str = example_settlement,
  scene: fn(),
) {
  files: [(Str, [u8])] = [
    ("contract", contract),
    ("owner", owner),
    ("customer", customer),
    ("settlement", settlement),
  ]
  scenarios.run(main, autostart: false, files: files, scene)
}

test "the example's report" with scenarios {
  with_files(() => {
    expect run_command(report_command) == CommandResult { stdout: example_report }
  })
}

test "identical accounts have the same charge" with scenarios {
  with_files(() => {
    expect run_command("contract owner owner").stdout.contains("The two charges are the same.")
  })
}

test "time that's saved earns despatch" with scenarios {
  with_files(() => {
    write_file("quick", "2027-03-03 08:00 notice\n2027-03-04 14:00 completed")
    expect run_command("contract owner quick").stdout.contains("USD 20,000.00 despatch")
  })
}

test "a mistake is reported with its file and line, and nothing is printed" with scenarios {
  with_files(() => {
    write_file("typo", "\n2027-03-32 08:00 notice")
    expect run_command("contract owner typo") == CommandResult {
      exit_code: 1,
      stderr: "port-time: typo:2: '2027-03-32' isn't a date, such as 2027-03-01\n",
    }

    write_file("empty", "")
    expect run_command("empty owner customer")
      == CommandResult { exit_code: 1, stderr: "port-time: empty: there's no 'currency:' line\n" }
  })
}

test "a missing file or operand exits with 2" with scenarios {
  with_files(() => {
    expect run_command("contract x customer")
      == CommandResult { exit_code: 2, stderr: "port-time: \"x\": no such file or folder\n" }
    expect run_command("contract owner x")
      == CommandResult { exit_code: 2, stderr: "port-time: \"x\": no such file or folder\n" }
    expect run_command("contract owner").exit_code == 2
  })
}

test "a comment doesn't swallow the event after a word processor's line break" with scenarios {
  with_files(() => {
    write_file("pasted", example_owner.replace("page 12\n", "page 12\u{2028}"))
    expect run_command("contract pasted owner").stdout.contains("The two charges are the same.")
  })
}

test "the example's settlement" with scenarios {
  with_files(() => {
    expect run_command(settle_command) == CommandResult { stdout: example_settled }
  })
}

test "a mistake in a settlement is reported with its line, and nothing is printed" with scenarios {
  with_files(() => {
    write_file("settlement", "owner concedes: 1-3\ncustomer concedes: 2\n")
    expect run_command(settle_command)
      == CommandResult { exit_code: 1, stderr: "port-time: settlement:2: point 2 is given twice\n" }

    write_file("settlement", "owner concedes: 1\n\nsplit: 2 at 2027-03-04 10:00\n")
    expect run_command(settle_command) == CommandResult {
      exit_code: 1,
      stderr: "port-time: settlement:3: 2027-03-04 10:00 isn't inside point 2, 2027-03-04 08:00 to 10:00\n",
    }
  })
}

test "a settlement that can't be read exits with 2" with scenarios {
  with_files(() => {
    expect run_command("contract owner customer --settle x")
      == CommandResult { exit_code: 2, stderr: "port-time: \"x\": no such file or folder\n" }
    expect run_command("contract owner customer --settle").exit_code == 2
  })
}

test "with every point settled, there's one charge and no disputed period" with scenarios {
  with_files(() => {
    write_file("settlement", "customer concedes: the rest\nsplit: rain\n")
    expect run_command(settle_command) == CommandResult { stdout: golden("all_settled") }
  })
}

const office_contract = """
  currency: USD
  allowance: 30h
  demurrage: 24,000 per day
  despatch: 12,000 per day
  turn time: 6h
  office hours: Mon-Fri 08:00 to 17:00
  exception: rain, 0%, until spent
  exception: ship crane, 50%, always
  exception: weekend, 0%, until spent
  weekly: weekend, Sat 12:00 to Mon 08:00
  """

test "open points keep their numbers, and are valued and flagged afresh" with scenarios {
  owner = """
    2027-03-04 16:00 notice
    2027-03-05 08:00 to 09:00 rain
    2027-03-05 14:00 to 16:00 rain
    2027-03-05 20:00 to 22:00 ship crane
    2027-03-08 18:00 completed
    """
  customer = """
    2027-03-04 16:45 notice # on board
    2027-03-05 06:00 to 10:00 rain
    2027-03-05 13:00 to 19:00 rain # weather station
    2027-03-05 20:00 to 2027-03-06 02:00 ship crane
    2027-03-08 10:00 to 12:00 ship crane
    2027-03-08 17:00 completed
    """
  settlement = """
    owner concedes: rain
    customer concedes: 7-8
    split: 2 at 2027-03-05 07:30
    split: 5 at 2027-03-05 17:00
    """
  with_files(office_contract, owner, customer, settlement, () => {
    expect run_command(settle_command) == CommandResult { stdout: golden("partly_settled") }
  })
}

test "a split rounds down, and may move the start or the completion" with scenarios {
  owner = """
    2027-03-01 16:00 notice
    2027-03-02 14:00 to 2027-03-04 10:45 work
    2027-03-03 09:01 to 10:00 rain
    2027-03-04 10:45 completed
    """
  customer = """
    2027-03-01 17:00 notice
    2027-03-02 14:00 to 2027-03-04 10:00 work
    2027-03-03 09:00 to 10:00 rain
    2027-03-03 15:00 to 15:31 rain
    2027-03-04 10:00 completed
    """
  settlement = """
    split: notice, completed, rain
    customer concedes: work
    """
  with_files(office_contract, owner, customer, settlement, () => {
    expect run_command(settle_command) == CommandResult { stdout: golden("odd_minutes") }
  })
}

test "points that start together have one order, with or without a settlement" with scenarios {
  owner = """
    2027-03-01 08:00 notice
    2027-03-01 16:00 to 17:00 work
    2027-03-02 14:00 completed
    """
  customer = """
    2027-03-01 08:00 notice
    2027-03-01 16:00 to 18:00 ship crane
    2027-03-01 16:00 to 19:00 rain
    2027-03-02 14:00 completed
    """
  with_files(office_contract, owner, customer, () => {
    expect run_command(report_command) == CommandResult { stdout: golden("starting_together") }

    write_file("settlement", "# nothing is agreed yet\n")
    expect run_command(settle_command)
      == CommandResult { stdout: "Settlement\n==========\nNone.\n\n{golden("starting_together")}" }
  })
}

const storm_contract = """
  currency: USD
  allowance: 24h
  demurrage: 24,000 per day
  despatch: 12,000 per day
  exception: storm, 50%, once spent
  """

test "a storm counts in full on laytime, and as half on demurrage" with scenarios {
  agreed = """
    2027-03-01 08:00 notice
    2027-03-02 04:00 to 14:00 storm
    2027-03-03 08:00 completed
    """
  with_files(storm_contract, agreed, agreed, () => {
    expect run_command(report_command) == CommandResult { stdout: golden("storm_agreed") }
  })
}

test "a disputed storm is worth something only on demurrage" with scenarios {
  owner = account_from("2027-03-01 08:00", "2027-03-03 08:00")
  customer = """
    2027-03-01 08:00 notice
    2027-03-01 10:00 to 13:00 storm
    2027-03-02 18:00 to 22:00 storm # port closed
    2027-03-03 08:00 completed
    """
  with_files(storm_contract, owner, customer, () => {
    expect run_command(report_command) == CommandResult { stdout: golden("storm_disputed") }
  })
}

test "storms change nothing if the allowance is never spent" with scenarios {
  owner = """
    2027-03-01 08:00 notice
    2027-03-01 10:00 to 16:00 storm
    2027-03-02 02:00 completed
    """
  customer = """
    2027-03-01 08:00 notice
    2027-03-01 10:00 to 18:00 storm
    2027-03-02 02:00 completed
    """
  with_files(storm_contract, owner, customer, () => {
    expect run_command(report_command) == CommandResult { stdout: golden("storm_on_laytime") }
  })
}

test "once spent goes with another line, a weekly cause and unless used" with scenarios {
  terms = """
    currency: USD
    allowance: 24h
    demurrage: 24,000 per day
    despatch: 12,000 per day
    exception: rain, 0%, until spent
    exception: rain, 2/3, Once Spent
    exception: night, 50%, once spent, unless used
    weekly: night, Mon-Sun 22:00 to 06:00
    """
  agreed = """
    2027-03-01 08:00 notice
    2027-03-01 10:00 to 12:00 rain
    2027-03-02 13:00 to 16:00 rain
    2027-03-02 20:00 to 2027-03-03 01:00 work
    2027-03-03 08:00 completed
    """
  with_files(terms, agreed, agreed, () => {
    expect run_command(report_command) == CommandResult { stdout: golden("rain_and_nights") }
  })
}

test "the minute in which the allowance runs out counts in full, despite a strike" with scenarios {
  terms = """
    currency: USD
    allowance: 10,000 at 7,000 per day
    demurrage: 24,000 per day
    exception: strike, 0%, once spent
    """
  agreed = """
    2027-03-01 08:00 notice
    2027-03-02 12:00 to 2027-03-03 06:00 strike
    2027-03-03 08:00 completed
    """
  with_files(terms, agreed, agreed, () => {
    expect run_command(report_command) == CommandResult { stdout: golden("strike_after_cargo") }
  })
}

test "a storm on demurrage can be split" with scenarios {
  owner = """
    2027-03-01 08:00 notice
    2027-03-02 12:00 to 14:00 storm
    2027-03-03 08:00 completed
    """
  customer = """
    2027-03-01 08:00 notice
    2027-03-02 12:00 to 20:00 storm
    2027-03-03 07:00 completed
    """
  with_files(storm_contract, owner, customer, () => {
    write_file("settlement", "split: storm\n")
    expect run_command(settle_command) == CommandResult { stdout: golden("storm_split") }
  })
}

test "other words for an exception's scope are refused, and once spent is offered" with scenarios {
  agreed = account_from("2027-03-01 08:00", "2027-03-03 08:00")
  with_files(storm_contract.replace("once spent", "on demurrage"), agreed, agreed, () => {
    expect run_command(report_command) == CommandResult {
      exit_code: 1,
      stderr: "port-time: contract:5: expected 'CAUSE, SHARE, until spent', "
        + "'CAUSE, SHARE, once spent' or 'CAUSE, SHARE, always', and then ', unless used' or nothing\n",
    }
  })
}

test "with an allowance of nothing, once spent applies from the start" with scenarios {
  terms = """
    currency: USD
    allowance: 0h
    demurrage: 24,000 per day
    exception: holiday, 50%, once spent
    holiday: 2027-03-01
    """
  agreed = account_from("2027-03-01 08:00", "2027-03-01 14:00")
  with_files(terms, agreed, agreed, () => {
    printed = run_command(report_command).stdout
    expect printed.contains("2027-03-01 08:00 to 14:00  6h 00m  50% demurrage, holiday")
    expect printed.contains("USD 3,000.00 demurrage")
  })
}

test "an account with notices at different minutes is refused" with scenarios {
  owner = example_owner + "2027-03-03 11:00 notice  # tendered again\n"
  customer = example_customer + "2027-03-03 08:00 notice  # rejected\n"
  reason = "this notice differs from the one on line 2: "
    + "keep the one that this side relies on, and make the others comments\n"
  with_files(example_contract, owner, customer, () => {
    expect run_command(report_command)
      == CommandResult { exit_code: 1, stderr: "port-time: owner:9: {reason}" }

    write_file("owner", example_owner)
    expect run_command(report_command)
      == CommandResult { exit_code: 1, stderr: "port-time: customer:10: {reason}" }
  })
}

test "a notice may be repeated at the same minute, and others kept as comments" with scenarios {
  terms = example_contract.replace("24,000 at", "24,000.500 at")
  owner = example_owner
    + "2027-03-03 08:00 notice  # and by hand\n# 2027-03-03 11:00 notice, tendered again\n"
  customer = example_customer + "# 2027-03-03 08:00 notice, rejected\n"
  with_files(terms, owner, customer, () => {
    expect run_command(report_command) == CommandResult { stdout: golden("notice_repeated") }
  })
}

test "a second --settle is a wrong command line, however it's written" with scenarios {
  first = each("--settle first", "--settle=first")
  second = each("--settle second", "--settle=second", "--settle first", "--settle missing")
  command = each(
    "contract owner customer {first} {second}",
    "{first} contract {second} owner customer",
    "{first} contract owner customer {second} --settle settlement",
  )
  with_files(() => {
    write_file("first", "owner concedes: 1\n")
    write_file("second", "customer concedes: 3\n")
    expect run_command(command) == CommandResult {
      exit_code: 2,
      stderr: "port-time: --settle is given more than once: put the whole settlement in one file "
        + "(see --help)\n",
    }
  })
}

test "a cargo or a loading rate with a point for its thousands is refused" with scenarios {
  (allowance, figure) = each(("24.000 at 9,000", "24.000"), ("24,000 at 9.000", "9.000"))
  terms = example_contract.replace("24,000 at 9,000", allowance)
  with_files(terms, () => {
    expect run_command(report_command) == CommandResult {
      exit_code: 1,
      stderr: "port-time: contract:4: '{figure}' could be read two ways: thousands take a comma, "
        + "and for three decimal places, give both figures in a smaller unit, such as kilograms\n",
    }
  })
}

test "a misspelled cause in the contract is listed as having no event" with scenarios {
  terms = example_contract + "exception: rian, 50%, once spent\n"
  with_files(terms, () => {
    expect run_command(report_command) == CommandResult { stdout: golden("misspelled_cause") }
  })
}

test "exceptions with no event go by the calendar and the accounts as given" with scenarios {
  terms = """
    currency: USD
    zone: UTC
    allowance: 24h
    demurrage: 24,000 per day
    exception: Strike, 0%, until spent
    exception: rain, 0%, until spent
    exception: holiday, 0%, until spent
    exception: weekend, 0%, until spent
    exception: fog, 0%, until spent
    exception: bunkering, 100%, always
    exception: strike, 50%, once spent
    weekly: weekend, Sat 12:00 to Mon 08:00
    """
  owner = """
    2027-03-01 08:00 notice
    2027-02-27 04:00 to 06:00 fog
    2027-03-02 14:00 completed
    """
  customer = """
    2027-03-01 08:00 notice
    2027-03-01 10:00 to 12:00 rain
    2027-03-02 14:00 completed
    """
  with_files(terms, owner, customer, () => {
    write_file("settlement", "customer concedes: the rest\n")
    expect run_command(settle_command) == CommandResult { stdout: golden("idle_exceptions") }
  })
}

test "a zone with no slash is refused, and a good name is offered" with scenarios {
  name = each("GMT", "EST", "CET", "Singapore")
  terms = "currency: USD\nzone: {name}\nallowance: 10d\ndemurrage: 24,000 per day\n"
  agreed = account_from("2027-03-12 00:00", "2027-03-30 00:00")
  with_files(terms, agreed, agreed, () => {
    expect run_command(report_command) == CommandResult {
      exit_code: 1,
      stderr: "port-time: contract:2: '{name}' isn't UTC or a known time zone with a slash, "
        + "such as Europe/London\n",
    }

    // London's clocks skip an hour of the eight days on demurrage.
    write_file("contract", terms.replace(name, "Europe/London"))
    expect run_command(report_command).stdout.contains("USD 191,000.00 demurrage")
  })
}

test "work before the clock starts counts at its own rate" with scenarios {
  terms = """
    currency: USD
    allowance: 24h
    demurrage: 24,000 per day
    despatch: 12,000 per day
    turn time: 6h
    early work: 50%
    exception: ship crane, 1/3, always
    """
  owner = """
    2027-03-01 08:00 notice
    2027-03-01 06:00 to 2027-03-02 12:00 work
    2027-03-01 10:00 to 13:00 ship crane
    2027-03-02 12:00 completed
    """
  with_files(terms, owner, owner.replace("06:00 to", "09:00 to"), () => {
    expect run_command(report_command) == CommandResult { stdout: golden("early_work") }
  })
}

test "a notice at closing time waits out the holidays and the weekend" with scenarios {
  terms = """
    currency: USD
    allowance: 2d
    demurrage: 24,000 per day
    despatch: 12,000 per day
    office hours: Mon-Fri 08:00 to 17:00
    exception: weekend, 0%, until spent
    exception: holiday, 0%, until spent
    weekly: weekend, Sat 12:00 to Mon 08:00
    holiday: 2027-03-26
    holiday: 2027-03-29
    """
  owner = "2027-03-25 16:59 notice  # sent\n2027-03-31 20:00 completed\n"
  customer = "2027-03-25 17:00 notice  # received\n2027-03-31 20:00 completed\n"
  with_files(terms, owner, customer, () => {
    expect run_command(report_command) == CommandResult { stdout: golden("notice_at_closing") }
  })
}

test "an hour that the clocks repeat counts twice, and its times need an offset" with scenarios {
  terms = """
    currency: USD
    allowance: 24h
    demurrage: 24,000 per day
    zone: Europe/Paris
    exception: rain, 0%, until spent
    """
  owner = account_from("2027-10-30 20:00", "2027-10-31 22:00")
  customer = owner + "2027-10-31 02:30+02:00 to 02:30+01:00 rain  # weather station\n"
  with_files(terms, owner, customer.replace("\n", "\r\n"), () => {
    expect run_command(report_command) == CommandResult { stdout: golden("repeated_hour") }

    write_file("customer", owner + "2027-10-31 02:30 to 04:00 rain\n")
    expect run_command(report_command) == CommandResult {
      exit_code: 1,
      stderr: "port-time: customer:3: at this port, 2027-10-31 02:30 has to be written as "
        + "02:30+02:00 or 02:30+01:00\n",
    }
  })
}

test "each group is flagged and priced by itself" with scenarios {
  customer = day_with([
    "02:00 to 04:00 crane",
    "03:00 to 05:00 strike",
    "07:00 to 08:00 crane",
    "10:00 to 15:00 strike",
    "11:00 to 12:00 crane",
    "13:00 to 14:00 crane",
  ])
  with_files(contract_with(crane_and_strike, allowance: "0h"), day_with([]), customer, () => {
    expect run_command(report_command) == CommandResult { stdout: golden("two_groups") }
  })
}

test "fifteen points that may affect each other are all flagged" with scenarios {
  terms = contract_with(crane_and_strike, allowance: "0h")
  with_files(terms, day_with([]), day_with(too_many_stoppages()), () => {
    expect run_command(report_command) == CommandResult { stdout: golden("too_many_to_try") }
  })
}

test "a misspelled cause in an account is refused" with scenarios {
  terms = contract_with(crane_and_strike, allowance: "0h")
  with_files(terms, day_with([]), day_with(["02:00 to 04:00 crain"]), () => {
    expect run_command(report_command) == CommandResult {
      exit_code: 1,
      stderr: "port-time: customer:3: 'crain' isn't notice, work, completed "
        + "or one of the contract's exceptions\n",
    }
  })
}

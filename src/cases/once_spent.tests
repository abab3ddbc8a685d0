// Exceptions that only apply once the allowance is spent.
import server/scenarios { CommandResult, run_command, write_file }
import ../main { golden, report_command, settle_command, with_files }
import ../samples { account_from }

const storm_contract = """
  currency: USD
  allowance: 24h
  demurrage: 24,000 per day
  despatch: 12,000 per day
  exception: storm, 50%, once spent
  """

test "a storm counts in full on laytime, and as half on demurrage" with scenarios {
  agreed = """
    2027-03-01 08:00 notice
    2027-03-02 04:00 to 14:00 storm
    2027-03-03 08:00 completed
    """
  with_files(storm_contract, agreed, agreed, () => {
    expect run_command(report_command) == CommandResult { stdout: golden("storm_agreed") }
  })
}

test "a disputed storm is worth something only on demurrage" with scenarios {
  owner = account_from("2027-03-01 08:00", "2027-03-03 08:00")
  customer = """
    2027-03-01 08:00 notice
    2027-03-01 10:00 to 13:00 storm
    2027-03-02 18:00 to 22:00 storm # port closed
    2027-03-03 08:00 completed
    """
  with_files(storm_contract, owner, customer, () => {
    expect run_command(report_command) == CommandResult { stdout: golden("storm_disputed") }
  })
}

test "storms change nothing if the allowance is never spent" with scenarios {
  owner = """
    2027-03-01 08:00 notice
    2027-03-01 10:00 to 16:00 storm
    2027-03-02 02:00 completed
    """
  customer = """
    2027-03-01 08:00 notice
    2027-03-01 10:00 to 18:00 storm
    2027-03-02 02:00 completed
    """
  with_files(storm_contract, owner, customer, () => {
    expect run_command(report_command) == CommandResult { stdout: golden("storm_on_laytime") }
  })
}

test "once spent goes with another line, a weekly cause and unless used" with scenarios {
  terms = """
    currency: USD
    allowance: 24h
    demurrage: 24,000 per day
    despatch: 12,000 per day
    exception: rain, 0%, until spent
    exception: rain, 2/3, Once Spent
    exception: night, 50%, once spent, unless used
    weekly: night, Mon-Sun 22:00 to 06:00
    """
  agreed = """
    2027-03-01 08:00 notice
    2027-03-01 10:00 to 12:00 rain
    2027-03-02 13:00 to 16:00 rain
    2027-03-02 20:00 to 2027-03-03 01:00 work
    2027-03-03 08:00 completed
    """
  with_files(terms, agreed, agreed, () => {
    expect run_command(report_command) == CommandResult { stdout: golden("rain_and_nights") }
  })
}

test "the minute in which the allowance runs out counts in full, despite a strike" with scenarios {
  terms = """
    currency: USD
    allowance: 10,000 at 7,000 per day
    demurrage: 24,000 per day
    exception: strike, 0%, once spent
    """
  agreed = """
    2027-03-01 08:00 notice
    2027-03-02 12:00 to 2027-03-03 06:00 strike
    2027-03-03 08:00 completed
    """
  with_files(terms, agreed, agreed, () => {
    expect run_command(report_command) == CommandResult { stdout: golden("strike_after_cargo") }
  })
}

test "with an allowance of nothing, once spent applies from the start" with scenarios {
  terms = """
    currency: USD
    allowance: 0h
    demurrage: 24,000 per day
    exception: holiday, 50%, once spent
    holiday: 2027-03-01
    """
  agreed = account_from("2027-03-01 08:00", "2027-03-01 14:00")
  with_files(terms, agreed, agreed, () => {
    printed = run_command(report_command).stdout
    expect printed.contains("2027-03-01 08:00 to 14:00  6h 00m  50% demurrage, holiday")
    expect printed.contains("USD 3,000.00 demurrage")
  })
}

test "a storm on demurrage can be split" with scenarios {
  owner = """
    2027-03-01 08:00 notice
    2027-03-02 12:00 to 14:00 storm
    2027-03-03 08:00 completed
    """
  customer = """
    2027-03-01 08:00 notice
    2027-03-02 12:00 to 20:00 storm
    2027-03-03 07:00 completed
    """
  with_files(storm_contract, owner, customer, () => {
    write_file("settlement", "split: storm\n")
    expect run_command(settle_command) == CommandResult { stdout: golden("storm_split") }
  })
}

test "other words for an exception's scope are refused, and once spent is offered" with scenarios {
  agreed = account_from("2027-03-01 08:00", "2027-03-03 08:00")
  with_files(storm_contract.replace("once spent", "on demurrage"), agreed, agreed, () => {
    expect run_command(report_command) == CommandResult {
      exit_code: 1,
      stderr: "port-time: contract:5: expected 'CAUSE, SHARE, until spent', "
        + "'CAUSE, SHARE, once spent' or 'CAUSE, SHARE, always', and then ', unless used' or nothing\n",
    }
  })
}

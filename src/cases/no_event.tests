// The line that lists the exceptions with no event.
import server/scenarios { CommandResult, run_command, write_file }
import ../main { example_contract, golden, report_command, settle_command, with_files }

test "a misspelled cause in the contract is listed as having no event" with scenarios {
  terms = example_contract + "exception: rian, 50%, once spent\n"
  with_files(terms, () => {
    expect run_command(report_command) == CommandResult { stdout: golden("misspelled_cause") }
  })
}

test "exceptions with no event go by the calendar and the accounts as given" with scenarios {
  terms = """
    currency: USD
    zone: UTC
    allowance: 24h
    demurrage: 24,000 per day
    exception: Strike, 0%, until spent
    exception: rain, 0%, until spent
    exception: holiday, 0%, until spent
    exception: weekend, 0%, until spent
    exception: fog, 0%, until spent
    exception: bunkering, 100%, always
    exception: strike, 50%, once spent
    weekly: weekend, Sat 12:00 to Mon 08:00
    """
  owner = """
    2027-03-01 08:00 notice
    2027-02-27 04:00 to 06:00 fog
    2027-03-02 14:00 completed
    """
  customer = """
    2027-03-01 08:00 notice
    2027-03-01 10:00 to 12:00 rain
    2027-03-02 14:00 completed
    """
  with_files(terms, owner, customer, () => {
    write_file("settlement", "customer concedes: the rest\n")
    expect run_command(settle_command) == CommandResult { stdout: golden("idle_exceptions") }
  })
}

// When the clock runs, and what that comes to.
import server/scenarios { CommandResult, run_command, write_file }
import ../main { golden, report_command, with_files }
import ../samples { account_from }

test "identical accounts have the same charge" with scenarios {
  with_files(() => {
    expect run_command("contract owner owner").stdout.contains("The two charges are the same.")
  })
}

test "time that's saved earns despatch" with scenarios {
  with_files(() => {
    write_file("quick", "2027-03-03 08:00 notice\n2027-03-04 14:00 completed")
    expect run_command("contract owner quick").stdout.contains("USD 20,000.00 despatch")
  })
}

test "work before the clock starts counts at its own rate" with scenarios {
  terms = """
    currency: USD
    allowance: 24h
    demurrage: 24,000 per day
    despatch: 12,000 per day
    turn time: 6h
    early work: 50%
    exception: ship crane, 1/3, always
    """
  owner = """
    2027-03-01 08:00 notice
    2027-03-01 06:00 to 2027-03-02 12:00 work
    2027-03-01 10:00 to 13:00 ship crane
    2027-03-02 12:00 completed
    """
  with_files(terms, owner, owner.replace("06:00 to", "09:00 to"), () => {
    expect run_command(report_command) == CommandResult { stdout: golden("early_work") }
  })
}

test "a notice at closing time waits out the holidays and the weekend" with scenarios {
  terms = """
    currency: USD
    allowance: 2d
    demurrage: 24,000 per day
    despatch: 12,000 per day
    office hours: Mon-Fri 08:00 to 17:00
    exception: weekend, 0%, until spent
    exception: holiday, 0%, until spent
    weekly: weekend, Sat 12:00 to Mon 08:00
    holiday: 2027-03-26
    holiday: 2027-03-29
    """
  owner = "2027-03-25 16:59 notice  # sent\n2027-03-31 20:00 completed\n"
  customer = "2027-03-25 17:00 notice  # received\n2027-03-31 20:00 completed\n"
  with_files(terms, owner, customer, () => {
    expect run_command(report_command) == CommandResult { stdout: golden("notice_at_closing") }
  })
}

test "an hour that the clocks repeat counts twice, and its times need an offset" with scenarios {
  terms = """
    currency: USD
    allowance: 24h
    demurrage: 24,000 per day
    zone: Europe/Paris
    exception: rain, 0%, until spent
    """
  owner = account_from("2027-10-30 20:00", "2027-10-31 22:00")
  customer = owner + "2027-10-31 02:30+02:00 to 02:30+01:00 rain  # weather station\n"
  with_files(terms, owner, customer.replace("\n", "\r\n"), () => {
    expect run_command(report_command) == CommandResult { stdout: golden("repeated_hour") }

    write_file("customer", owner + "2027-10-31 02:30 to 04:00 rain\n")
    expect run_command(report_command) == CommandResult {
      exit_code: 1,
      stderr: "port-time: customer:3: at this port, 2027-10-31 02:30 has to be written as "
        + "02:30+02:00 or 02:30+01:00\n",
    }
  })
}

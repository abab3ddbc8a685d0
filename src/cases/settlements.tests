// What `--settle` prints.
import server/scenarios { CommandResult, run_command, write_file }
import ../main { golden, report_command, settle_command, with_files }

test "with every point settled, there's one charge and no disputed period" with scenarios {
  with_files(() => {
    write_file("settlement", "customer concedes: the rest\nsplit: rain\n")
    expect run_command(settle_command) == CommandResult { stdout: golden("all_settled") }
  })
}

const office_contract = """
  currency: USD
  allowance: 30h
  demurrage: 24,000 per day
  despatch: 12,000 per day
  turn time: 6h
  office hours: Mon-Fri 08:00 to 17:00
  exception: rain, 0%, until spent
  exception: ship crane, 50%, always
  exception: weekend, 0%, until spent
  weekly: weekend, Sat 12:00 to Mon 08:00
  """

test "open points keep their numbers, and are valued and flagged afresh" with scenarios {
  owner = """
    2027-03-04 16:00 notice
    2027-03-05 08:00 to 09:00 rain
    2027-03-05 14:00 to 16:00 rain
    2027-03-05 20:00 to 22:00 ship crane
    2027-03-08 18:00 completed
    """
  customer = """
    2027-03-04 16:45 notice # on board
    2027-03-05 06:00 to 10:00 rain
    2027-03-05 13:00 to 19:00 rain # weather station
    2027-03-05 20:00 to 2027-03-06 02:00 ship crane
    2027-03-08 10:00 to 12:00 ship crane
    2027-03-08 17:00 completed
    """
  settlement = """
    owner concedes: rain
    customer concedes: 7-8
    split: 2 at 2027-03-05 07:30
    split: 5 at 2027-03-05 17:00
    """
  with_files(office_contract, owner, customer, settlement, () => {
    expect run_command(settle_command) == CommandResult { stdout: golden("partly_settled") }
  })
}

test "a split rounds down, and may move the start or the completion" with scenarios {
  owner = """
    2027-03-01 16:00 notice
    2027-03-02 14:00 to 2027-03-04 10:45 work
    2027-03-03 09:01 to 10:00 rain
    2027-03-04 10:45 completed
    """
  customer = """
    2027-03-01 17:00 notice
    2027-03-02 14:00 to 2027-03-04 10:00 work
    2027-03-03 09:00 to 10:00 rain
    2027-03-03 15:00 to 15:31 rain
    2027-03-04 10:00 completed
    """
  settlement = """
    split: notice, completed, rain
    customer concedes: work
    """
  with_files(office_contract, owner, customer, settlement, () => {
    expect run_command(settle_command) == CommandResult { stdout: golden("odd_minutes") }
  })
}

test "points that start together have one order, with or without a settlement" with scenarios {
  owner = """
    2027-03-01 08:00 notice
    2027-03-01 16:00 to 17:00 work
    2027-03-02 14:00 completed
    """
  customer = """
    2027-03-01 08:00 notice
    2027-03-01 16:00 to 18:00 ship crane
    2027-03-01 16:00 to 19:00 rain
    2027-03-02 14:00 completed
    """
  with_files(office_contract, owner, customer, () => {
    expect run_command(report_command) == CommandResult { stdout: golden("starting_together") }

    write_file("settlement", "# nothing is agreed yet\n")
    expect run_command(settle_command)
      == CommandResult { stdout: "Settlement\n==========\nNone.\n\n{golden("starting_together")}" }
  })
}

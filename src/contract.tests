import ./counting { full }
import ./lines { Invalid }
import ./samples { contract_with }

test "every term is read" {
  contract = read(
    contract_with(allowance: "72h") + """
      Despatch: 12,000 per day  # half of demurrage
      zone: Europe/Amsterdam
      turn time: 6h
      early work: 50%
      exception: Rain, 0%, until spent
      exception: ship's  crane, 2/3, always, unless used
      exception: storm, 50%, Once  Spent, unless used
      """
  )

  expect contract.currency == "USD"
  expect contract.tariff == Tariff {
    allowance: Allowance { ticks: 72 * 60 * full },
    demurrage: 24_000,
    despatch: 12_000,
  }

  expect contract.zone.show(0) == "1970-01-01 01:00"
  expect contract.clock_start(100) == 460
  expect contract.rules == Rules {
    early_work: full / 2,
    exceptions: [
      Exception { cause: "rain", share: 0, scope: :until_spent },
      Exception { cause: "ship's crane", share: full * 2 / 3, scope: :always, unless_used: true },
      Exception { cause: "storm", share: full / 2, scope: :once_spent, unless_used: true },
    ],
  }
}

test "a missing or repeated term is refused" {
  expect read("currency: USD\nallowance: 72h") fails invalid("there's no 'demurrage:' line")
  expect read(contract_with("allowance: 2h")) fails Invalid {
    message: "'allowance' is given twice",
    line_number: 4,
  }
}

test "a line that can't be understood is refused, with its number" {
  line = each(
    "turn time 6h",
    "turntime: 6h",
    "turn time:",
    "zone: Atlantis",
    "exception: rain, 0%",
    "exception: rain, 0%, sometimes",
    "exception: rain, 0%, once",
    "exception: rain, 0%, until spent, once spent",
    "exception: rain, 0%, always, unless wet",
    "exception: rain, 0%, always, unless used, really",
    "exception: , 0%, always",
    "exception: work, 0%, always",
    "weekly: Sat 12:00 to Mon 08:00",
    "holiday: Easter",
  )
  expect read(contract_with(line)) fails Invalid { line_number: 4, .. }
}

test "a cause in the calendar needs its exception" {
  expect read(contract_with("holiday: 2027-03-29")) fails invalid(
    "there's no 'exception:' line for 'holiday'"
  )
  expect read(contract_with("weekly: sunday, Sun 00:00 to 24:00")) fails invalid(
    "there's no 'exception:' line for 'sunday'"
  )
}

fn start_after(date: Str, time_of_day: Str) -> Text {
  contract = read(
    contract_with() + """
      turn time: 6h
      office hours: Mon-Fri 08:00 to 17:00
      office hours: Sat 08:00 to 12:00
      holiday: 2027-03-08
      exception: holiday, 0%, until spent
      """
  )
  notice = contract.zone.read(local_time.read_date(date), time_of_day)
  contract.zone.show(contract.clock_start(notice))
}

test "a notice outside office hours takes effect when the office next opens" {
  expect start_after("2027-03-05", "16:59") == "2027-03-05 22:59"
  expect start_after("2027-03-05", "17:00") == "2027-03-06 14:00"
  expect start_after("2027-03-06", "12:00") == "2027-03-09 14:00"
  expect start_after("2027-03-08", "10:00") == "2027-03-09 14:00"
}

type Thousands = Int where 1000 <= it <= 2_000_000

test "no term takes a point for its thousands" (number: Thousands) {
  figure = number.with_commas().replace(",", ".")
  line = each(
    "allowance: {figure} at 9,000 per day",
    "allowance: 24,000 at {figure} per day",
    "allowance: {figure}m",
    "demurrage: {figure} per day",
    "despatch: {figure} per day",
    "turn time: {figure}m",
  )
  expect read(line) fails Invalid { line_number: 1, .. }
}

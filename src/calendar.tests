import ./lines { Invalid }
import ./local_time { read_date }
import ./samples { account_from, contract_with, read_call }

fn occurrences(times: Str, date: Str) -> List<Text> {
  paris = PortZone.named("Europe/Paris")
  day = whole_day(paris, read_date(date)) else panic("Paris skips no day")
  spans = read_weekly(times).spans(paris, day)
  spans.map(span => "{paris.show_span(span)}, {span.length() / 60}h")
}

test "a weekend that began before the call is found" {
  expect occurrences("Sat 12:00 to Mon 08:00", "2027-03-08")
    == ["2027-03-06 12:00 to 2027-03-08 08:00, 44h"]
  expect occurrences("Sat 12:00 to Mon 08:00", "2027-03-09").is_empty()
}

test "a range of days can wrap, and its hours can run overnight" {
  expect occurrences("Fri-Mon 22:00 to 06:00", "2027-03-09")
    == ["2027-03-08 22:00 to 2027-03-09 06:00, 8h"]
}

test "weekly times follow the port's clocks when they change" {
  expect occurrences("Sun 00:00 to 24:00", "2027-03-28")
    == ["2027-03-28 00:00 to 2027-03-29 00:00, 23h"]
  expect occurrences("Sun 00:00 to 24:00", "2027-10-31")
    == ["2027-10-31 00:00 to 2027-11-01 00:00, 25h"]
  expect occurrences("Sun 02:30 to 04:00", "2027-03-28") == ["2027-03-28 03:00 to 04:00, 1h"]
  expect occurrences("Sun 02:00 to 02:30", "2027-03-28").is_empty()
}

test "the longest weekly time leaves no gap, even in the zones that are furthest from UTC" {
  port = PortZone.named(each("Etc/GMT-14", "Etc/GMT+12", "Pacific/Kiritimati", "Pacific/Kwajalein"))

  // The last two moved across the date line in these years.
  years = Span {
    start: port.reaches(read_date("1993-01-01"), 0),
    end: port.reaches(read_date("1996-01-01"), 0),
  }

  spans = read_weekly("Sat 00:00 to Fri 24:00").spans(port, years)
  expect spans[0].covers(years.start) and spans[spans.size - 1].covers(years.end - 1)
  for at in 1..spans.size { expect spans[at - 1].end == spans[at].start }
}

test "malformed weekly times are refused" {
  text = each(
    "",
    "Sat",
    "Sat 12:00",
    "Sa 12:00 to 13:00",
    "Sat 12:00 to 12:00",
    "Sat 12:00 to Sat 08:00",
    "Mon-Fri 12:00 to Sat 08:00",
  )
  expect read_weekly(text) fails Invalid { .. }
}

test "a holiday that falls on a weekend is taken off once, and not while it's used" {
  more = """
    despatch: 24 per day
    exception: weekend, 0%, until spent, unless used
    exception: holiday, 0%, until spent, unless used
    weekly: weekend, Sat 12:00 to Mon 08:00
    holiday: 2027-03-08
    """
  terms = contract_with(more, allowance: "100h", demurrage: "24")
  idle = account_from("2027-03-06 00:00", "2027-03-10 00:00")
  call = read_call(terms, idle + "2027-03-08 06:00 to 09:00 work", idle)
  expect call.charge(:customer) == 12 + 24 - 100
  expect call.charge(:owner) == 12 + 3 + 24 - 100
}

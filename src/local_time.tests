import ./lines { Invalid }

fn at(port: PortZone, date: Str, word: Str) -> Minute { port.read(read_date(date), word) }

test "24:00 is the start of the next day" {
  port = PortZone.fixed()
  expect at(port, "2027-02-28", "24:00") == at(port, "2027-03-01", "00:00")
}

test "a time is to the minute, on a date that exists" {
  expect at(
    PortZone.fixed(),
    "2027-03-01",
    each("8:30", "08:30:15", "24:01", "08:60", ""),
  ) fails Invalid { .. }
  expect read_date(each("2027-02-29", "01/03/2027", "0227-03-01", "3027-03-01")) fails Invalid {
    ..,
  }
}

test "an hour that the clocks skip isn't counted, and can't be named" {
  port = PortZone.named("Europe/Amsterdam")
  expect at(port, "2027-03-28", "03:00") - at(port, "2027-03-28", "01:00") == 60
  expect at(port, "2027-03-28", "02:30") fails invalid("the port's clocks skipped 2027-03-28 02:30")
}

test "a time in a repeated hour needs its offset" {
  port = PortZone.named("Europe/Amsterdam")
  expect at(port, "2027-10-31", "02:30") fails invalid(
    "at this port, 2027-10-31 02:30 has to be written as 02:30+02:00 or 02:30+01:00"
  )

  span = Span {
    start: at(port, "2027-10-31", "02:30+02:00"),
    end: at(port, "2027-10-31", "02:30+01:00"),
  }

  expect span.length() == 60
  expect port.show_span(span) == "2027-10-31 02:30+02:00 to 02:30+01:00"
}

test "an offset that isn't the port's is refused" {
  expect at(PortZone.named("America/Santiago"), "2027-01-05", "10:00+01:00") fails invalid(
    "at this port, 2027-01-05 10:00+01:00 has to be written as 10:00-03:00"
  )
}

test "a time that's shown reads back the same" (offset: u8, name_index: u8) {
  // These are the hours around the end of summer time in each zone.
  changes = [("Europe/Amsterdam", "2027-10-31"), ("America/Santiago", "2027-04-03")]
  (name, date) = changes[name_index % 2]
  port = PortZone.named(name)
  minute = at(port, date, "00:00") + Int(offset) * 7
  (shown_date, some(word)) = port.show(minute).cut(' ') else panic("a time follows its date")
  expect at(port, shown_date, word) == minute
}

test "a time is shown as it was written, where the zone's offset had odd seconds" {
  port = PortZone.named(each("Europe/Amsterdam", "Africa/Monrovia"))
  expect port.show(at(port, "1900-01-01", "05:00")) == "1900-01-01 05:00"
}

test "what a port's clocks are called for just part of the year isn't a zone" {
  seasons = ["2027-01-15", "2027-07-15"].map(date => to_moment(at(PortZone.fixed(), date, "12:00")))
  var called = Set<Text>()
  for name in tzdata.names() {
    clocks = tzdata.load(name) else panic("the database has its own names")
    offsets = seasons.map(moment => clocks.offset_at(moment))
    if offsets[0].seconds != offsets[1].seconds {
      called.extend(offsets.map(offset => offset.name))
    }
  }

  expect called.has("GMT") and called.has("EST")
  for name in called { expect PortZone.named(name) fails Invalid { .. } }
}

test "the zones are UTC and the known names that have a slash" {
  for name in tzdata.names() {
    if name == "UTC" or name.contains("/") {
      expect PortZone.named(name) succeeds
    } else {
      expect PortZone.named(name) fails Invalid { .. }
    }
  }

  expect PortZone.named(each("Europe/Atlantis", "/", "/UTC", "GMT/", "utc")) fails Invalid { .. }
}

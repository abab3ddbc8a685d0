// Times that a contract fixes in advance, such as weekends and holidays.
import time
import ./lines { invalid }
import ./local_time { PortZone, WallTime, days_after, read_wall_time }
import ./minutes { Minute, Span, per_day }

type Weekday = mon | tue | wed | thu | fri | sat | sun

// A span that begins on each of some days of the week.
pub type Weekly { days: List<Weekday>, start: WallTime, days_to_end: Int, end: WallTime }

fn read_weekday(word: Str) -> Weekday {
  Weekday.from_name(word.lower_ascii())
    else fail invalid("'{word}' isn't a day, such as Mon or Sat")
}

fn days_from(first: Weekday, last: Weekday) -> Int { (Int(last) - Int(first)).floor_mod(7) }

fn read_weekdays(word: Str) -> List<Weekday> {
  (first_word, last_word) = word.cut('-')
  first = read_weekday(first_word)
  last = read_weekday(last_word else first_word)
  Weekday.all.filter(day => days_from(first, day) <= days_from(first, last))
}

// Reads "Sat 12:00 to Mon 08:00", "Mon-Fri 08:00 to 17:00", or overnight, "Mon-Fri 22:00 to 06:00".
pub fn read_weekly(text: Str) -> Weekly {
  weekly = match text.words().list() {
    [days, from, "to", until] => {
      start = read_wall_time(from)
      end = read_wall_time(until)
      Weekly { days: read_weekdays(days), start, days_to_end: if end < start { 1 } else { 0 }, end }
    }
    [day, from, "to", last_day, until] => {
      first = read_weekday(day)
      days_to_end = days_from(first, read_weekday(last_day))
      Weekly { days: [first], start: read_wall_time(from), days_to_end, end: read_wall_time(until) }
    }
    else =>
      fail invalid("expected times such as 'Sat 12:00 to Mon 08:00' or 'Mon-Fri 08:00 to 17:00'")
  }

  if weekly.days_to_end * per_day + weekly.end <= weekly.start {
    fail invalid("the end isn't after the start")
  }

  weekly
}

// Each occurrence that overlaps `extent`, in order.
pub fn Weekly.spans(self, zone: PortZone, extent: Span) -> List<Span> {
  var found = List<Span>()
  first = days_after(zone.date_at(extent.start), -7)
  for date in first.through(days_after(zone.date_at(extent.end), 1)) {
    if not @days.has(Weekday.all[date.weekday() - 1]) { continue }
    span = Span {
      start: zone.reaches(date, @start),
      end: zone.reaches(days_after(date, @days_to_end), @end),
    }

    if span.length() > 0 and span.overlaps(extent) { found.push(span) }
  }

  found
}

pub fn whole_day(zone: PortZone, date: time.Date) -> Span {
  Span { start: zone.reaches(date, 0), end: zone.reaches(date, per_day) }
}

// The first minute from `from` on that's within the office's hours, and not on a holiday.
pub fn next_open(zone: PortZone, hours: [Weekly], holidays: [time.Date], from: Minute) -> Minute {
  require not hours.is_empty()

  var earliest = from
  loop {
    week = Span { start: earliest, end: earliest + 7 * per_day }
    openings =
      hours.flat_map(times => times.spans(zone, week)).map(span => max(span.start, earliest))

    // A change of the clocks can skip a week's only opening.
    opening = openings.min() else {
      earliest = week.end
      continue
    }

    holiday = holidays.map(date => whole_day(zone, date)).first_where(day => day.covers(opening))
      else return opening
    earliest = holiday.end
  }
}

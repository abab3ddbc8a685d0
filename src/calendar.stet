// Times that a contract fixes in advance, such as weekends and holidays.
import time
import ./lines { invalid }
import ./local_time { PortZone, WallTime, days_after, read_wall_time }
import ./minutes { Minute, Span, per_day }

type Weekday = mon | tue | wed | thu | fri | sat | sun

// A span that begins on each of some days of the week.
pub type Weekly { days: List<Weekday>, start: WallTime, days_to_end: Int, end: WallTime }

fn read_weekday(word: Str) -> Weekday {
  Weekday.from_name(word.lower_ascii())
    else fail invalid("'{word}' isn't a day, such as Mon or Sat")
}

fn days_from(first: Weekday, last: Weekday) -> Int { (Int(last) - Int(first)).floor_mod(7) }

fn read_weekdays(word: Str) -> List<Weekday> {
  (first_word, last_word) = word.cut('-')
  first = read_weekday(first_word)
  last = read_weekday(last_word else first_word)
  Weekday.all.filter(day => days_from(first, day) <= days_from(first, last))
}

// Reads "Sat 12:00 to Mon 08:00", "Mon-Fri 08:00 to 17:00", or overnight, "Mon-Fri 22:00 to 06:00".
pub fn read_weekly(text: Str) -> Weekly {
  weekly = match text.words().list() {
    [days, from, "to", until] => {
      start = read_wall_time(from)
      end = read_wall_time(until)
      Weekly { days: read_weekdays(days), start, days_to_end: if end < start { 1 } else { 0 }, end }
    }
    [day, from, "to", last_day, until] => {
      first = read_weekday(day)
      days_to_end = days_from(first, read_weekday(last_day))
      Weekly { days: [first], start: read_wall_time(from), days_to_end, end: read_wall_time(until) }
    }
    else =>
      fail invalid("expected times such as 'Sat 12:00 to Mon 08:00' or 'Mon-Fri 08:00 to 17:00'")
  }

  if weekly.days_to_end * per_day + weekly.end <= weekly.start {
    fail invalid("the end isn't after the start")
  }

  weekly
}

fn nonempty(span: Span) -> Span? {
  if span.length() > 0 { span } else { none }
}

// An occurrence lies within this many days of its own day's start in UTC, since it ends within a
// week and no port's clocks are a day from UTC.
const most_days_before = 1
const most_days_after = 8

// The occurrence that begins on this day, counted from 1970, unless the clocks skip it.
fn Weekly.occurrence(self, zone: PortZone, day: Int) -> Span? {
  claim if result is some(span) {
    (day - most_days_before) * per_day <= span.start < span.end
      and span.end <= (day + most_days_after) * per_day
  }

  date = time.Date.from_day_number(day)
  if not @days.has(Weekday.all[date.weekday() - 1]) { return none }
  span = Span {
    start: zone.reaches(date, @start),
    end: zone.reaches(days_after(date, @days_to_end), @end),
  }

  if span.start < (day - most_days_before) * per_day
      or span.end > (day + most_days_after) * per_day {
    panic("a port's clocks are within a day of UTC")
  }

  nonempty(span)
}

// Whether any occurrence from the month before or after covers this minute.
pub spec fn Weekly.covers(self, zone: PortZone, minute: Int) -> Bool {
  if minute < minutes.earliest or minute > minutes.latest { return false }
  today = minute.floor_div(per_day)
  any day in today - 31..today + 31 {
    @occurrence(zone, day) is some(span) and span.start <= minute < span.end
  }
}

// Each occurrence that overlaps `extent`, in order.
pub fn Weekly.spans(self, zone: PortZone, extent: Span) -> List<Span> {
  // None is made up, and none is missed, wherever the extent begins and ends.
  claim every span in result {
    span.start < span.end
      and span.start < extent.end
      and extent.start < span.end
      and every minute in span.start..span.end { @covers(zone, minute) }
  }

  claim every minute in extent.start..extent.end {
    if @covers(zone, minute) {
      any span in result { span.start <= minute < span.end }
    }
  }

  var found = List<Span>()
  first = extent.start.floor_div(per_day) - most_days_after
  for day in first..extent.end.ceil_div(per_day) + most_days_before {
    invariant every done in first..day {
      if @occurrence(zone, done) is some(span) and span.overlaps(extent) { found.has(span) }
    }

    if @occurrence(zone, day) is some(span) and span.overlaps(extent) { found.push(span) }
  }

  found
}

// This is none if the clocks skip the day.
fn whole_day(zone: PortZone, date: time.Date) -> Span? {
  nonempty(Span { start: zone.reaches(date, 0), end: zone.reaches(date, per_day) })
}

pub spec fn is_holiday(zone: PortZone, holidays: [time.Date], minute: Int) -> Bool {
  any date in holidays {
    whole_day(zone, date) is some(day) and day.start <= minute < day.end
  }
}

pub fn whole_days(zone: PortZone, holidays: [time.Date]) -> List<Span> {
  claim every minute: Int {
    is_holiday(zone, holidays, minute) == any day in result { day.start <= minute < day.end }
  }

  var days = List<Span>()
  for date in holidays {
    if whole_day(zone, date) is some(day) { days.push(day) }
  }

  days
}

pub spec fn is_open(zone: PortZone, hours: [Weekly], holidays: [time.Date], minute: Int) -> Bool {
  (any times in hours { times.covers(zone, minute) }) and not is_holiday(zone, holidays, minute)
}

// The first minute from `from` on that's within the office's hours, and not on a holiday.
pub fn next_open(zone: PortZone, hours: [Weekly], holidays: [time.Date], from: Minute) -> Minute {
  require not hours.is_empty()

  claim result >= from and is_open(zone, hours, holidays, result)
  claim every minute in from..result { not is_open(zone, hours, holidays, minute) }

  days_off = whole_days(zone, holidays)
  var earliest = from
  loop {
    invariant earliest >= from
    invariant every minute in from..earliest { not is_open(zone, hours, holidays, minute) }

    week = Span { start: earliest, end: earliest + 7 * per_day }

    // A change of the clocks can skip a week's only opening.
    opening = first_opening(zone, hours, week) else {
      earliest = week.end
      continue
    }

    holiday = days_off.first_where(day => day.covers(opening)) else return opening
    earliest = holiday.end
  }
}

fn first_opening(zone: PortZone, hours: [Weekly], week: Span) -> Minute? {
  claim if result is some(first) {
    week.start <= first <= week.end and any times in hours { times.covers(zone, first) }
  }

  claim every minute in week.start..week.end {
    if any times in hours { times.covers(zone, minute) } {
      result is some(first) and first <= minute
    }
  }

  var soonest: Minute? = none
  for times in hours {
    span = times.spans(zone, week).min_by(span => span.start) else continue
    opening = max(span.start, week.start)
    soonest = min(opening, soonest else opening)
  }

  soonest
}

// Reads and writes times as the port's clocks show them.
import time
import tzdata
import zone
import ./lines { invalid }
import ./minutes { Minute, Span }

const first_year = 1900
const last_year = 2999

pub type PortZone { zone: zone.Zone }

// A port whose clocks never change.
pub fn PortZone.fixed() -> PortZone { PortZone { zone: zone.Zone.new_utc() } }

// The database also has names such as GMT and EST, which leave out the port's summer time.
pub fn PortZone.named(name: Str) -> PortZone {
  if (name == "UTC" or name.has('/')) and tzdata.load(name) is some(found) {
    return PortZone { zone: found }
  }

  fail invalid("'{name}' isn't UTC or a known time zone with a slash, such as Europe/London")
}

// Some zones were once offset by odd seconds. Rounding up keeps the minute that their clocks
// showed.
fn to_minute(moment: Moment) -> Minute { moment.seconds().ceil_div(60) }

fn to_moment(minute: Minute) -> Moment { Moment.from_seconds(minute * 60) }

pub fn read_date(word: Str) -> time.Date {
  date = time.Date.parse(word) else fail invalid("'{word}' isn't a date, such as 2027-03-01")
  if not (first_year <= date.year <= last_year) {
    fail invalid("the year must be from {first_year} to {last_year}")
  }

  date
}

fn read_time_of_day(word: Str) -> time.TimeOfDay {
  if word.size == "HH:MM".size and time.TimeOfDay.parse(word) is some(parsed) { return parsed }
  fail invalid("'{word}' isn't a time, such as 08:30")
}

// Minutes after midnight on the port's clocks.
pub type WallTime = Int where 0 <= it <= minutes.per_day

pub fn read_wall_time(word: Str) -> WallTime {
  if word == "24:00" { return minutes.per_day }
  parsed = read_time_of_day(word)
  parsed.hour * minutes.per_hour + parsed.minute
}

pub fn days_after(date: time.Date, days: Int) -> time.Date {
  date.plus_days(days) else panic("the years that are read are far from the calendar's ends")
}

// The first minute at which the port's clocks have reached this time, even if they skip or repeat
// it.
pub fn PortZone.reaches(self, date: time.Date, wall: WallTime) -> Minute {
  if wall == minutes.per_day { return @reaches(days_after(date, 1), 0) }
  shown = zone.LocalTime { date, time: time.TimeOfDay.from_ms_since_midnight(wall * 60_000) }
  to_minute(match @zone.to_moment(shown) {
    :unique(first) | :ambiguous(first, _) => first
    :skipped(before, _) => @zone.next_change(before) else panic("a change skipped this time")
  })
}

// Reads a time such as 08:30, or 24:00 for the end of the day. In an hour that the clocks repeat,
// it has to say which one it means, as in 02:30+01:00.
pub fn PortZone.read(self, date: time.Date, word: Str) -> Minute {
  if word == "24:00" { return @reaches(date, minutes.per_day) }

  shown = word[..word.find_in(ascii_set("+-")) else word.size]
  wall = zone.LocalTime { date, time: read_time_of_day(shown) }
  candidates: List<Moment> = match @zone.to_moment(wall) {
    :unique(moment) => [moment]
    :ambiguous(first, second) => [first, second]
    :skipped(_, _) => fail invalid("the port's clocks skipped {date} {shown}")
  }

  if shown == word and candidates is [only] { return to_minute(only) }
  for moment in candidates {
    if @zone.format("%H:%M%:z", moment) == word { return to_minute(moment) }
  }

  choices = candidates.map(moment => @zone.format("%H:%M%:z", moment)).join(" or ")
  fail invalid("at this port, {date} {word} has to be written as {choices}")
}

pub fn PortZone.date_at(self, minute: Minute) -> time.Date {
  @zone.to_local(to_moment(minute)).date
}

fn PortZone.show_time_of_day(self, minute: Minute) -> Text {
  moment = to_moment(minute)
  is_repeated = @zone.to_moment(@zone.to_local(moment)) is :ambiguous(_, _)
  @zone.format(if is_repeated { "%H:%M%:z" } else { "%H:%M" }, moment)
}

pub fn PortZone.show(self, minute: Minute) -> Text {
  "{@date_at(minute)} {@show_time_of_day(minute)}"
}

pub fn PortZone.show_span(self, span: Span) -> Text {
  is_one_day = @date_at(span.start) == @date_at(span.end)
  end = if is_one_day { @show_time_of_day(span.end) } else { @show(span.end) }
  "{@show(span.start)} to {end}"
}

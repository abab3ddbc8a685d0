// The long model's ports, each with a change of its clocks. It uses none of the real time zones.
import time

// Hours and minutes are counted from the midnight that starts a Friday at the port. Events fall on
// the hour, and even a notice that waits out every holiday takes effect before this one.
pub const horizon_hours = 29 * 24

// At the hour `change`, the port's clocks move by `shift` hours.
pub table Port   | zone: Str          | friday: Str  | offset: Int | change: Int | shift: Int {
  paris_spring   | "Europe/Paris"     | "2027-03-26" | 1           | 50          | 1
  paris_autumn   | "Europe/Paris"     | "2027-10-29" | 2           | 51          | -1
  far_east       | "Pacific/Auckland" | "2022-04-01" | 13          | 51          | -1
  repeats_two    | "Antarctica/Troll" | "2022-10-28" | 2           | 51          | -2
  skips_midnight | "America/Santiago" | "2022-09-09" | -4          | 48          | 1
  back_a_date    | "America/Santiago" | "2022-04-01" | -3          | 48          | -1
  skips_a_day    | "Pacific/Apia"     | "2011-12-23" | -10         | 168         | 24
  never_changes  | "UTC"              | "2027-03-05" | 0           | 0           | 0
}

pub fn Port.date(self, day: Int) -> time.Date {
  time.Date.parse(@friday)?.plus_days(day) else panic("the table has real dates")
}

// The model's number for one of the real program's minutes.
pub fn Port.minute_of(self, real: Int) -> Int {
  midnight = time.parse("{@friday}T00:00:00Z") else panic("the table has real dates")
  real - (midnight.seconds() / 60 - @offset * 60)
}

fn Port.shift_at(self, hour: Int) -> Int {
  if hour >= @change { @shift } else { 0 }
}

// The latest hour that the port's clocks have shown so far.
pub fn Port.reached(self, hour: Int) -> Int {
  if hour < @change { hour } else { max(hour + @shift, @change - 1) }
}

pub fn Port.show(self, minute: Int) -> Text {
  hour = minute / 60
  wall = hour + @shift_at(hour)
  shown = "{@date(wall / 24)} {(wall % 24).zero_pad(2)}:{(minute % 60).zero_pad(2)}"
  is_repeated = @change + @shift <= hour < @change - @shift
  if not is_repeated { return shown }
  offset = @offset + @shift_at(hour)
  "{shown}{if offset < 0 { "-" } else { "+" }}{offset.abs().zero_pad(2)}:00"
}

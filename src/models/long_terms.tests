// The long model's generated contracts, and what their weekly times, holidays and office hours
// mean. It uses none of the real calendar.
import ./common { Quarters, When }
import ./long_ports { Port }

const day_names: List<Text> = ["Fri", "Sat", "Sun", "Mon", "Tue", "Wed", "Thu"]

pub type Day = Int where 0 <= it < 7
pub type HourOfDay = Int where 0 <= it < 24

// Either the same hours on each of a range of days, or one span that may run over several.
pub data Times { is_daily: Bool, day: Day, more_days: Day, start: HourOfDay, extra: HourOfDay }

fn Times.hours(self) -> Int {
  if @is_daily { min(@extra + 1, 23) } else { min(@more_days, 5) * 24 + @extra + 1 }
}

fn Times.text(self) -> Text {
  end = @start + @hours()
  from = "{@start.zero_pad(2)}:00"
  if @is_daily {
    days = "{day_names[@day]}-{day_names[(@day + @more_days) % 7]}"
    return "{days} {from} to {(end % 24).zero_pad(2)}:00"
  }

  // Here, an end at midnight is written as 24:00.
  last_day = day_names[(@day + (end - 1) / 24) % 7]
  "{day_names[@day]} {from} to {last_day} {((end - 1) % 24 + 1).zero_pad(2)}:00"
}

pub fn Times.covers(self, wall: Int) -> Bool {
  for later in 0..=(if @is_daily { @more_days } else { 0 }) {
    if (wall - (@day + later) * 24 - @start).floor_mod(7 * 24) < @hours() { return true }
  }

  false
}

pub type Hour = Int where 0 <= it < 120
pub type Holiday = Int where 0 <= it < 12

pub data LongClause { quarters: Quarters, when: When, unless_used: Bool }

// The second rate leaves fractions of a cent to be rounded.
pub table Rate | cents: Int {
  round        | 576_000
  odd          | 100_001
  nothing      | 0
}

// At the fastest, a kilo more or less moves the allowance by about a thousandth of a second.
pub table Loading | kilos_per_day: Int {
  odd             | 833_333
  usual           | 11_000_000
  fast            | 70_000_000
}

// A cargo that takes about as long to load as the hours and minutes that are allowed.
pub data Cargo { loading: Loading, extra_kilos: Quarters }

pub type FewTimes = List<Times> where it.size <= 2
pub type Holidays = List<Holiday> where it.size <= 3

pub data LongTerms {
  port: Port,
  allowance_hours: Hour,
  allowance_minutes: Quarters,
  cargo: Cargo?,
  turn_time: Quarters,
  early_work: Quarters,
  is_demurrage_odd: Bool,
  despatch: Rate,
  clauses: (LongClause, LongClause, LongClause, LongClause),
  usual_weekend: Bool,
  other_weekends: FewTimes,
  holidays: Holidays,
  office_hours: FewTimes,
}

pub fn LongTerms.exceptions(self) -> List<(Text, LongClause)> {
  [("rain", @clauses.0), ("crane", @clauses.1), ("weekend", @clauses.2), ("holiday", @clauses.3)]
}

pub fn LongTerms.weekends(self) -> List<Times> {
  saturday_noon_to_monday = Times { is_daily: false, day: 1, more_days: 1, start: 12, extra: 19 }
  if @usual_weekend { @other_weekends + [saturday_noon_to_monday] } else { @other_weekends }
}

pub fn LongTerms.demurrage(self) -> Rate {
  if @is_demurrage_odd { :odd } else { :round }
}

fn LongTerms.minutes_allowed(self) -> Int { @allowance_hours * 60 + @allowance_minutes }

fn LongTerms.kilos(self, cargo: Cargo) -> Int {
  @minutes_allowed() * cargo.loading.kilos_per_day / (24 * 60) + cargo.extra_kilos
}

pub const quarters_per_day = 24 * 60 * 4

// The model's clock counts quarters of a minute. The allowance is in this many parts of a quarter.
pub fn LongTerms.parts(self) -> Int { @cargo?.loading.kilos_per_day else 1 }

pub fn LongTerms.allowance(self) -> Int {
  if @cargo is some(cargo) { @kilos(cargo) * quarters_per_day } else { @minutes_allowed() * 4 }
}

fn tonnes(kilos: Int) -> Text {
  "{(kilos / 1000).with_commas()}.{(kilos % 1000).zero_pad(3)}"
}

fn LongTerms.allowance_text(self) -> Text {
  cargo = @cargo else return "{@minutes_allowed()}m"
  (kilos, per_day) = (@kilos(cargo), cargo.loading.kilos_per_day)

  // From 1.000 to 999.999 tonnes is refused, so then both figures are in kilograms.
  if [kilos, per_day].any(figure => 1000 <= figure < 1_000_000) {
    return "{kilos.with_commas()} at {per_day.with_commas()} per day"
  }

  "{tonnes(kilos)} at {tonnes(per_day)} per day"
}

fn Rate.text(self) -> Text { "{@cents / 100}.{(@cents % 100).zero_pad(2)} per day" }

pub fn LongTerms.text(self) -> Text {
  var text = "currency: X\nzone: {@port.zone}\nallowance: {@allowance_text()}\n"
  text.add("demurrage: {@demurrage().text()}\ndespatch: {@despatch.text()}\n")
  text.add("turn time: {@turn_time}h\nearly work: {@early_work}/4\n")
  for (cause, clause) in @exceptions() {
    scope = clause.when.name.replace("_", " ")
    used = if clause.unless_used { ", unless used" } else { "" }
    text.add("exception: {cause}, {clause.quarters}/4, {scope}{used}\n")
  }

  for times in @weekends() { text.add("weekly: weekend, {times.text()}\n") }
  for day in @holidays { text.add("holiday: {@port.date(day)}\n") }
  for times in @office_hours { text.add("office hours: {times.text()}\n") }
  text
}

pub fn LongTerms.is_holiday(self, hour: Int) -> Bool {
  @holidays.any(day => day == @port.reached(hour) / 24)
}

fn LongTerms.takes_notices(self, hour: Int) -> Bool {
  if @office_hours.is_empty() { return true }
  @office_hours.any(times => times.covers(@port.reached(hour))) and not @is_holiday(hour)
}

pub fn LongTerms.clock_start(self, notice: Int) -> Int {
  var hour = notice
  while not @takes_notices(hour) { hour += 1 }
  hour + @turn_time
}

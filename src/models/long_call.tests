// Generated port calls that last for days, with weekly times, holidays, office hours and a change
// of the clocks. The slow model of them uses none of the real calendar, time zones or clock.
import time
import ../disputes { Point }
import ../port_call { PortCall }
import ../samples { read_call }
import ../timeline { Side }
import ./common { Quarters, When, links_among, name_of }

// Hours and minutes are counted from the midnight that starts a Friday at the port. Events fall on
// the hour, and even a notice that waits out every holiday takes effect before this one.
pub const horizon_hours = 29 * 24

// At the hour `change`, the port's clocks move by `shift` hours.
pub table Port   | zone: Str          | friday: Str  | offset: Int | change: Int | shift: Int {
  paris_spring   | "Europe/Paris"     | "2027-03-26" | 1           | 50          | 1
  paris_autumn   | "Europe/Paris"     | "2027-10-29" | 2           | 51          | -1
  far_east       | "Pacific/Auckland" | "2022-04-01" | 13          | 51          | -1
  repeats_two    | "Antarctica/Troll" | "2022-10-28" | 2           | 51          | -2
  skips_midnight | "America/Santiago" | "2022-09-09" | -4          | 48          | 1
  back_a_date    | "America/Santiago" | "2022-04-01" | -3          | 48          | -1
  skips_a_day    | "Pacific/Apia"     | "2011-12-23" | -10         | 168         | 24
  never_changes  | "UTC"              | "2027-03-05" | 0           | 0           | 0
}

fn Port.date(self, day: Int) -> time.Date {
  time.Date.parse(@friday)?.plus_days(day) else panic("the table has real dates")
}

// The model's number for one of the real program's minutes.
pub fn Port.minute_of(self, real: Int) -> Int {
  midnight = time.parse("{@friday}T00:00:00Z") else panic("the table has real dates")
  real - (midnight.seconds() / 60 - @offset * 60)
}

fn Port.shift_at(self, hour: Int) -> Int {
  if hour >= @change { @shift } else { 0 }
}

// The latest hour that the port's clocks have shown so far.
fn Port.reached(self, hour: Int) -> Int {
  if hour < @change { hour } else { max(hour + @shift, @change - 1) }
}

pub fn Port.show(self, minute: Int) -> Text {
  hour = minute / 60
  wall = hour + @shift_at(hour)
  shown = "{@date(wall / 24)} {(wall % 24).zero_pad(2)}:{(minute % 60).zero_pad(2)}"
  is_repeated = @change + @shift <= hour < @change - @shift
  if not is_repeated { return shown }
  offset = @offset + @shift_at(hour)
  "{shown}{if offset < 0 { "-" } else { "+" }}{offset.abs().zero_pad(2)}:00"
}

const day_names: List<Text> = ["Fri", "Sat", "Sun", "Mon", "Tue", "Wed", "Thu"]

pub type Day = Int where 0 <= it < 7
pub type HourOfDay = Int where 0 <= it < 24

// Either the same hours on each of a range of days, or one span that may run over several.
pub data Times { is_daily: Bool, day: Day, more_days: Day, start: HourOfDay, extra: HourOfDay }

fn Times.hours(self) -> Int {
  if @is_daily { min(@extra + 1, 23) } else { min(@more_days, 5) * 24 + @extra + 1 }
}

fn Times.text(self) -> Text {
  end = @start + @hours()
  from = "{@start.zero_pad(2)}:00"
  if @is_daily {
    days = "{day_names[@day]}-{day_names[(@day + @more_days) % 7]}"
    return "{days} {from} to {(end % 24).zero_pad(2)}:00"
  }

  // Here, an end at midnight is written as 24:00.
  last_day = day_names[(@day + (end - 1) / 24) % 7]
  "{day_names[@day]} {from} to {last_day} {((end - 1) % 24 + 1).zero_pad(2)}:00"
}

fn Times.covers(self, wall: Int) -> Bool {
  for later in 0..=(if @is_daily { @more_days } else { 0 }) {
    if (wall - (@day + later) * 24 - @start).floor_mod(7 * 24) < @hours() { return true }
  }

  false
}

pub type LongKind = rain | work | crane | weekend | holiday
pub type Hour = Int where 0 <= it < 120
pub type Holiday = Int where 0 <= it < 12

pub data LongClause { quarters: Quarters, when: When, unless_used: Bool }

// The second rate leaves fractions of a cent to be rounded.
pub table Rate | cents: Int {
  round        | 576_000
  odd          | 100_001
  nothing      | 0
}

// At the fastest, a kilo more or less moves the allowance by about a thousandth of a second.
pub table Loading | kilos_per_day: Int {
  odd             | 833_333
  usual           | 11_000_000
  fast            | 70_000_000
}

// A cargo that takes about as long to load as the hours and minutes that are allowed.
pub data Cargo { loading: Loading, extra_kilos: Quarters }

pub type FewTimes = List<Times> where it.size <= 2
pub type Holidays = List<Holiday> where it.size <= 3

pub data LongTerms {
  port: Port,
  allowance_hours: Hour,
  allowance_minutes: Quarters,
  cargo: Cargo?,
  turn_time: Quarters,
  early_work: Quarters,
  is_demurrage_odd: Bool,
  despatch: Rate,
  clauses: (LongClause, LongClause, LongClause, LongClause),
  usual_weekend: Bool,
  other_weekends: FewTimes,
  holidays: Holidays,
  office_hours: FewTimes,
}

pub fn LongTerms.exceptions(self) -> List<(Text, LongClause)> {
  [("rain", @clauses.0), ("crane", @clauses.1), ("weekend", @clauses.2), ("holiday", @clauses.3)]
}

fn LongTerms.weekends(self) -> List<Times> {
  saturday_noon_to_monday = Times { is_daily: false, day: 1, more_days: 1, start: 12, extra: 19 }
  if @usual_weekend { @other_weekends + [saturday_noon_to_monday] } else { @other_weekends }
}

fn LongTerms.demurrage(self) -> Rate {
  if @is_demurrage_odd { :odd } else { :round }
}

fn LongTerms.minutes_allowed(self) -> Int { @allowance_hours * 60 + @allowance_minutes }

fn LongTerms.kilos(self, cargo: Cargo) -> Int {
  @minutes_allowed() * cargo.loading.kilos_per_day / (24 * 60) + cargo.extra_kilos
}

// The model's clock counts quarters of a minute. The allowance is in this many parts of a quarter.
pub fn LongTerms.parts(self) -> Int { @cargo?.loading.kilos_per_day else 1 }

pub fn LongTerms.allowance(self) -> Int {
  if @cargo is some(cargo) { @kilos(cargo) * quarters_per_day } else { @minutes_allowed() * 4 }
}

fn tonnes(kilos: Int) -> Text {
  "{(kilos / 1000).with_commas()}.{(kilos % 1000).zero_pad(3)}"
}

fn LongTerms.allowance_text(self) -> Text {
  cargo = @cargo else return "{@minutes_allowed()}m"
  (kilos, per_day) = (@kilos(cargo), cargo.loading.kilos_per_day)

  // From 1.000 to 999.999 tonnes is refused, so then both figures are in kilograms.
  if [kilos, per_day].any(figure => 1000 <= figure < 1_000_000) {
    return "{kilos.with_commas()} at {per_day.with_commas()} per day"
  }

  "{tonnes(kilos)} at {tonnes(per_day)} per day"
}

fn Rate.text(self) -> Text { "{@cents / 100}.{(@cents % 100).zero_pad(2)} per day" }

pub fn LongTerms.text(self) -> Text {
  var text = "currency: X\nzone: {@port.zone}\nallowance: {@allowance_text()}\n"
  text.add("demurrage: {@demurrage().text()}\ndespatch: {@despatch.text()}\n")
  text.add("turn time: {@turn_time}h\nearly work: {@early_work}/4\n")
  for (cause, clause) in @exceptions() {
    scope = clause.when.name.replace("_", " ")
    used = if clause.unless_used { ", unless used" } else { "" }
    text.add("exception: {cause}, {clause.quarters}/4, {scope}{used}\n")
  }

  for times in @weekends() { text.add("weekly: weekend, {times.text()}\n") }
  for day in @holidays { text.add("holiday: {@port.date(day)}\n") }
  for times in @office_hours { text.add("office hours: {times.text()}\n") }
  text
}

fn LongTerms.is_holiday(self, hour: Int) -> Bool {
  @holidays.any(day => day == @port.reached(hour) / 24)
}

fn LongTerms.takes_notices(self, hour: Int) -> Bool {
  if @office_hours.is_empty() { return true }
  @office_hours.any(times => times.covers(@port.reached(hour))) and not @is_holiday(hour)
}

pub fn LongTerms.clock_start(self, notice: Int) -> Int {
  var hour = notice
  while not @takes_notices(hour) { hour += 1 }
  hour + @turn_time
}

pub data LongEvent { kind: LongKind, start: Hour, extra: HourOfDay }
pub type Events = List<LongEvent> where it.size <= 4
pub type FewEvents = List<LongEvent> where it.size <= 2

// How one side tells the call. It has few events of its own, to keep the points few.
pub data Version { notice: Hour, completed_early: HourOfDay, events: FewEvents }

pub data LongCall {
  terms: LongTerms,
  lasted: Hour,
  agreed: Events,
  owner: Version,
  customer: Version,
}

// One line of an account, and the hours for which it asserts something.
pub data Entry { name: Text, start: Int, end: Int, source: Text }

fn LongCall.version(self, side: Side) -> read Version {
  if side is :owner { @owner } else { @customer }
}

pub fn LongCall.notice(self, side: Side) -> Int { @version(side).notice / 2 }

// A call may be over as soon as it begins, or last into a second weekend.
pub fn LongCall.completed(self, side: Side) -> Int {
  max(@notice(side), 2 * (119 - @lasted) - @version(side).completed_early)
}

pub fn LongCall.entries(self, side: Side) -> List<Entry> {
  port = @terms.port
  notice = @notice(side)
  completed = @completed(side)
  var entries: List<Entry> = [
    Entry {
      name: "waiting",
      start: 0,
      end: @terms.clock_start(notice),
      source: "{port.show(notice * 60)} notice",
    },
    Entry {
      name: "completed",
      start: completed,
      end: horizon_hours,
      source: "{port.show(completed * 60)} completed",
    },
  ]

  for event in @agreed + @version(side).events {
    // An account that has work after its completion is refused, so its work stops there.
    end = min(
      event.start + event.extra + 1,
      if event.kind is :work { completed } else { horizon_hours },
    )
    if end <= event.start { continue }
    source = "{port.show(event.start * 60)} to {port.show(end * 60)} {event.kind.name}"
    entries.push(Entry { name: event.kind.name, start: event.start, end, source })
  }

  entries
}

pub fn LongCall.text(self, side: Side) -> Text {
  @entries(side).map(entry => entry.source).join("\n")
}

pub fn LongCall.read(self) -> PortCall { read_call(@terms.text(), @text(:owner), @text(:customer)) }

// For each hour, the names of all that this side's account and the contract say of it.
pub fn LongCall.diary(self, side: Side) -> List<Set<Text>> {
  weekends = @terms.weekends()
  var diary = List.filled(horizon_hours, Set<Text>())
  for hour in 0..horizon_hours {
    wall = @terms.port.reached(hour)
    if weekends.any(times => times.covers(wall)) { diary[hour].add("weekend") }
    if @terms.is_holiday(hour) { diary[hour].add("holiday") }
  }

  for entry in @entries(side) {
    for hour in entry.start..entry.end { diary[hour].add(entry.name) }
  }

  diary
}

pub fn LongClause.is_lifted(self, names: Set<Text>, is_spent: Bool) -> Bool {
  (@when is :until_spent and is_spent)
    or (@when is :once_spent and not is_spent)
    or (@unless_used and names.has("work"))
}

// The quarters that a minute adds to the clock.
pub fn LongTerms.rate(self, names: Set<Text>, is_spent: Bool) -> Int {
  if names.has("completed") { return 0 }
  var rate: Int = 4
  if names.has("waiting") {
    rate = if names.has("work") { @early_work } else { 0 }
  }

  for (cause, clause) in @exceptions() {
    if names.has(cause) and not clause.is_lifted(names, is_spent) {
      rate = min(rate, clause.quarters)
    }
  }

  rate
}

pub data Run { counted: Int, spent_at: Int? }

pub fn LongTerms.run(self, diary: [Set<Text>]) -> Run {
  allowance = @allowance()
  parts = @parts()
  var counted = 0, spent_at: Int? = none
  for hour, names in diary {
    on_laytime = @rate(names, false)
    on_demurrage = @rate(names, true)
    for minute in 0..60 {
      is_spent = counted * parts >= allowance
      if spent_at is none and is_spent { spent_at = hour * 60 + minute }
      counted += if is_spent { on_demurrage } else { on_laytime }
    }
  }

  Run { counted, spent_at }
}

pub fn Run.is_spent(self, minute: Int) -> Bool { @spent_at is some(spent) and minute >= spent }

const quarters_per_day = 24 * 60 * 4

// The charge before rounding, in cents times the parts in a day.
pub fn LongTerms.exact_charge(self, diary: [Set<Text>]) -> Int {
  over = @run(diary).counted * @parts() - @allowance()
  over * if over > 0 { @demurrage().cents } else { @despatch.cents }
}

pub fn LongTerms.cents(self, diary: [Set<Text>]) -> Int {
  exact = @exact_charge(diary)
  per_day = quarters_per_day * @parts()
  exact.sign() * ((exact.abs() + per_day / 2) / per_day)
}

// The exceptions whose cause is on no line of either account, and not in the contract's calendar.
pub fn LongCall.causes_without_event(self) -> List<Text> {
  var named = Set.of((@entries(:owner) + @entries(:customer)).map(entry => entry.name))
  if not @terms.weekends().is_empty() { named.add("weekend") }
  if not @terms.holidays.is_empty() { named.add("holiday") }
  @terms.exceptions().map(((cause, _)) => cause).filter(cause => not named.has(cause))
}

// From the first notice or work to the last completion, in hours.
pub fn LongCall.extent(self) -> (Int, Int) {
  var start = min(@notice(:owner), @notice(:customer))
  for entry in @entries(:owner) + @entries(:customer) {
    if entry.name == "work" { start = min(start, entry.start) }
  }

  (start, max(@completed(:owner), @completed(:customer)))
}

// An unbroken run of hours for which just one side says something.
pub data Difference { start: Int, end: Int, side: Side, name: Text }

// The name that a settlement uses.
pub fn Difference.word(self) -> Str {
  if @name == "waiting" { "notice" } else { @name }
}

// In the order that they start, with the owner's first, and then by name.
pub fn LongCall.differences(self) -> List<Difference> {
  diaries = [@diary(:owner), @diary(:customer)]
  var found = List<Difference>()
  for hour in 0..horizon_hours {
    for side in Side.all {
      for name in diaries[Int(side)][hour].difference(diaries[1 - Int(side)][hour]) {
        if edit found.first_where(
          open => open.end == hour and open.side == side and open.name == name
        ) is some(open) {
          open.end += 1
        } else {
          found.push(Difference { start: hour, end: hour + 1, side, name })
        }
      }
    }
  }

  found.sorted_by(difference => (difference.start, Int(difference.side), difference.word()))
}

pub fn LongCall.difference_at(self, point: Point) -> Difference {
  start = @terms.port.minute_of(point.span.start)
  end = @terms.port.minute_of(point.span.end)
  expect start % 60 == 0 and end % 60 == 0
  Difference {
    start: start / 60,
    end: end / 60,
    side: point.asserted_by,
    name: name_of(point.fact),
  }
}

// A side's diary, once it has withdrawn or accepted each of these.
pub fn conceding(own: [Set<Text>], side: Side, conceded: [Difference]) -> List<Set<Text>> {
  var diary = copy own
  for difference in conceded {
    for edit names in diary[difference.start..difference.end] {
      if difference.side == side {
        _ = names.swap_remove(difference.name)
      } else {
        names.add(difference.name)
      }
    }
  }

  diary
}

// The two diaries as they now stand, and the differences that are open, each with its number.
pub data Standing {
  call: LongCall,
  diaries: List<List<Set<Text>>>,
  points: List<Difference>,
  numbers: List<Int>,
}

pub fn LongCall.as_given(self) -> Standing {
  points = @differences()
  numbers = List.filled_by(points.size, index => index + 1)
  Standing { call: self, diaries: Side.all.map(side => @diary(side)), points, numbers }
}

// Runs every trial of who wins the open differences.
pub fn Standing.links(self) -> List<(Size, Size)> {
  // Nothing counts after both sides have completed, so the search leaves those hours out.
  (_, end) = @call.extent()
  charges = List.filled_by(1 << @points.size, choice => {
    var conceded = List<Difference>()
    for bit, difference in @points {
      if ((choice >> bit) & 1) == 1 { conceded.push(difference) }
    }

    @call.terms.exact_charge(conceding(@diaries[0], :owner, conceded)[..end])
  })

  links_among(@points.size, charges)
}

// Whether both sides have this in that hour, which may be the one before the diaries begin.
pub fn LongCall.shares(self, name: Str, hour: Int) -> Bool {
  if hour >= 0 { return Side.all.all(side => @diary(side)[hour].has(name)) }
  name == "waiting" or (name == "weekend" and @terms.weekends().any(times => times.covers(hour)))
}

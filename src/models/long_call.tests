// The long model's generated calls: the two accounts, and each side's diary of what they say.
import ../port_call { PortCall }
import ../samples { read_call }
import ../sides { Side }
import ./long_ports { horizon_hours }
import ./long_terms { Hour, HourOfDay, LongTerms }

pub type LongKind = rain | work | crane | weekend | holiday

pub data LongEvent { kind: LongKind, start: Hour, extra: HourOfDay }
pub type Events = List<LongEvent> where it.size <= 4
pub type FewEvents = List<LongEvent> where it.size <= 2

// How one side tells the call. It has few events of its own, to keep the points few.
pub data Version { notice: Hour, completed_early: HourOfDay, events: FewEvents }

pub data LongCall {
  terms: LongTerms,
  lasted: Hour,
  agreed: Events,
  owner: Version,
  customer: Version,
}

// One line of an account, and the hours for which it asserts something.
pub data Entry { name: Text, start: Int, end: Int, source: Text }

fn LongCall.version(self, side: Side) -> read Version {
  if side is :owner { @owner } else { @customer }
}

pub fn LongCall.notice(self, side: Side) -> Int { @version(side).notice / 2 }

// A call may be over as soon as it begins, or last into a second weekend.
pub fn LongCall.completed(self, side: Side) -> Int {
  max(@notice(side), 2 * (119 - @lasted) - @version(side).completed_early)
}

pub fn LongCall.entries(self, side: Side) -> List<Entry> {
  port = @terms.port
  notice = @notice(side)
  completed = @completed(side)
  var entries: List<Entry> = [
    Entry {
      name: "waiting",
      start: 0,
      end: @terms.clock_start(notice),
      source: "{port.show(notice * 60)} notice",
    },
    Entry {
      name: "completed",
      start: completed,
      end: horizon_hours,
      source: "{port.show(completed * 60)} completed",
    },
  ]

  for event in @agreed + @version(side).events {
    // An account that has work after its completion is refused, so its work stops there.
    end = min(
      event.start + event.extra + 1,
      if event.kind is :work { completed } else { horizon_hours },
    )
    if end <= event.start { continue }
    source = "{port.show(event.start * 60)} to {port.show(end * 60)} {event.kind.name}"
    entries.push(Entry { name: event.kind.name, start: event.start, end, source })
  }

  entries
}

pub fn LongCall.text(self, side: Side) -> Text {
  @entries(side).map(entry => entry.source).join("\n")
}

pub fn LongCall.read(self) -> PortCall { read_call(@terms.text(), @text(:owner), @text(:customer)) }

// For each hour, the names of all that this side's account and the contract say of it.
pub fn LongCall.diary(self, side: Side) -> List<Set<Text>> {
  weekends = @terms.weekends()
  var diary = List.filled(horizon_hours, Set<Text>())
  for hour in 0..horizon_hours {
    wall = @terms.port.reached(hour)
    if weekends.any(times => times.covers(wall)) { diary[hour].add("weekend") }
    if @terms.is_holiday(hour) { diary[hour].add("holiday") }
  }

  for entry in @entries(side) {
    for hour in entry.start..entry.end { diary[hour].add(entry.name) }
  }

  diary
}

// The exceptions whose cause is on no line of either account, and not in the contract's calendar.
pub fn LongCall.causes_without_event(self) -> List<Text> {
  var named = Set.of((@entries(:owner) + @entries(:customer)).map(entry => entry.name))
  if not @terms.weekends().is_empty() { named.add("weekend") }
  if not @terms.holidays.is_empty() { named.add("holiday") }
  @terms.exceptions().map(((cause, _)) => cause).filter(cause => not named.has(cause))
}

// From the first notice or work to the last completion, in hours.
pub fn LongCall.extent(self) -> (Int, Int) {
  var start = min(@notice(:owner), @notice(:customer))
  for entry in @entries(:owner) + @entries(:customer) {
    if entry.name == "work" { start = min(start, entry.start) }
  }

  (start, max(@completed(:owner), @completed(:customer)))
}

// Whether both sides have this in that hour, which may be the one before the diaries begin.
pub fn LongCall.shares(self, name: Str, hour: Int) -> Bool {
  if hour >= 0 { return Side.all.all(side => @diary(side)[hour].has(name)) }
  name == "waiting" or (name == "weekend" and @terms.weekends().any(times => times.covers(hour)))
}

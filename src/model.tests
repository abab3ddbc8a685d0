// Generated port calls, and a slow model of the clock that shares no code with the real one.
import ./counting { Fact }
import ./disputes { Point }
import ./port_call { PortCall }
import ./samples { read_call }

// A generated call takes place in the first hour of 1970, so that its events often overlap.
pub const horizon = 60

pub type Time = Int where 0 <= it < 24
pub type Kind = work | rain | crane | swell
pub type Quarters = Int where 0 <= it <= 4
pub type When = always | until_spent | once_spent

pub data Event { kind: Kind, start: Time, extra: Time }
pub data Story { notice: Time, lasted: Time, events: List<Event> }
pub data Clause { kind: Kind, quarters: Quarters, when: When, unless_used: Bool }

pub data Terms {
  allowance: Time,
  turn_time: Quarters,
  early_work: Quarters,
  despatch: Quarters,
  clauses: List<Clause>,
}

pub fn Story.completed(self) -> Int { @notice + @lasted + 8 }

// An account that has work after its completion is refused, so a story's work stops there.
fn Story.end_of(self, event: Event) -> Int {
  end = event.start + event.extra / 2 + 1
  if event.kind is :work { min(end, @completed()) } else { end }
}

fn Terms.exceptions(self) -> List<Clause> { @clauses.filter(clause => clause.kind != :work) }

// A minute on demurrage costs 4.00, so each quarter of one costs 1.00.
fn Terms.text(self) -> Text {
  var text = "currency: X\nallowance: {@allowance}m\nturn time: {@turn_time}m\n"
  text.add("demurrage: 5760 per day\ndespatch: {1440 * @despatch} per day\n")
  text.add("early work: {@early_work}/4\n")
  for cause in ["rain", "crane", "swell"] { text.add("exception: {cause}, 100%, always\n") }
  for clause in @exceptions() {
    extent = clause.when.name.replace("_", " ")
    used = if clause.unless_used { ", unless used" } else { "" }
    text.add("exception: {clause.kind.name}, {clause.quarters}/4, {extent}{used}\n")
  }

  text
}

fn at(minute: Int) -> Text { "1970-01-01 00:{minute.zero_pad(2)}" }

fn Story.text(self) -> Text {
  var text = "{at(@notice)} notice\n{at(@completed())} completed\n"
  for event in @events {
    end = @end_of(event)
    if end > event.start {
      text.add("{at(event.start)} to {at(end)} {event.kind.name}\n")
    }
  }

  text
}

pub fn call_of(terms: Terms, owner: Story, customer: Story) -> PortCall {
  read_call(terms.text(), owner.text(), customer.text())
}

// For each minute, the names of all that the story says of it.
pub fn Story.diary(self, terms: Terms) -> List<Set<Text>> {
  List.filled_by(horizon, minute => {
    var names = Set<Text>()
    if minute < @notice + terms.turn_time { names.add("waiting") }
    if minute >= @completed() { names.add("completed") }
    for event in @events {
      if event.start <= minute < @end_of(event) { names.add(event.kind.name) }
    }

    names
  })
}

// The quarters that each minute adds to the clock.
pub fn Terms.quarters(self, diary: [Set<Text>]) -> List<Int> {
  var added = List<Int>(), total = 0
  for names in diary {
    var rate: Int = 4
    if names.has("waiting") {
      rate = if names.has("work") { @early_work } else { 0 }
    }

    if names.has("completed") { rate = 0 }
    for clause in @clauses {
      if clause.kind == :work or not names.has(clause.kind.name) { continue }
      if clause.when is :until_spent and total >= @allowance * 4 { continue }
      if clause.when is :once_spent and total < @allowance * 4 { continue }
      if clause.unless_used and names.has("work") { continue }
      rate = min(rate, clause.quarters)
    }

    added.push(rate)
    total += rate
  }

  added
}

pub fn Terms.cents(self, diary: [Set<Text>]) -> Int {
  over = @quarters(diary).sum() - @allowance * 4
  over * if over > 0 { 100 } else { 25 * @despatch }
}

pub fn name_of(fact: Fact) -> Text {
  match fact {
    :waiting => "waiting"
    :completed => "completed"
    :work => "work"
    :cause(name) => name
  }
}

// One side's diary, after it has copied what the other's says about these points.
pub fn diary_after(own: [Set<Text>], other: [Set<Text>], conceded: [Point]) -> List<Set<Text>> {
  var diary = copy own
  for point in conceded {
    name = name_of(point.fact)
    for minute in point.span.start..point.span.end {
      _ = diary[minute].swap_remove(name)
      if other[minute].has(name) { diary[minute].add(name) }
    }
  }

  diary
}

// Each pair in which one point's value ever changes with the other, in both orders. `charges` has
// the charge after conceding the points whose bits are set in its index.
pub fn links_among(count: Int, charges: [Int]) -> List<(Size, Size)> {
  var links = Set<(Size, Size)>()
  for choice in 0..charges.size {
    for a in 0..count {
      for b in 0..count {
        value = charges[choice ^ (1 << a)] - charges[choice]
        value_after_b = charges[choice ^ (1 << a) ^ (1 << b)] - charges[choice ^ (1 << b)]
        if a != b and value != value_after_b { links.add((a, b)) }
      }
    }
  }

  links.keys().sorted()
}

// The short model: generated calls that have no calendar, and a clock that goes a minute at a time.
import ../disputes { Point }
import ../port_call { PortCall }
import ../samples { read_call }
import ../settlement_file { Decision }
import ./common { Quarters, When, links_among, name_of }

// A generated call takes place in the first hour of 1970, so that its events often overlap.
pub const horizon_minutes = 60

pub type Time = Int where 0 <= it < 24
pub type ShortKind = work | rain | crane | swell

pub data ShortEvent { kind: ShortKind, start: Time, extra: Time }
pub data ShortAccount { notice: Time, lasted: Time, events: List<ShortEvent> }
pub data ShortClause { kind: ShortKind, quarters: Quarters, when: When, unless_used: Bool }

pub data ShortTerms {
  allowance: Time,
  turn_time: Quarters,
  early_work: Quarters,
  despatch: Quarters,
  clauses: List<ShortClause>,
}

pub fn ShortAccount.completed(self) -> Int { @notice + @lasted + 8 }

// An account that has work after its completion is refused, so a generated one's work stops there.
fn ShortAccount.end_of(self, event: ShortEvent) -> Int {
  end = event.start + event.extra / 2 + 1
  if event.kind is :work { min(end, @completed()) } else { end }
}

fn ShortTerms.exceptions(self) -> List<ShortClause> {
  @clauses.filter(clause => clause.kind != :work)
}

// A minute on demurrage costs 4.00, so each quarter of one costs 1.00.
fn ShortTerms.text(self) -> Text {
  var text = "currency: X\nallowance: {@allowance}m\nturn time: {@turn_time}m\n"
  text.add("demurrage: 5760 per day\ndespatch: {1440 * @despatch} per day\n")
  text.add("early work: {@early_work}/4\n")
  for cause in ["rain", "crane", "swell"] { text.add("exception: {cause}, 100%, always\n") }
  for clause in @exceptions() {
    scope = clause.when.name.replace("_", " ")
    used = if clause.unless_used { ", unless used" } else { "" }
    text.add("exception: {clause.kind.name}, {clause.quarters}/4, {scope}{used}\n")
  }

  text
}

fn at(minute: Int) -> Text { "1970-01-01 00:{minute.zero_pad(2)}" }

fn ShortAccount.text(self) -> Text {
  var text = "{at(@notice)} notice\n{at(@completed())} completed\n"
  for event in @events {
    end = @end_of(event)
    if end > event.start {
      text.add("{at(event.start)} to {at(end)} {event.kind.name}\n")
    }
  }

  text
}

pub fn read_short_call(terms: ShortTerms, owner: ShortAccount, customer: ShortAccount) -> PortCall {
  read_call(terms.text(), owner.text(), customer.text())
}

// For each minute, the names of all that the account says of it.
pub fn ShortAccount.diary(self, terms: ShortTerms) -> List<Set<Text>> {
  List.filled_by(horizon_minutes, minute => {
    var names = Set<Text>()
    if minute < @notice + terms.turn_time { names.add("waiting") }
    if minute >= @completed() { names.add("completed") }
    for event in @events {
      if event.start <= minute < @end_of(event) { names.add(event.kind.name) }
    }

    names
  })
}

// The quarters that each minute adds to the clock.
pub fn ShortTerms.quarters(self, diary: [Set<Text>]) -> List<Int> {
  var added = List<Int>(), total = 0
  for names in diary {
    var rate: Int = 4
    if names.has("waiting") {
      rate = if names.has("work") { @early_work } else { 0 }
    }

    if names.has("completed") { rate = 0 }
    for clause in @clauses {
      if clause.kind == :work or not names.has(clause.kind.name) { continue }
      if clause.when is :until_spent and total >= @allowance * 4 { continue }
      if clause.when is :once_spent and total < @allowance * 4 { continue }
      if clause.unless_used and names.has("work") { continue }
      rate = min(rate, clause.quarters)
    }

    added.push(rate)
    total += rate
  }

  added
}

pub fn ShortTerms.cents(self, diary: [Set<Text>]) -> Int {
  over = @quarters(diary).sum() - @allowance * 4
  over * if over > 0 { 100 } else { 25 * @despatch }
}

// One side's diary, after it has copied what the other's says about these points.
pub fn diary_after(own: [Set<Text>], other: [Set<Text>], conceded: [Point]) -> List<Set<Text>> {
  var diary = copy own
  for point in conceded {
    name = name_of(point.fact)
    for minute in point.span.start..point.span.end {
      _ = diary[minute].swap_remove(name)
      if other[minute].has(name) { diary[minute].add(name) }
    }
  }

  diary
}

// Runs every trial of who wins the points.
pub fn short_links(
  terms: ShortTerms,
  owner: ShortAccount,
  customer: ShortAccount,
  points: [Point],
) -> List<(Size, Size)> {
  own = owner.diary(terms)
  other = customer.diary(terms)
  cents = List.filled_by(1 << points.size, choice => {
    var conceded = List<Point>()
    for bit, point in points {
      if ((choice >> bit) & 1) == 1 { conceded.push(point) }
    }

    terms.cents(diary_after(own, other, conceded))
  })

  links_among(points.size, cents)
}

// Settles the two diaries a minute at a time.
pub fn settled_diaries(
  given: [List<Set<Text>>],
  points: [Point],
  decisions: [Decision?],
) -> List<List<Set<Text>>> {
  var diaries = copy given
  for index, point in points {
    decision = decisions[index] else continue
    name = name_of(point.fact)
    (start, end) = (point.span.start, point.span.end)
    is_later = given.all(diary => diary[end].has(name))
      and not (start > 0 and given.all(diary => diary[start - 1].has(name)))
    for minute in start..end {
      rank = if is_later { end - minute } else { minute - start + 1 }
      is_allowed = match decision.way {
        :concedes(side) => given[1 - Int(side)][minute].has(name)
        :split => 2 * rank <= end - start
        :split_at(cut) => is_later == (minute >= cut)
      }

      for edit diary in diaries {
        if is_allowed { diary[minute].add(name) } else { _ = diary[minute].swap_remove(name) }
      }
    }
  }

  diaries
}

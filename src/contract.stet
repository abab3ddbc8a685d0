// The contract's file, which has a line such as "allowance: 72h" for each term.
import time
import ./allowance { Allowance }
import ./assertions { Mark, asserts }
import ./calendar { Weekly }
import ./counting { Exception, Fact, Rules, Scope }
import ./lines { Line, invalid }
import ./local_time { PortZone }
import ./minutes { Length, Minute, Span }
import ./money { Tariff }
import ./quantities

pub data Contract {
  currency: Text = "",
  tariff: Tariff = Tariff { allowance: Allowance { ticks: 0 }, demurrage: 0 },
  rules: Rules = Rules {},
  turn_time: Length = 0,
  zone: PortZone = PortZone.fixed(),
  weekly: List<(Text, Weekly)> = [],  // Each is a cause, and when it recurs.
  holidays: List<time.Date> = [],
  office_hours: List<Weekly> = [],  // With none, a notice takes effect at any time.
}

const holiday_cause = "holiday"

type Occurs = once | at_most_once | any_number

table Term     | key: Str       | occurs: Occurs {
  currency     | "currency"     | :once
  allowance    | "allowance"    | :once
  demurrage    | "demurrage"    | :once
  despatch     | "despatch"     | :at_most_once
  zone         | "zone"         | :at_most_once
  turn_time    | "turn time"    | :at_most_once
  early_work   | "early work"   | :at_most_once
  exception    | "exception"    | :any_number
  weekly       | "weekly"       | :any_number
  holiday      | "holiday"      | :any_number
  office_hours | "office hours" | :any_number
}

pub fn read(text: Str) -> Contract {
  var contract = Contract {}, seen = List<Term>()
  lines.read_each(lines.split(text), line => {
    (term, value) = read_term(line)
    if seen.has(term) and term.occurs != :any_number { fail invalid("'{term.key}' is given twice") }

    seen.push_unique(term)
    contract.set(term, value)
  })

  for term in Term.all {
    if term.occurs == :once and not seen.has(term) { fail invalid("there's no '{term.key}:' line") }
  }

  // As in an account, a misspelled cause would otherwise count in full.
  var causes = contract.weekly.map(((cause, _)) => cause)
  if not contract.holidays.is_empty() { causes.push(holiday_cause) }
  for cause in causes {
    if not contract.has_cause(cause) { fail invalid("there's no 'exception:' line for '{cause}'") }
  }

  contract
}

fn read_term(line: Line) -> (Term, Text) {
  (written, some(value)) =
    line.content.cut(':') else fail invalid("expected a term and its value, as in 'allowance: 72h'")
  key = lines.name(written)
  term = Term.all.first_where(known => known.key == key) else fail invalid(
    "'{key}' isn't one of the terms: {Term.all.map(known => known.key).join(", ")}"
  )

  if value.is_blank() { fail invalid("'{key}' has no value") }
  (term, value.trim())
}

fn Contract.set(edit self, term: Term, value: Str) {
  match term {
    :currency => @currency = value
    :allowance => @tariff.allowance = quantities.read_allowance(value)
    :demurrage => @tariff.demurrage = quantities.read_daily_rate(value)
    :despatch => @tariff.despatch = quantities.read_daily_rate(value)
    :zone => @zone = PortZone.named(value)
    :turn_time => @turn_time = quantities.read_length(value)
    :early_work => @rules.early_work = quantities.read_share(value)
    :exception => @rules.exceptions.push(read_exception(value))
    :office_hours => @office_hours.push(calendar.read_weekly(value))
    :holiday => @holidays.push(local_time.read_date(value))
    :weekly => {
      (cause, some(times)) = value.cut(',')
        else fail invalid("expected a cause and its times, as in 'weekend, Sat 12:00 to Mon 08:00'")
      @weekly.push((lines.name(cause), calendar.read_weekly(times)))
    }
  }
}

// An exception's scope has no default, since so much money can turn on it.
fn read_exception(value: Str) -> Exception {
  parts = value.split(',').map(part => lines.name(part))
  misread = invalid(
    "expected 'CAUSE, SHARE, until spent', 'CAUSE, SHARE, once spent' or 'CAUSE, SHARE, always', "
      + "and then ', unless used' or nothing"
  )
  [cause, share, words, ..] = parts else fail misread
  unless_used = parts.size == 4 and parts[3] == "unless used"
  if cause.is_empty() or (parts.size > 3 and not unless_used) { fail misread }
  if cause is "notice" | "work" | "completed" { fail invalid("'{cause}' can't be an exception") }

  scope = Scope.all.first_where(known => known.words == words) else fail misread
  Exception { cause, share: quantities.read_share(share), scope, unless_used }
}

pub fn Contract.has_cause(self, name: Str) -> Bool {
  @rules.exceptions.any(rule => rule.cause == name)
}

pub fn Contract.recurs(self, fact: Fact) -> Bool {
  @weekly.any(((cause, _)) => fact == :cause(cause))
}

// Whether a `weekly:` line or a `holiday:` date has this cause.
pub fn Contract.schedules(self, cause: Str) -> Bool {
  claim every minute: Int {
    if @fixes(:cause(cause), minute) { result }
  }

  @recurs(:cause(cause)) or (cause == holiday_cause and not @holidays.is_empty())
}

pub spec fn Contract.takes_notices(self, minute: Int) -> Bool {
  @office_hours.size == 0 or calendar.is_open(@zone, @office_hours, @holidays, minute)
}

// When a notice of readiness starts the clock.
pub fn Contract.clock_start(self, notice: Minute) -> Minute {
  // It's the turn time after the first minute, from the notice on, in which the office is open.
  claim result - @turn_time >= notice and @takes_notices(result - @turn_time)
  claim every minute in notice..result - @turn_time { not @takes_notices(minute) }

  if @office_hours.is_empty() { return notice + @turn_time }
  calendar.next_open(@zone, @office_hours, @holidays, notice) + @turn_time
}

// Whether the contract's calendar puts this fact in both accounts at this minute.
pub spec fn Contract.fixes(self, fact: Fact, minute: Int) -> Bool {
  opaque

  claim if result { fact is :cause(_) }

  (fact == :cause(holiday_cause) and calendar.is_holiday(@zone, @holidays, minute))
    or any entry in @weekly { fact == :cause(entry.0) and entry.1.covers(@zone, minute) }
}

pub spec fn Contract.facts_at(self, minute: Int) -> [Fact] {
  opaque

  claim every fact: Fact { result.has(fact) == @fixes(fact, minute) }

  causes = @weekly.map(entry => Fact.cause(entry.0)) + [Fact.cause(holiday_cause)]
  causes.filter(fact => @fixes(fact, minute))
}

// What the contract's calendar adds to both accounts. It may reach beyond `extent`.
pub fn Contract.marks(self, extent: Span) -> List<Mark> {
  // What's said of a minute doesn't depend on how much of the calendar is laid out.
  claim every fact: Fact, minute: Int {
    if asserts(result, fact, minute) { @fixes(fact, minute) }
  }

  claim every fact: Fact, minute: Int {
    if @fixes(fact, minute) and (extent.covers(minute) or not @recurs(fact)) {
      asserts(result, fact, minute)
    }
  }

  var found = marks_of(holiday_cause, calendar.whole_days(@zone, @holidays))
  for at, (cause, times) in @weekly {
    invariant every i in 0..at {
      every minute in extent.start..extent.end {
        if @weekly[i].1.covers(@zone, minute) { asserts(found, :cause(@weekly[i].0), minute) }
      }
    }

    found.append(marks_of(cause, times.spans(@zone, extent)))
  }

  found
}

fn marks_of(cause: Str, spans: [Span]) -> List<Mark> {
  claim every mark in result { mark.fact == :cause(cause) and spans.has(mark.span) }
  claim every span in spans {
    any mark in result { mark.fact == :cause(cause) and mark.span == span }
  }

  spans.map(span => Mark { fact: :cause(cause), span })
}

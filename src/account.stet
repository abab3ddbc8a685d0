// One side's timeline, which has a line such as "2027-03-02 10:00 to 14:00 rain" for each event.
import ./assertions { Mark, asserts }
import ./contract { Contract }
import ./counting { Fact }
import ./lines { Line, invalid }
import ./local_time { PortZone, read_date }
import ./minutes { Minute, Span, earliest, latest }

// What one line asserts. A notice asserts that the ship waits until the clock starts.
data Entry { mark: Mark, line: Line }

// A settlement changes `marks`. The notice and the lines stay as they were given.
pub type Account {
  pub readonly notice: Minute,
  pub readonly marks: List<Mark>,
  pub readonly extent: Span,  // What the report's periods have to cover.
  entries: List<Entry>,
}
  // The ship is idle before the extent, and done after it.
  claim every minute in earliest..@extent.start {
    asserts(@marks, :waiting, minute) and not asserts(@marks, :work, minute)
  }
  claim every minute in @extent.end..latest { asserts(@marks, :completed, minute) }

// Whether the account asserts this fact of this minute.
pub spec fn Account.says(self, fact: Fact, minute: Int) -> Bool { asserts(@marks, fact, minute) }

pub spec fn Account.facts_at(self, minute: Int) -> [Fact] {
  opaque

  claim every fact: Fact { result.has(fact) == @says(fact, minute) }

  assertions.asserted_at(@marks, minute)
}

// What it is for accounts to be identical: they say the same of every minute.
pub spec fn Account.agrees_with(self, other: Account) -> Bool {
  every fact: Fact, minute: Int { @says(fact, minute) == other.says(fact, minute) }
}

// So the order of the lines, their numbers, their comments and any repeats make no difference.
pub proof fn the_same_events_agree(a: Account, b: Account) {
  require every mark in a.marks { b.marks.has(mark) }
  require every mark in b.marks { a.marks.has(mark) }

  claim a.agrees_with(b)
}

type Event = notice(Minute) | completed(Minute) | lasting(Mark)

// A line that gives one time.
data Timed { at: Minute, line: Line }

// An account's lines by their kind, before they've been checked against each other.
data Gathered {
  notices: List<Timed> = [],
  completions: List<Timed> = [],
  lasting: List<Entry> = [],
}

pub fn read(terms: Contract, text: Str) -> Account {
  // It runs from the notice, or from earlier work, to its completion.
  claim if succeeds {
    result.extent.start <= result.notice <= result.extent.end
      and (result.extent.start == result.notice or any mark in result.marks {
        mark.fact is :work and mark.span.start == result.extent.start
      })
      and any mark in result.marks {
        mark.fact is :completed and mark.span.start == result.extent.end
      }
  }

  // The ship waits at least until its notice.
  claim if succeeds {
    every minute in earliest..result.notice { result.says(:waiting, minute) }
  }

  Gathered { notices, completions, lasting } = gather(terms, text)
  notice = only_notice(notices)
  completion = only_completion(completions)
  refuse_early_completion(notice, completion)
  refuse_late_work(lasting, completion)
  build(terms, notice, completion, lasting)
}

fn gather(terms: Contract, text: Str) -> Gathered {
  var found = Gathered {}
  lines.read_each(lines.split(text), line => match read_event(terms, line.content) {
    :notice(at) => found.notices.push(Timed { at, line })
    :completed(at) => found.completions.push(Timed { at, line })
    :lasting(mark) => found.lasting.push(Entry { mark, line })
  })

  found
}

// A notice may be repeated, so long as it's at the same minute.
fn only_notice(notices: [Timed]) -> Timed {
  first = notices.first() else fail invalid("there's no notice")
  if notices.first_where(notice => notice.at != first.at) is some(other) {
    fail other.line.invalid(
      "this notice differs from the one on line {first.line.number}: "
        + "keep the one that this side relies on, and make the others comments"
    )
  }

  first
}

fn only_completion(completions: [Timed]) -> Timed {
  first = completions.first() else fail invalid("there's no 'completed' line")
  if completions.get(1) is some(again) { fail again.line.invalid("loading is completed twice") }
  first
}

fn refuse_early_completion(notice: Timed, completion: Timed) {
  if completion.at < notice.at {
    fail completion.line.invalid("loading is completed before the notice")
  }
}

fn refuse_late_work(lasting: [Entry], completion: Timed) {
  for entry in lasting {
    if entry.mark.fact is :work and entry.mark.span.end > completion.at {
      fail entry.line.invalid("work goes on after loading is completed")
    }
  }
}

fn build(terms: Contract, notice: Timed, completion: Timed, take entries: List<Entry>) -> Account {
  clock_start = terms.clock_start(notice.at)
  waiting = Mark { fact: :waiting, span: Span { start: earliest, end: clock_start } }
  over = Mark { fact: :completed, span: Span { start: completion.at, end: latest } }
  entries.push(Entry { mark: waiting, line: notice.line })
  entries.push(Entry { mark: over, line: completion.line })
  marks = entries.map(entry => entry.mark)
  Account {
    notice: notice.at,
    marks,
    extent: Span { start: beginning(notice.at, marks), end: completion.at },
    entries,
  }
}

fn read_event(terms: Contract, content: Str) -> Event {
  (start, end, words) = read_times(terms.zone, content.words().list())
  name = lines.name(words.join(" "))
  if name.is_empty() { fail invalid("the time has to be followed by what happened") }
  if name is "notice" | "completed" {
    if end is not none { fail invalid("'{name}' takes one time, and not a period") }
    return if name == "notice" { :notice(start) } else { :completed(start) }
  }

  // A misspelled cause would silently count in full, so the contract has to name every one.
  if name != "work" and not terms.has_cause(name) {
    fail invalid("'{name}' isn't notice, work, completed or one of the contract's exceptions")
  }

  until = end else fail invalid("'{name}' needs an end, as in 2027-03-02 10:00 to 14:00 {name}")
  if until <= start {
    fail invalid("the end isn't after the start: does it need its own date?")
  }

  fact: Fact = if name == "work" { :work } else { :cause(name) }
  :lasting(Mark { fact, span: Span { start, end: until } })
}

// Returns the start, the end if there is one, and the words that follow.
fn read_times(zone: PortZone, words: [Str]) -> (Minute, Minute?, List<Text>) {
  [first, second, ..] = words else fail invalid("expected a date, a time and what happened")
  date = read_date(first)
  start = zone.read(date, second)
  (end, used): (Minute?, Int) = match words[2..] {
    ["to", time, ..] if time.has(':') => (zone.read(date, time), 4)
    ["to", end_date, time, ..] => (zone.read(read_date(end_date), time), 5)
    else => (none, 2)
  }

  (start, end, words[used..].map(word => Text(word)))
}

// The notice, or the first work if that came sooner.
fn beginning(notice: Minute, marks: [Mark]) -> Minute {
  claim result <= notice
  claim result == notice or any mark in marks { mark.fact is :work and mark.span.start == result }
  claim every minute in earliest..result { not asserts(marks, :work, minute) }

  var first = notice
  for mark in marks {
    if mark.fact is :work { first = min(first, mark.span.start) }
  }

  first
}

// The account with `withdrawn` taken out of it, and then `allowed` put in.
pub fn Account.amended(self, withdrawn: [Mark], allowed: [Mark], extent: Span) -> Account {
  proved require extent.start <= @extent.start and @extent.end <= extent.end
  proved require every minute in earliest..extent.start {
    not asserts(withdrawn, :waiting, minute) and not asserts(allowed, :work, minute)
  }

  proved require every minute in extent.end..latest { not asserts(withdrawn, :completed, minute) }

  claim result.notice == @notice and result.extent == extent
  claim every fact: Fact, minute: Int {
    result.says(fact, minute)
      == (asserts(allowed, fact, minute)
        or (@says(fact, minute) and not asserts(withdrawn, fact, minute)))
  }

  marks = assertions.without(@marks, withdrawn) + allowed.filter(mark => mark.span.length() > 0)
  Account { notice: @notice, marks, extent, entries: @entries }
}

pub fn Account.records(self, fact: Fact) -> Bool { @marks.any(mark => mark.fact == fact) }

fn Account.spans_of(self, fact: Fact) -> List<Span> {
  @marks.filter(mark => mark.fact == fact).map(mark => mark.span)
}

pub fn Account.clock_start(self) -> Minute {
  @spans_of(:waiting).map(span => span.end).max() else panic("every ship waits at first")
}

pub fn Account.completed(self) -> Minute {
  @spans_of(:completed).map(span => span.start).min() else panic("every call ends")
}

// The lines that assert this fact during the span, or right beside it.
pub fn Account.lines_about(self, fact: Fact, span: Span) -> List<Line> {
  touching = @entries.filter(entry => entry.mark.fact == fact and entry.mark.span.touches(span))
  touching.map(entry => entry.line)
}

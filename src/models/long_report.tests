// The report that a generated call should get, written from the long model's figures alone. It's
// compared line by line, without its layout.
import ../interactions { Group }
import ../sides { Side }
import ./long_call { LongCall }
import ./long_clock { Run }
import ./long_differences { Difference, Standing, conceding }
import ./long_ports { Port }
import ./long_settlement { Outcome }
import ./long_terms { LongTerms }

pub fn without_layout(report: Str) -> List<Text> {
  lines = report.lines().filter(line => not line.is_blank() and not line.starts_with("="))
  lines.map(line => line.words().list().join(" "))
}

pub fn expected_report(standing: Standing, groups: [Group]) -> List<Text> {
  summary(standing)
    + without_event(standing.call)
    + periods(standing)
    + point_list(standing, groups)
    + group_list(standing, groups)
}

pub fn expected_settlement(settled: Standing, outcomes: [Outcome]) -> List<Text> {
  if outcomes.is_empty() { return ["Settlement", "None."] }
  call = settled.call
  var lines: List<Text> = ["Settlement"]
  for outcome in outcomes {
    lines.push(heading(call, outcome.number, outcome.point))
    (start, end) = outcome.allowed
    how = if outcome.conceded_by is some(side) {
      "the {side.name} concedes"
    } else {
      "split, allowing {span(call.terms.port, start * 60, end * 60)} ({end - start}h 00m)"
    }

    lines.push("Line {outcome.line}: {how}")
  }

  lines + Side.all.map(
    side => "{side.title}'s charge: {change(call.terms, call.diary(side), settled.diaries[Int(side)])}"
  )
}

fn money(cents: Int) -> Text {
  "X {(cents.abs() / 100).with_commas()}.{(cents.abs() % 100).zero_pad(2)}"
}

fn charge(cents: Int) -> Text {
  if cents == 0 { return "nothing due" }
  "{money(cents)} {if cents < 0 { "despatch" } else { "demurrage" }}"
}

// The time is in quarters of a minute, or in so many parts of one.
fn length(time: Int, parts: Int = 1) -> Text {
  hundredths = (50 * time + parts) / (2 * parts)
  minutes = "{(hundredths / 100 % 60).zero_pad(2)}.{(hundredths % 100).zero_pad(2)}"
  "{hundredths / 6000}h {minutes.trim_suffix(".00")}m"
}

fn span(port: Port, start: Int, end: Int) -> Text {
  from = port.show(start)
  "{from} to {port.show(end).trim_prefix(from[.."2027-03-01 ".size])}"
}

fn numbered(standing: Standing, points: [Size]) -> Text {
  var text: Text = if points.size == 1 { "point " } else { "points " }
  for at, point in points {
    if at > 0 {
      text.add(if at == points.size - 1 { " and " } else { ", " })
    }

    text.add_int(standing.numbers[point])
  }

  text
}

fn both(label: Str, cell: fn(Side) -> Text) -> Text { "{label} {cell(:owner)} {cell(:customer)}" }

fn first_hour(standing: Standing, side: Side, is_wanted: fn(Set<Text>) -> Bool) -> Text {
  hour = standing.diaries[Int(side)].find_where(is_wanted) else panic("it's before the horizon")
  standing.call.terms.port.show(hour * 60)
}

fn summary(standing: Standing) -> List<Text> {
  call = standing.call
  terms = call.terms
  runs = standing.diaries.map(diary => long_clock.run(terms, diary))
  cents = standing.diaries.map(diary => long_clock.cents(terms, diary))
  gap = cents[0] - cents[1]
  [
    "The two accounts",
    "Owner Customer",
    both("Notice given", side => terms.port.show(call.notice(side) * 60)),
    both("Clock starts", side => first_hour(standing, side, names => not names.has("waiting"))),
    both("Allowance spent", side => match runs[Int(side)].spent_at {
      none => "never"
      some(0) => "from the start"
      some(minute) => terms.port.show(minute)
    }),
    both("Loading completed", side => first_hour(standing, side, names => names.has("completed"))),
    both("Time allowed", _ => length(terms.allowance(), terms.parts())),
    both("Time counted", side => length(runs[Int(side)].counted)),
    both("Balance", side => {
      over = runs[Int(side)].counted * terms.parts() - terms.allowance()
      "{length(over.abs(), terms.parts())} {if over > 0 { "over" } else { "saved" }}"
    }),
    both("Charge", side => charge(cents[Int(side)])),
    if gap == 0 {
      "The two charges are the same."
    } else {
      "The two charges are {money(gap)} apart."
    },
  ]
}

fn without_event(given: LongCall) -> List<Text> {
  causes = given.causes_without_event()
  if causes.is_empty() { [] } else { ["Exceptions with no event: {causes.join(", ")}"] }
}

// How one side counts a minute. `is_spent` is none if its clock isn't running.
data Cell { text: Text, rate: Int = 0, is_spent: Bool? = none }

fn cell(terms: LongTerms, names: Set<Text>, is_spent: Bool) -> Cell {
  if names.has("completed") { return Cell { text: "completed" } }
  is_early = names.has("waiting")
  if is_early and (terms.early_work == 0 or not names.has("work")) {
    return Cell { text: "not started" }
  }

  rate = long_clock.rate_of(terms, names, is_spent)
  var text = "{rate * 25}% {if is_spent { "demurrage" } else { "laytime" }}", lifted = List<Text>()
  if is_early { text.add(", early work") }
  for (cause, clause) in terms.exceptions() {
    if not names.has(cause) or clause.quarters == 4 { continue }
    if long_clock.is_lifted(clause, names, is_spent) {
      lifted.push(cause)
    } else {
      text.add(", {cause}")
    }
  }

  if not lifted.is_empty() { text.add(", despite {lifted.join(" and ")}") }
  Cell { text, rate, is_spent }
}

data Row { start: Int, end: Int, owner: Cell, customer: Cell }

fn rows(call: LongCall, diaries: [List<Set<Text>>]) -> List<Row> {
  runs: List<Run> = diaries.map(diary => long_clock.run(call.terms, diary))
  (start, end) = call.extent()
  var found = List<Row>()
  for minute in start * 60..end * 60 {
    // Nothing changes within an hour, unless an allowance runs out.
    if minute % 60 == 0 or runs.any(run => run.spent_at == minute) {
      owner = cell(call.terms, diaries[0][minute / 60], runs[0].is_spent(minute))
      customer = cell(call.terms, diaries[1][minute / 60], runs[1].is_spent(minute))
      goes_on = found.last() is some(last) and last.owner == owner and last.customer == customer
      if not goes_on {
        found.push(Row { start: minute, end: minute, owner, customer })
      }
    }

    found[found.size - 1].end += 1
  }

  found
}

fn periods(standing: Standing) -> List<Text> {
  call = standing.call
  var agreed = List<Text>(), disputed = List<Text>()
  for row in rows(call, standing.diaries) {
    times = "{span(call.terms.port, row.start, row.end)} {length((row.end - row.start) * 4)}"
    customer: Str = if row.customer == row.owner { "the same" } else { row.customer.text }
    line = "{times} {row.owner.text} {customer}"
    if row.owner.rate == row.customer.rate {
      agreed.push(line)
      continue
    }

    var during = List<Size>(), issues = List<Text>()
    for index, point in standing.points {
      if max(point.start * 60, row.start) < min(point.end * 60, row.end) { during.push(index) }
    }

    if not during.is_empty() { issues.push(numbered(standing, during)) }
    if row.owner.is_spent is some(is_spent) and row.customer.is_spent == (not is_spent) {
      issues.push("whether the allowance is spent")
    }

    // A disputed period always has a reason.
    expect not issues.is_empty()
    disputed.push("{line} {issues.join("; ")}")
  }

  headings = "Period Length Owner counts Customer counts"
  section("Agreed periods", headings, agreed)
    + section("Disputed periods", "{headings} At issue", disputed)
}

fn section(title: Str, first: Str, lines: List<Text>) -> List<Text> {
  top: List<Text> = [title, if lines.is_empty() { "None." } else { first }]
  top + lines
}

fn change(terms: LongTerms, before: [Set<Text>], after: [Set<Text>]) -> Text {
  cents = long_clock.cents(terms, after)
  moved = cents - long_clock.cents(terms, before)
  if moved == 0 { return "no change" }
  "{money(moved)} to the {if moved < 0 { "customer" } else { "owner" }}, making it {charge(cents)}"
}

fn concessions(standing: Standing, conceded: [Difference]) -> List<Text> {
  Side.all.map(side => {
    own = standing.diaries[Int(side)]
    "If the {side.name} concedes: {change(standing.call.terms, own, conceding(own, side, conceded))}"
  })
}

fn heading(call: LongCall, number: Int, point: Difference) -> Text {
  subject: Text = match point.name {
    "waiting" => "The {point.side.name} says that the clock hadn't started"
    "completed" => "The {point.side.name} says that loading was over"
    else => "Only the {point.side.name} records {point.name}"
  }

  times = span(call.terms.port, point.start * 60, point.end * 60)
  "{number}. {subject}, {times} ({point.end - point.start}h 00m)"
}

fn point_list(standing: Standing, groups: [Group]) -> List<Text> {
  call = standing.call
  var lines = List<Text>()
  for index, point in standing.points {
    lines.push(heading(call, standing.numbers[index], point))
    lines.append(evidence(call, :owner, point) + evidence(call, :customer, point))
    lines.append(concessions(standing, [point]))
    for at, group in groups {
      if not group.points.has(index) { continue }
      if group.links is some(links) {
        others = group.points.filter(other => links.has((index, other)))
        lines.push("DON'T ADD: its value depends on {numbered(standing, others)} (group {at + 1})")
      } else {
        lines.push("DON'T ADD: its value may depend on other points in group {at + 1}")
      }
    }
  }

  section(
    "Points in dispute",
    "Each value is for conceding that point alone, with the rest of that side's account kept.",
    lines,
  )
}

fn evidence(call: LongCall, side: Side, point: Difference) -> List<Text> {
  var lines = List<Text>()
  for index, entry in call.entries(side) {
    if entry.name == point.name and max(entry.start, point.start) <= min(entry.end, point.end) {
      lines.push("{side.title}, line {index + 1}: {entry.source}")
    }
  }

  if lines.is_empty() { ["{side.title}: no matching event"] } else { lines }
}

fn group_list(standing: Standing, groups: [Group]) -> List<Text> {
  if groups.is_empty() { return [] }
  var lines: List<Text> = [
    "Points that affect each other",
    "The separate values of these points must not be added up. Each figure here comes from",
    "running the clock again, with the whole group conceded at once.",
  ]
  for at, group in groups {
    lines.push("Group {at + 1}: {numbered(standing, group.points)}")
    if group.links is none {
      lines.push("These may affect each other. They're too many to try every combination.")
    }

    lines.append(concessions(standing, group.points.map(index => standing.points[index])))
  }

  lines
}

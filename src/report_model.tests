// The report that a generated call should get, written from the model's figures alone. It's
// compared line by line, without its layout.
import ./calendar_model { Call, Difference, Port, Run, Terms, conceding }
import ./interactions { Group }
import ./timeline { Side }

pub fn without_layout(report: Str) -> List<Text> {
  lines = report.lines().filter(line => not line.is_blank() and not line.starts_with("="))
  lines.map(line => line.words().list().join(" "))
}

pub fn expected_report(call: Call, points: [Difference], groups: [Group]) -> List<Text> {
  summary(call)
    + periods(call, points)
    + point_list(call, points, groups)
    + group_list(call, points, groups)
}

// The points that are linked, directly or through others.
pub fn groups_of(links: [(Size, Size)]) -> List<Group> {
  var groups = List<Group>()
  for (first, _) in links {
    if groups.any(group => group.points.has(first)) { continue }
    var members = Set.of([first])
    while links.first_where(((from, to)) => members.has(from) and not members.has(to))
        is some((_, next)) {
      members.add(next)
    }

    inside = links.filter(((from, _)) => members.has(from))
    groups.push(Group { points: members.keys().sorted(), links: inside })
  }

  groups
}

fn money(cents: Int) -> Text {
  "X {(cents.abs() / 100).with_commas()}.{(cents.abs() % 100).zero_pad(2)}"
}

fn charge(cents: Int) -> Text {
  if cents == 0 { return "nothing due" }
  "{money(cents)} {if cents < 0 { "despatch" } else { "demurrage" }}"
}

// The time is in quarters of a minute, or in so many parts of one.
fn length(time: Int, parts: Int = 1) -> Text {
  hundredths = (50 * time + parts) / (2 * parts)
  minutes = "{(hundredths / 100 % 60).zero_pad(2)}.{(hundredths % 100).zero_pad(2)}"
  "{hundredths / 6000}h {minutes.trim_suffix(".00")}m"
}

fn span(port: Port, start: Int, end: Int) -> Text {
  from = port.show(start)
  "{from} to {port.show(end).trim_prefix(from[.."2027-03-01 ".size])}"
}

fn numbered(points: [Size]) -> Text {
  var text: Text = if points.size == 1 { "point " } else { "points " }
  for at, point in points {
    if at > 0 {
      text.add(if at == points.size - 1 { " and " } else { ", " })
    }

    text.add_int(point + 1)
  }

  text
}

fn both(label: Str, cell: fn(Side) -> Text) -> Text { "{label} {cell(:owner)} {cell(:customer)}" }

fn summary(call: Call) -> List<Text> {
  terms = call.terms
  runs = Side.all.map(side => terms.run(call.diary(side)))
  cents = Side.all.map(side => terms.cents(call.diary(side)))
  gap = cents[0] - cents[1]
  [
    "The two accounts",
    "Owner Customer",
    both("Notice given", side => terms.port.show(call.notice(side) * 60)),
    both("Clock starts", side => terms.port.show(terms.clock_start(call.notice(side)) * 60)),
    both("Allowance spent", side => match runs[Int(side)].spent_at {
      none => "never"
      some(0) => "from the start"
      some(minute) => terms.port.show(minute)
    }),
    both("Loading completed", side => terms.port.show(call.completed(side) * 60)),
    both("Time allowed", _ => length(terms.allowance(), terms.parts())),
    both("Time counted", side => length(runs[Int(side)].counted)),
    both("Balance", side => {
      over = runs[Int(side)].counted * terms.parts() - terms.allowance()
      "{length(over.abs(), terms.parts())} {if over > 0 { "over" } else { "saved" }}"
    }),
    both("Charge", side => charge(cents[Int(side)])),
    if gap == 0 {
      "The two charges are the same."
    } else {
      "The two charges are {money(gap)} apart."
    },
  ]
}

// How one side counts a minute. `is_spent` is none if its clock isn't running.
data Cell { text: Text, rate: Int = 0, is_spent: Bool? = none }

fn cell(terms: Terms, names: Set<Text>, is_spent: Bool) -> Cell {
  if names.has("completed") { return Cell { text: "completed" } }
  is_early = names.has("waiting")
  if is_early and (terms.early_work == 0 or not names.has("work")) {
    return Cell { text: "not started" }
  }

  rate = terms.rate(names, is_spent)
  var text = "{rate * 25}% {if is_spent { "demurrage" } else { "laytime" }}", lifted = List<Text>()
  if is_early { text.add(", early work") }
  for (cause, clause) in terms.exceptions() {
    if not names.has(cause) or clause.quarters == 4 { continue }
    if clause.is_lifted(names, is_spent) { lifted.push(cause) } else { text.add(", {cause}") }
  }

  if not lifted.is_empty() { text.add(", despite {lifted.join(" and ")}") }
  Cell { text, rate, is_spent }
}

data Row { start: Int, end: Int, owner: Cell, customer: Cell }

fn rows(call: Call) -> List<Row> {
  diaries = Side.all.map(side => call.diary(side))
  runs: List<Run> = diaries.map(diary => call.terms.run(diary))
  (start, end) = call.extent()
  var found = List<Row>()
  for minute in start * 60..end * 60 {
    // Nothing changes within an hour, unless an allowance runs out.
    if minute % 60 == 0 or runs.any(run => run.spent_at == minute) {
      owner = cell(call.terms, diaries[0][minute / 60], runs[0].is_spent(minute))
      customer = cell(call.terms, diaries[1][minute / 60], runs[1].is_spent(minute))
      goes_on = found.last() is some(last) and last.owner == owner and last.customer == customer
      if not goes_on {
        found.push(Row { start: minute, end: minute, owner, customer })
      }
    }

    found[found.size - 1].end += 1
  }

  found
}

fn periods(call: Call, points: [Difference]) -> List<Text> {
  var agreed = List<Text>(), disputed = List<Text>()
  for row in rows(call) {
    times = "{span(call.terms.port, row.start, row.end)} {length((row.end - row.start) * 4)}"
    customer: Str = if row.customer == row.owner { "the same" } else { row.customer.text }
    line = "{times} {row.owner.text} {customer}"
    if row.owner.rate == row.customer.rate {
      agreed.push(line)
      continue
    }

    var during = List<Size>(), issues = List<Text>()
    for index, point in points {
      if max(point.start * 60, row.start) < min(point.end * 60, row.end) { during.push(index) }
    }

    if not during.is_empty() { issues.push(numbered(during)) }
    if row.owner.is_spent is some(is_spent) and row.customer.is_spent == (not is_spent) {
      issues.push("whether the allowance is spent")
    }

    // A disputed period always has a reason.
    expect not issues.is_empty()
    disputed.push("{line} {issues.join("; ")}")
  }

  headings = "Period Length Owner counts Customer counts"
  section("Agreed periods", headings, agreed)
    + section("Disputed periods", "{headings} At issue", disputed)
}

fn section(title: Str, first: Str, lines: List<Text>) -> List<Text> {
  top: List<Text> = [title, if lines.is_empty() { "None." } else { first }]
  top + lines
}

fn concessions(call: Call, conceded: [Difference]) -> List<Text> {
  Side.all.map(side => {
    own = call.diary(side)
    after = call.terms.cents(conceding(own, side, conceded))
    change = after - call.terms.cents(own)
    if change == 0 { return "If the {side.name} concedes: no change" }
    gainer = if change < 0 { "customer" } else { "owner" }
    "If the {side.name} concedes: {money(change)} to the {gainer}, making it {charge(after)}"
  })
}

fn point_list(call: Call, points: [Difference], groups: [Group]) -> List<Text> {
  var lines = List<Text>()
  for index, point in points {
    subject: Text = match point.name {
      "waiting" => "The {point.side.name} says that the clock hadn't started"
      "completed" => "The {point.side.name} says that loading was over"
      else => "Only the {point.side.name} records {point.name}"
    }

    times = span(call.terms.port, point.start * 60, point.end * 60)
    lines.push("{index + 1}. {subject}, {times} ({point.end - point.start}h 00m)")
    lines.append(evidence(call, :owner, point) + evidence(call, :customer, point))
    lines.append(concessions(call, [point]))
    for at, group in groups {
      if not group.points.has(index) { continue }
      if group.links is some(links) {
        others = group.points.filter(other => links.has((index, other)))
        lines.push("DON'T ADD: its value depends on {numbered(others)} (group {at + 1})")
      } else {
        lines.push("DON'T ADD: its value may depend on other points in group {at + 1}")
      }
    }
  }

  section(
    "Points in dispute",
    "Each value is for conceding that point alone, with the rest of that side's account kept.",
    lines,
  )
}

fn evidence(call: Call, side: Side, point: Difference) -> List<Text> {
  var lines = List<Text>()
  for index, entry in call.entries(side) {
    if entry.name == point.name and max(entry.start, point.start) <= min(entry.end, point.end) {
      lines.push("{side.title}, line {index + 1}: {entry.source}")
    }
  }

  if lines.is_empty() { ["{side.title}: no matching event"] } else { lines }
}

fn group_list(call: Call, points: [Difference], groups: [Group]) -> List<Text> {
  if groups.is_empty() { return [] }
  var lines: List<Text> = [
    "Points that affect each other",
    "The separate values of these points must not be added up. Each figure here comes from",
    "running the clock again, with the whole group conceded at once.",
  ]
  for at, group in groups {
    lines.push("Group {at + 1}: {numbered(group.points)}")
    if group.links is none {
      lines.push("These may affect each other. They're too many to try every combination.")
    }

    lines.append(concessions(call, group.points.map(index => points[index])))
  }

  lines
}

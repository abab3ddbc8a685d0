// Puts the findings about a call into words and tables.
import printf
import unicode
import ./disputes { Concession, Point }
import ./findings { Findings, Flag, Values }
import ./minutes { Span }
import ./money { Money }
import ./periods { Period, Status }
import ./port_call { PortCall }
import ./quantities { show_length, show_money, show_parts, show_share, show_ticks }
import ./settlement { Ruling, Settlement }
import ./sides { Side }

pub fn write(call: PortCall) -> Text { show_findings(findings.as_given(call)) }

pub fn write_settled(given: PortCall, settlement: Settlement) -> Text {
  usual = show_findings(findings.as_settled(given, settlement))
  "{section("Settlement", ruling_list(given, settlement))}\n{usual}"
}

fn show_findings(found: Findings) -> Text {
  all_periods = periods.divide(found.call)
  agreed = all_periods.filter(period => period.is_agreed())
  disputed = all_periods.filter(period => not period.is_agreed())
  var sections: List<Text> = [
    section("The two accounts", summary(found)),
    section("Agreed periods", agreed_table(found.call, agreed)),
    section("Disputed periods", disputed_table(found, disputed)),
    section("Points in dispute", point_list(found)),
  ]
  if not found.groups.is_empty() {
    sections.push(section("Points that affect each other", group_list(found)))
  }

  sections.join("\n")
}

fn section(title: Str, body: Str) -> Text { "{title}\n{"=".repeat(title.size)}\n{body}" }

// The user's files mustn't send control characters to the terminal. `format_table` replaces those
// in its cells, which is where the quoted lines and the periods' causes go. The currency and a
// cause are also printed outside a table, and there they need this.
fn printable(written: Str) -> Text { printf.replace_control_chars(written) }

fn amount(call: PortCall, value: Money) -> Text {
  "{printable(call.contract.currency)} {show_money(value)}"
}

fn show_charge(call: PortCall, charge: Money) -> Text {
  if charge == 0 { return "nothing due" }
  "{amount(call, charge.abs())} {if charge > 0 { "demurrage" } else { "despatch" }}"
}

// The charges come from running the clock again, and never from the values of the points.
fn ruling_list(given: PortCall, settlement: Settlement) -> Text {
  if settlement.rulings.is_empty() { return "None.\n" }
  var text = ""
  for ruling in settlement.rulings {
    text.add("{ruling.index + 1}. {heading(given, ruling.point)}\n")
    text.add("   Line {ruling.decision.line_number}: {show_ruling(given, ruling)}\n")
  }

  moves: List<List<Text>> = Side.all.map(side => {
    moved = Concession { before: given.charge(side), after: settlement.call.charge(side) }
    ["{side.title}'s charge:", show_concession(given, moved)]
  })

  "{text}\n{unicode.format_table(moves, [])}"
}

fn show_ruling(call: PortCall, ruling: Ruling) -> Text {
  if ruling.decision.way is :concedes(side) { return "the {side.name} concedes" }
  if ruling.allowed.length() == 0 { return "split, allowing nothing" }
  "split, allowing {show_with_length(call, ruling.allowed)}"
}

fn row(label: Str, cell: fn(Side) -> Text) -> List<Text> { [label, cell(:owner), cell(:customer)] }

fn summary(found: Findings) -> Text {
  call = found.call
  terms = call.contract
  allowed = terms.tariff.allowance
  rows = [
    row("", side => side.title),
    row("Notice given", side => terms.zone.show(call.account(side).notice)),
    row("Clock starts", side => terms.zone.show(call.account(side).clock_start())),
    row("Allowance spent", side => show_spent(call, side)),
    row("Loading completed", side => terms.zone.show(call.account(side).completed())),
    row("Time allowed", _ => show_parts(allowed.in_parts(), allowed.parts)),
    row("Time counted", side => show_ticks(call.time_counted(side))),
    row("Balance", side => {
      over = allowed.overrun(call.time_counted(side))
      "{show_parts(over.abs(), allowed.parts)} {if over > 0 { "over" } else { "saved" }}"
    }),
    row("Charge", side => show_charge(call, call.charge(side))),
  ]

  gap = (call.charge(:owner) - call.charge(:customer)).abs()
  verdict = if gap == 0 { "the same" } else { "{amount(call, gap)} apart" }
  var text = "{unicode.format_table(rows, [])}\nThe two charges are {verdict}.\n"
  if not found.causes_without_event.is_empty() {
    causes = found.causes_without_event.join(", ")
    text.add("Exceptions with no event: {printable(causes)}\n")
  }

  text
}

fn show_spent(call: PortCall, side: Side) -> Text {
  match call.spent_at(side) {
    minutes.earliest => "from the start"
    minutes.latest => "never"
    minute => call.contract.zone.show(minute)
  }
}

fn show_status(status: Status) -> Text {
  how = match status {
    :not_started => return "not started"
    :completed => return "completed"
    :counting(how) => how
  }

  var parts: List<Text> = [
    "{show_share(how.share)} {if how.is_spent { "demurrage" } else { "laytime" }}",
  ]
  if how.is_early { parts.push("early work") }
  parts.extend(how.in_force)
  if not how.lifted.is_empty() { parts.push("despite {how.lifted.join(" and ")}") }
  parts.join(", ")
}

fn period_cells(call: PortCall, period: Period) -> List<Text> {
  [
    call.contract.zone.show_span(period.span),
    show_length(period.span.length()),
    show_status(period.owner),
    if period.customer == period.owner { "the same" } else { show_status(period.customer) },
  ]
}

const period_headings: List<Text> = ["Period", "Length", "Owner counts", "Customer counts"]

fn period_table(headings: List<Text>, take rows: List<List<Text>>) -> Text {
  if rows.is_empty() { return "None.\n" }
  rows.insert(0, headings)
  unicode.format_table(rows, [:left, :right])
}

fn agreed_table(call: PortCall, agreed: [Period]) -> Text {
  period_table(period_headings, agreed.map(period => period_cells(call, period)))
}

fn disputed_table(found: Findings, disputed: [Period]) -> Text {
  rows = disputed.map(period => {
    var during = List<Int>(), issues = List<Text>()
    for open in found.points {
      if open.point.span.start >= period.span.end { break }
      if open.point.span.overlaps(period.span) { during.push(open.number) }
    }

    if not during.is_empty() { issues.push(name_points(during)) }
    if period.is_spent_on_one_side() { issues.push("whether the allowance is spent") }
    period_cells(found.call, period) + [issues.join("; ")]
  })

  period_table(period_headings + ["At issue"], rows)
}

// As in "points 1, 2 and 5".
fn name_points(numbers: [Int]) -> Text {
  named = numbers.map(number => "{number}")
  if named is [only] { return "point {only}" }
  "points {named[..named.size - 1].join(", ")} and {named[named.size - 1]}"
}

fn point_list(found: Findings) -> Text {
  if found.points.is_empty() { return "None.\n" }
  var blocks: List<Text> = [
    "Each value is for conceding that point alone, with the rest of that side's account kept.\n",
  ]
  for open in found.points {
    var rows = evidence(found.call, open.point)
    rows.append(concession_rows(found.call, open.values))
    if open.flag is some(flag) { rows.push(["DON'T ADD:", show_flag(flag)]) }
    blocks.push("{open.number}. {heading(found.call, open.point)}\n{indented(rows)}")
  }

  blocks.join("\n")
}

fn indented(rows: [List<Text>]) -> Text {
  unicode.format_table(rows, []).lines().map(line => "   {line}\n").join("")
}

fn heading(call: PortCall, point: Point) -> Text {
  side = point.asserted_by.name
  subject = match point.fact {
    :waiting => "The {side} says that the clock hadn't started"
    :completed => "The {side} says that loading was over"
    :work => "Only the {side} records work"
    :cause(name) => "Only the {side} records {printable(name)}"
  }

  "{subject}, {show_with_length(call, point.span)}"
}

fn show_with_length(call: PortCall, span: Span) -> Text {
  "{call.contract.zone.show_span(span)} ({show_length(span.length())})"
}

// Quotes the events that the point pairs, one account after the other.
fn evidence(call: PortCall, point: Point) -> List<List<Text>> {
  var rows = List<List<Text>>()
  for side in Side.all {
    quoted = call.account(side).lines_about(point.fact, point.span)
    if quoted.is_empty() { rows.push(["{side.title}:", "no matching event"]) }
    for line in quoted {
      rows.push(["{side.title}, line {line.number}:", line.source])
    }
  }

  rows
}

fn concession_rows(call: PortCall, values: Values) -> List<List<Text>> {
  [
    ["If the owner concedes:", show_concession(call, values.by_owner)],
    ["If the customer concedes:", show_concession(call, values.by_customer)],
  ]
}

fn show_concession(call: PortCall, concession: Concession) -> Text {
  change = concession.after - concession.before
  if change == 0 { return "no change" }
  gainer: Side = if change > 0 { :owner } else { :customer }
  "{amount(call, change.abs())} to the {gainer.name}, making it {show_charge(call, concession.after)}"
}

fn show_flag(flag: Flag) -> Text {
  others = flag.depends_on else return "its value may depend on other points in group {flag.group}"
  "its value depends on {name_points(others)} (group {flag.group})"
}

fn group_list(found: Findings) -> Text {
  var blocks: List<Text> = [
    "The separate values of these points must not be added up. Each figure here comes from\n"
      + "running the clock again, with the whole group conceded at once.\n",
  ]
  for group in found.groups {
    var title = "Group {group.number}: {name_points(group.points)}"
    if not group.is_tried {
      title.add("\n   These may affect each other. They're too many to try every combination.")
    }

    blocks.push("{title}\n{indented(concession_rows(found.call, group.values))}")
  }

  blocks.join("\n")
}

import random
import ./calendar_model { Call }
import ./disputes { Disputes }
import ./interactions
import ./report_model { expected_report, expected_settlement, groups_of, without_layout }
import ./samples { contract_with, crane_and_strike, day_with, read_call, too_many_stoppages }
import ./settlement_model { GeneratedSettlement }

const nothing_in_dispute =
  "Disputed periods\n================\nNone.\n\nPoints in dispute\n=================\nNone.\n"

// Only the customer records the stoppages. An hour on demurrage costs EUR 100.
fn call_with(stoppages: [Text]) -> PortCall {
  terms = contract_with(crane_and_strike, demurrage: "2400", currency: "EUR")
  read_call(terms, day_with([]), day_with(stoppages))
}

test "points that overlap are flagged and priced together, and their sum appears nowhere" {
  text = write(call_with(["02:00 to 05:00 crane", "03:00 to 07:00 strike"]))
  expect text.contains("EUR 300.00 to the customer") and text.contains("EUR 400.00 to the customer")
  expect text.contains("DON'T ADD:                 its value depends on point 2 (group 1)\n")
  expect text.contains("DON'T ADD:                 its value depends on point 1 (group 1)\n")
  expect not text.contains("EUR 700.00")
  expect text.ends_with("""
    Group 1: points 1 and 2
       If the owner concedes:     EUR 500.00 to the customer, making it EUR 1,700.00 demurrage
       If the customer concedes:  EUR 500.00 to the owner, making it EUR 2,200.00 demurrage

    """)
}

test "points that stand alone aren't flagged" {
  text = write(call_with(["02:00 to 03:00 crane", "03:00 to 07:00 strike"]))
  expect not text.contains("DON'T ADD") and not text.contains("Group")
}

test "every point is flagged in a set that's too large to try" {
  text = write(call_with(too_many_stoppages()))
  expect text.count("may depend on other points in group 1") == interactions.most_tried + 1
  expect text.contains("They're too many to try every combination.")
}

// The swell leaves half a minute of the allowance, so the strike's first minute counts in full.
test "conceding a stoppage can gain the owner part of a minute" {
  exceptions = "exception: swell, 50%, always\nexception: strike, 0%, once spent"
  contract = contract_with(exceptions, demurrage: "1440", currency: "EUR")
  owner = day_with(["01:00 to 23:00 strike"])
  text = write(read_call(contract, owner, owner + "2027-03-01 00:00 to 00:01 swell"))
  expect text.contains("owner concedes:     EUR 0.50 to the owner, making it EUR 0.50 demurrage")
}

test "identical accounts have nothing in dispute" {
  expect write(call_with([])).ends_with(nothing_in_dispute)
}

test "a quoted line can't send control characters to the terminal" {
  expect not write(call_with(["02:00 to 03:00 crane # \u{1b}[2J"])).contains("\u{1b}")
}

test "the currency and a disputed cause can't send control characters to the terminal" {
  contract = contract_with("exception: c\u{1b}[2J, 0%, always", currency: "E\u{1b}[2J")
  call = read_call(contract, day_with([]), day_with(["02:00 to 03:00 c\u{1b}[2J"]))
  text = write(call) + settled_report(call, "split: 1")
  expect text.contains("are E\u{fffd}[2J 1,000.00 apart") and text.contains("records c\u{fffd}[2j")
  expect not text.contains("\u{1b}")
}

test "a cause that has no event can't send control characters to the terminal" {
  contract = contract_with("{crane_and_strike}exception: a\u{1b}[2J, 0%, always")
  text = write(read_call(contract, day_with([]), day_with([])))
  expect text.contains("no event: crane, strike, a") and not text.contains("\u{1b}")
}

type Cause = rain | fog | strike | holiday
type Source = owner | customer | weekly | holiday_date

test "each exception is listed once, in the contract's order, unless something has its cause" (
  clauses: List<(Cause, Bool)>,
  sources: List<(Cause, Source)>,
) {
  var contract = contract_with(), listed = List<Text>()
  for (cause, is_capital) in clauses {
    written = if is_capital { cause.name.upper_ascii() } else { Text(cause.name) }
    contract.add("exception: {written}, 100%, always\n")
    listed.push_unique(cause.name)
  }

  // All of these fall outside the call.
  var owner = day_with([]), customer = day_with([])
  for (cause, source) in sources {
    if not clauses.any(clause => clause.0 == cause) { continue }
    match source {
      :owner => owner.add("2026-01-01 00:00 to 00:01 {cause.name}\n")
      :customer => customer.add("2028-01-01 00:00 to 00:01 {cause.name}\n")
      :weekly => contract.add("weekly: {cause.name}, Thu 08:00 to 09:00\n")
      :holiday_date if cause is :holiday => contract.add("holiday: 2027-12-25\n")
      :holiday_date => continue
    }

    listed.retain(name => name != cause.name)
  }

  line: Text = if listed.is_empty() {
    ""
  } else {
    "Exceptions with no event: {listed.join(", ")}\n"
  }

  expect write(read_call(contract, owner, customer))
    .contains("are the same.\n{line}\nAgreed periods")
}

// Every line is compared, so a sum of values can't be printed anywhere.
test "the whole report is the model's" (generated: Call) {
  given = generated.as_given()
  expected = expected_report(given, groups_of(given.links()))
  expect without_layout(write(generated.read())) == expected
}

type SmallLimit = Int where 1 <= it <= 2

test "a set that's too large to try is flagged, and priced as a whole" (
  generated: Call,
  limit: SmallLimit,
) {
  call = generated.read()
  groups = interactions.find(Disputes(call), limit)
  expected = expected_report(generated.as_given(), groups)
  expect without_layout(show_findings(findings.as_given(call, most_tried: limit))) == expected
}

test "each flag names its own group, whether or not that was tried in full" {
  call = call_with([
    "02:00 to 04:00 crane",
    "03:00 to 05:00 strike",
    "10:00 to 15:00 strike",
    "11:00 to 12:00 crane",
    "13:00 to 14:00 crane",
  ])
  lines = without_layout(show_findings(findings.as_given(call, most_tried: 2)))
  expect lines.filter(line => line.starts_with("DON'T ADD") or line.starts_with("Group")) == [
    "DON'T ADD: its value depends on point 2 (group 1)",
    "DON'T ADD: its value depends on point 1 (group 1)",
    "DON'T ADD: its value may depend on other points in group 2",
    "DON'T ADD: its value may depend on other points in group 2",
    "DON'T ADD: its value may depend on other points in group 2",
    "Group 1: points 1 and 2",
    "Group 2: points 3, 4 and 5",
  ]
}

// The owner's account, with its lines shuffled, and some of them split, repeated or commented on.
fn retold(generated: Call, seed: u64) -> Text {
  var rng = random.new(seed), lines = List<Text>()
  for index, entry in generated.entries(:owner) {
    is_lasting = entry.name is not "waiting" | "completed"
    if is_lasting and entry.end - entry.start > 1 and rng.below(2) == 0 {
      times =
        [entry.start, entry.start + 1, entry.end].map(hour => generated.terms.port.show(hour * 60))
      lines.push("{times[0]} to {times[1]} {entry.name.upper_ascii()}")
      lines.push("{times[1]} to {times[2]} {entry.name}")
    } else {
      lines.push("{entry.source}  # page {index}")
    }

    if entry.name != "completed" and rng.below(2) == 0 { lines.push(entry.source) }
  }

  rng.shuffle(edit lines)
  lines.join("\n\n")
}

test "the same events, however they're written, leave nothing in dispute" (
  generated: Call,
  seed: u64,
) {
  contract = generated.terms.text()
  own = generated.text(:owner)
  text = write(read_call(contract, own, retold(generated, seed)))
  expect text == write(read_call(contract, own, own))
  expect text.contains("The two charges are the same.") and text.ends_with(nothing_in_dispute)
}

// All that Unicode says must break a line.
const line_breaks: List<Text> = [
  "\n",
  "\r\n",
  "\r",
  "\u{b}",
  "\u{c}",
  "\u{85}",
  "\u{2028}",
  "\u{2029}",
]

// The same lines with any of those after each, and comments beside and between some of them.
fn rebroken(text: Str, edit rng: random.Rng) -> Text {
  var written = ""
  for line in text.lines() {
    written.add(line)
    for _ in 0..=rng.below(2) {
      if rng.below(2) == 0 { written.add(" # see the log") }
      written.add(line_breaks[rng.below(line_breaks.size)])
    }
  }

  written
}

// The quoted lines are left out, since their numbers and comments differ.
fn without_quotes(report: Str) -> List<Text> {
  without_layout(report).filter(line => not line.contains(", line "))
}

test "no term or event is lost, however its lines are broken" (generated: Call, seed: u64) {
  var rng = random.new(seed)
  contract = rebroken(generated.terms.text(), edit rng)
  owner = rebroken(generated.text(:owner), edit rng)
  customer = rebroken(generated.text(:customer), edit rng)
  expect without_quotes(write(read_call(contract, owner, customer)))
    == without_quotes(write(generated.read()))
}

fn settled_report(call: PortCall, text: Str) -> Text {
  write_settled(call, settlement.read(call, text))
}

test "the whole report of a settlement is the model's" (
  generated: Call,
  settlement: GeneratedSettlement,
) {
  (text, outcomes) = settlement.written_for(generated)
  settled = settlement_model.after(generated, outcomes)
  expected =
    expected_settlement(settled, outcomes) + expected_report(settled, groups_of(settled.links()))
  expect without_layout(settled_report(generated.read(), text)) == expected
}

fn shuffled(text: Str, edit rng: random.Rng) -> Text {
  var lines = text.lines()
  rng.shuffle(edit lines)
  lines.join("\n")
}

// The settlement and the summary, without the numbers of the lines or the order of the exceptions.
fn settled_and_charged(report: Str) -> List<Text> {
  without_layout(report.cut_text("Agreed periods").0).map(line => {
    if line.strip_prefix("Exceptions with no event: ") is some(causes) {
      return causes.split_text(", ").map(cause => Text(cause)).sorted().join(", ")
    }

    if line.starts_with("Line ") { Text(line.cut(':').1 else line) } else { line }
  })
}

test "reordering any file's lines changes nothing that's settled or charged" (
  generated: Call,
  settlement: GeneratedSettlement,
  seed: u64,
) {
  var rng = random.new(seed)
  (text, _) = settlement.written_for(generated)
  contract = shuffled(generated.terms.text(), edit rng)
  owner = shuffled(generated.text(:owner), edit rng)
  customer = shuffled(generated.text(:customer), edit rng)
  reordered = settled_report(read_call(contract, owner, customer), shuffled(text, edit rng))
  expect settled_and_charged(reordered)
    == settled_and_charged(settled_report(generated.read(), text))
}

test "conceding just one point or group gets the figure that was offered" (
  generated: Call,
  side: Side,
) {
  call = generated.read()
  found = Disputes(call)
  singly: List<List<Size>> = List.filled_by(found.points.size, index => [index])
  sets = singly + interactions.find(found).map(group => group.points)
  label = "If the {side.name} concedes: "
  offered =
    without_layout(write(call)).filter_map(line => line.strip_prefix(label).map(rest => Text(rest)))
  expect offered.size == sets.size
  for at, conceded in sets {
    text = "{side.name} concedes: {conceded.map(index => "{index + 1}").join(", ")}"
    lines = without_layout(settled_report(call, text))
    expect lines.has("{side.title}'s charge: {offered[at]}")
    expect lines.has("{side.other().title}'s charge: no change")
  }
}

test "settling every point leaves nothing in dispute" (
  generated: Call,
  settlement: GeneratedSettlement,
) {
  (text, _) = GeneratedSettlement { ..settlement, the_rest: none }.written_for(generated)
  report = settled_report(generated.read(), "{text}\nsplit: the rest")
  expect report.contains("The two charges are the same.") and report.ends_with(nothing_in_dispute)
}

test "settled points don't count towards the most that are tried" {
  text = settled_report(call_with(too_many_stoppages()), "split: 2")
  expect text.count("its value depends on point 1 (group 1)") == interactions.most_tried - 1
  expect text.contains("Group 1: points 1, 3, 4, ") and not text.contains("may ")
}

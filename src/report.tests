import ./disputes { Disputes }
import ./interactions
import ./models/long_call { LongCall }
import ./models/long_differences { as_given }
import ./models/long_links { groups_of, links_in }
import ./models/long_report { expected_report, expected_settlement, without_layout }
import ./models/long_settlement { GeneratedSettlement }
import ./samples { contract_with, crane_and_strike, day_with, read_call, too_many_stoppages }

pub const nothing_in_dispute =
  "Disputed periods\n================\nNone.\n\nPoints in dispute\n=================\nNone.\n"

pub fn settled_report(call: PortCall, text: Str) -> Text {
  write_settled(call, settlement.read(call, text))
}

// Only the customer records the stoppages. An hour on demurrage costs EUR 100.
fn call_with(stoppages: [Text]) -> PortCall {
  terms = contract_with(crane_and_strike, demurrage: "2400", currency: "EUR")
  read_call(terms, day_with([]), day_with(stoppages))
}

// ---- The whole report

// Every line is compared, so a sum of values can't be printed anywhere.
test "the whole report is the model's" (generated: LongCall) {
  given = as_given(generated)
  expected = expected_report(given, groups_of(links_in(given)))
  expect without_layout(write(generated.read())) == expected
}

test "the whole report of a settlement is the model's" (
  generated: LongCall,
  settlement: GeneratedSettlement,
) {
  (text, outcomes) = settlement.written_for(generated)
  settled = long_settlement.after(generated, outcomes)
  expected =
    expected_settlement(settled, outcomes) + expected_report(settled, groups_of(links_in(settled)))
  expect without_layout(settled_report(generated.read(), text)) == expected
}

test "identical accounts have nothing in dispute" {
  expect write(call_with([])).ends_with(nothing_in_dispute)
}

// ---- Values and flags

// The swell leaves half a minute of the allowance, so the strike's first minute counts in full.
test "conceding a stoppage can gain the owner part of a minute" {
  exceptions = "exception: swell, 50%, always\nexception: strike, 0%, once spent"
  contract = contract_with(exceptions, demurrage: "1440", currency: "EUR")
  owner = day_with(["01:00 to 23:00 strike"])
  text = write(read_call(contract, owner, owner + "2027-03-01 00:00 to 00:01 swell"))
  expect text.contains("owner concedes:     EUR 0.50 to the owner, making it EUR 0.50 demurrage")
}

test "points that overlap are flagged and priced together, and their sum appears nowhere" {
  text = write(call_with(["02:00 to 05:00 crane", "03:00 to 07:00 strike"]))
  expect text.contains("EUR 300.00 to the customer") and text.contains("EUR 400.00 to the customer")
  expect text.contains("DON'T ADD:                 its value depends on point 2 (group 1)\n")
  expect text.contains("DON'T ADD:                 its value depends on point 1 (group 1)\n")
  expect not text.contains("EUR 700.00")
  expect text.ends_with("""
    Group 1: points 1 and 2
       If the owner concedes:     EUR 500.00 to the customer, making it EUR 1,700.00 demurrage
       If the customer concedes:  EUR 500.00 to the owner, making it EUR 2,200.00 demurrage

    """)
}

test "points that stand alone aren't flagged" {
  text = write(call_with(["02:00 to 03:00 crane", "03:00 to 07:00 strike"]))
  expect not text.contains("DON'T ADD") and not text.contains("Group")
}

test "every point is flagged in a set that's too large to try" {
  text = write(call_with(too_many_stoppages()))
  expect text.count("may depend on other points in group 1") == interactions.most_tried + 1
  expect text.contains("They're too many to try every combination.")
}

type SmallLimit = Int where 1 <= it <= 2

test "a set that's too large to try is flagged, and priced as a whole" (
  generated: LongCall,
  limit: SmallLimit,
) {
  call = generated.read()
  groups = interactions.find(Disputes(call), limit)
  expected = expected_report(as_given(generated), groups)
  expect without_layout(show_findings(findings.as_given(call, most_tried: limit))) == expected
}

test "each flag names its own group, whether or not that was tried in full" {
  call = call_with([
    "02:00 to 04:00 crane",
    "03:00 to 05:00 strike",
    "10:00 to 15:00 strike",
    "11:00 to 12:00 crane",
    "13:00 to 14:00 crane",
  ])
  lines = without_layout(show_findings(findings.as_given(call, most_tried: 2)))
  expect lines.filter(line => line.starts_with("DON'T ADD") or line.starts_with("Group")) == [
    "DON'T ADD: its value depends on point 2 (group 1)",
    "DON'T ADD: its value depends on point 1 (group 1)",
    "DON'T ADD: its value may depend on other points in group 2",
    "DON'T ADD: its value may depend on other points in group 2",
    "DON'T ADD: its value may depend on other points in group 2",
    "Group 1: points 1 and 2",
    "Group 2: points 3, 4 and 5",
  ]
}

test "settled points don't count towards the most that are tried" {
  text = settled_report(call_with(too_many_stoppages()), "split: 2")
  expect text.count("its value depends on point 1 (group 1)") == interactions.most_tried - 1
  expect text.contains("Group 1: points 1, 3, 4, ") and not text.contains("may ")
}

// ---- Control characters

test "a quoted line can't send control characters to the terminal" {
  expect not write(call_with(["02:00 to 03:00 crane # \u{1b}[2J"])).contains("\u{1b}")
}

test "the currency and a disputed cause can't send control characters to the terminal" {
  contract = contract_with("exception: c\u{1b}[2J, 0%, always", currency: "E\u{1b}[2J")
  call = read_call(contract, day_with([]), day_with(["02:00 to 03:00 c\u{1b}[2J"]))
  text = write(call) + settled_report(call, "split: 1")
  expect text.contains("are E\u{fffd}[2J 1,000.00 apart") and text.contains("records c\u{fffd}[2j")
  expect not text.contains("\u{1b}")
}

test "a cause that has no event can't send control characters to the terminal" {
  contract = contract_with("{crane_and_strike}exception: a\u{1b}[2J, 0%, always")
  text = write(read_call(contract, day_with([]), day_with([])))
  expect text.contains("no event: crane, strike, a") and not text.contains("\u{1b}")
}

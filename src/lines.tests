// How a file's lines are broken, commented and ordered changes nothing that's found or charged.
import random
import ./models/long_call { LongCall }
import ./models/long_report { without_layout }
import ./models/long_settlement { GeneratedSettlement }
import ./report { nothing_in_dispute, settled_report, write }
import ./samples { read_call }

// The owner's account, with its lines shuffled, and some of them split, repeated or commented on.
fn retold(generated: LongCall, seed: u64) -> Text {
  var rng = random.new(seed), lines = List<Text>()
  for index, entry in generated.entries(:owner) {
    is_lasting = entry.name is not "waiting" | "completed"
    if is_lasting and entry.end - entry.start > 1 and rng.below(2) == 0 {
      times =
        [entry.start, entry.start + 1, entry.end].map(hour => generated.terms.port.show(hour * 60))
      lines.push("{times[0]} to {times[1]} {entry.name.upper_ascii()}")
      lines.push("{times[1]} to {times[2]} {entry.name}")
    } else {
      lines.push("{entry.source}  # page {index}")
    }

    if entry.name != "completed" and rng.below(2) == 0 { lines.push(entry.source) }
  }

  rng.shuffle(edit lines)
  lines.join("\n\n")
}

test "the same events, however they're written, leave nothing in dispute" (
  generated: LongCall,
  seed: u64,
) {
  contract = generated.terms.text()
  own = generated.text(:owner)
  text = write(read_call(contract, own, retold(generated, seed)))
  expect text == write(read_call(contract, own, own))
  expect text.contains("The two charges are the same.") and text.ends_with(nothing_in_dispute)
}

// All that Unicode says must break a line.
const line_breaks: List<Text> = [
  "\n",
  "\r\n",
  "\r",
  "\u{b}",
  "\u{c}",
  "\u{85}",
  "\u{2028}",
  "\u{2029}",
]

// The same lines with any of those after each, and comments beside and between some of them.
fn rebroken(text: Str, edit rng: random.Rng) -> Text {
  var written = ""
  for line in text.lines() {
    written.add(line)
    for _ in 0..=rng.below(2) {
      if rng.below(2) == 0 { written.add(" # see the log") }
      written.add(line_breaks[rng.below(line_breaks.size)])
    }
  }

  written
}

// The quoted lines are left out, since their numbers and comments differ.
fn without_quotes(printed: Str) -> List<Text> {
  without_layout(printed).filter(line => not line.contains(", line "))
}

test "no term or event is lost, however its lines are broken" (generated: LongCall, seed: u64) {
  var rng = random.new(seed)
  contract = rebroken(generated.terms.text(), edit rng)
  owner = rebroken(generated.text(:owner), edit rng)
  customer = rebroken(generated.text(:customer), edit rng)
  expect without_quotes(write(read_call(contract, owner, customer)))
    == without_quotes(write(generated.read()))
}

fn shuffled(text: Str, edit rng: random.Rng) -> Text {
  var lines = text.lines()
  rng.shuffle(edit lines)
  lines.join("\n")
}

// The settlement and the summary, without the numbers of the lines or the order of the exceptions.
fn settled_and_charged(printed: Str) -> List<Text> {
  without_layout(printed.cut_text("Agreed periods").0).map(line => {
    if line.strip_prefix("Exceptions with no event: ") is some(causes) {
      return causes.split_text(", ").map(cause => Text(cause)).sorted().join(", ")
    }

    if line.starts_with("Line ") { Text(line.cut(':').1 else line) } else { line }
  })
}

test "reordering any file's lines changes nothing that's settled or charged" (
  generated: LongCall,
  settlement: GeneratedSettlement,
  seed: u64,
) {
  var rng = random.new(seed)
  (text, _) = settlement.written_for(generated)
  contract = shuffled(generated.terms.text(), edit rng)
  owner = shuffled(generated.text(:owner), edit rng)
  customer = shuffled(generated.text(:customer), edit rng)
  reordered = settled_report(read_call(contract, owner, customer), shuffled(text, edit rng))
  expect settled_and_charged(reordered)
    == settled_and_charged(settled_report(generated.read(), text))
}

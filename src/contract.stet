// The contract's file, which has a line such as "allowance: 72h" for each term.
import ./counting { Exception, Rules }
import ./lines { Line, invalid }
import ./local_time { PortZone }
import ./minutes { Length, Minute }
import ./money { Tariff }
import ./quantities

pub data Contract {
  currency: Text = "",
  tariff: Tariff = Tariff { allowance: 0, demurrage: 0 },
  rules: Rules = Rules {},
  turn_time: Length = 0,
  zone: PortZone = PortZone.fixed(),
}

type Occurs = once | at_most_once | any_number

table Term   | key: Str     | occurs: Occurs {
  currency   | "currency"   | :once
  allowance  | "allowance"  | :once
  demurrage  | "demurrage"  | :once
  despatch   | "despatch"   | :at_most_once
  zone       | "zone"       | :at_most_once
  turn_time  | "turn time"  | :at_most_once
  early_work | "early work" | :at_most_once
  exception  | "exception"  | :any_number
}

pub fn read(text: Str) -> Contract {
  var contract = Contract {}, seen = List<Term>()
  lines.read_each(lines.split(text), line => {
    (term, value) = read_term(line)
    if seen.has(term) and term.occurs != :any_number { fail invalid("'{term.key}' is given twice") }

    seen.push_unique(term)
    contract.set(term, value)
  })

  for term in Term.all {
    if term.occurs == :once and not seen.has(term) { fail invalid("there's no '{term.key}:' line") }
  }

  contract
}

fn read_term(line: Line) -> (Term, Text) {
  (written, some(value)) =
    line.content.cut(':') else fail invalid("expected a term and its value, as in 'allowance: 72h'")
  key = lines.name(written)
  term = Term.all.first_where(known => known.key == key) else fail invalid(
    "'{key}' isn't one of the terms: {Term.all.map(known => known.key).join(", ")}"
  )

  if value.is_blank() { fail invalid("'{key}' has no value") }
  (term, value.trim())
}

fn Contract.set(edit self, term: Term, value: Str) {
  match term {
    :currency => @currency = value
    :allowance => @tariff.allowance = quantities.read_allowance(value)
    :demurrage => @tariff.demurrage = quantities.read_daily_rate(value)
    :despatch => @tariff.despatch = quantities.read_daily_rate(value)
    :zone => @zone = PortZone.named(value)
    :turn_time => @turn_time = quantities.read_length(value)
    :early_work => @rules.early_work = quantities.read_share(value)
    :exception => @rules.exceptions.push(read_exception(value))
  }
}

// Whether an exception lapses has no default, since so much money can turn on it.
fn read_exception(value: Str) -> Exception {
  parts = value.split(',').map(part => lines.name(part))
  misread = invalid(
    "expected 'CAUSE, SHARE, until spent' or 'CAUSE, SHARE, always', "
      + "and then ', unless used' or nothing"
  )
  [cause, share, extent, ..] = parts else fail misread
  unless_used = parts.size == 4 and parts[3] == "unless used"
  if cause.is_empty() or (parts.size > 3 and not unless_used) { fail misread }
  if cause is "notice" | "work" | "completed" { fail invalid("'{cause}' can't be an exception") }

  lapses = match extent {
    "until spent" => true
    "always" => false
    else => fail misread
  }

  Exception { cause, share: quantities.read_share(share), lapses, unless_used }
}

pub fn Contract.has_cause(self, name: Str) -> Bool {
  @rules.exceptions.any(rule => rule.cause == name)
}

// When a notice of readiness starts the clock.
pub fn Contract.clock_start(self, notice: Minute) -> Minute { notice + @turn_time }

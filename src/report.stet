// The report that's printed.
import printf
import unicode
import ./minutes
import ./money { Money }
import ./periods { Period, Status }
import ./port_call { PortCall }
import ./quantities { show_length, show_money, show_share, show_ticks }
import ./timeline { Side }

pub fn write(call: PortCall) -> Text {
  all_periods = periods.divide(call)
  sections = [
    summary(call),
    section("Agreed periods", period_table(call, all_periods.filter(period => period.is_agreed()))),
    section(
      "Disputed periods",
      period_table(call, all_periods.filter(period => not period.is_agreed())),
    ),
  ]

  sections.join("\n")
}

fn section(title: Str, body: Str) -> Text { "{title}\n{"=".repeat(title.size)}\n{body}" }

fn amount(call: PortCall, value: Money) -> Text {
  "{printf.replace_control_chars(call.contract.currency)} {show_money(value)}"
}

fn show_charge(call: PortCall, charge: Money) -> Text {
  if charge == 0 { return "nothing due" }
  "{amount(call, charge.abs())} {if charge > 0 { "demurrage" } else { "despatch" }}"
}

fn row(label: Str, cell: fn(Side) -> Text) -> List<Text> { [label, cell(:owner), cell(:customer)] }

fn summary(call: PortCall) -> Text {
  terms = call.contract
  rows = [
    row("", side => side.title),
    row("Notice given", side => terms.zone.show(call.account(side).notice)),
    row("Clock starts", side => terms.zone.show(terms.clock_start(call.account(side).notice))),
    row("Allowance spent", side => show_spent(call, side)),
    row("Loading completed", side => terms.zone.show(call.account(side).completed)),
    row("Time allowed", _ => show_ticks(terms.tariff.allowance)),
    row("Time counted", side => show_ticks(call.time_counted(side))),
    row("Balance", side => {
      over = call.time_counted(side) - terms.tariff.allowance
      "{show_ticks(over.abs())} {if over > 0 { "over" } else { "saved" }}"
    }),
    row("Charge", side => show_charge(call, call.charge(side))),
  ]

  gap = (call.charge(:owner) - call.charge(:customer)).abs()
  verdict = if gap == 0 { "the same" } else { "{amount(call, gap)} apart" }
  section("The two accounts", "{unicode.format_table(rows, [])}\nThe two charges are {verdict}.\n")
}

fn show_spent(call: PortCall, side: Side) -> Text {
  match periods.spent_at(call, call.slices(), side) {
    minutes.earliest => "from the start"
    minutes.latest => "never"
    minute => call.contract.zone.show(minute)
  }
}

fn show_status(status: Status) -> Text {
  how = match status {
    :not_started => return "not started"
    :completed => return "completed"
    :counting(how) => how
  }

  var parts: List<Text> = [
    "{show_share(how.share)} {if how.is_spent { "demurrage" } else { "laytime" }}",
  ]
  if how.is_early { parts.push("early work") }
  parts.extend(how.in_force)
  if not how.lifted.is_empty() { parts.push("despite {how.lifted.join(" and ")}") }
  parts.join(", ")
}

fn period_table(call: PortCall, shown: [Period]) -> Text {
  if shown.is_empty() { return "None.\n" }
  var rows: List<List<Text>> = [["Period", "Length", "Owner counts", "Customer counts"]]
  for period in shown {
    rows.push([
      call.contract.zone.show_span(period.span),
      show_length(period.span.length()),
      show_status(period.owner),
      if period.customer == period.owner { "the same" } else { show_status(period.customer) },
    ])
  }

  unicode.format_table(rows, [:left, :right])
}

// The report that's printed.
import printf
import unicode
import ./money { Money }
import ./port_call { PortCall }
import ./quantities { show_money, show_ticks }
import ./timeline { Side }

pub fn write(call: PortCall) -> Text { summary(call) }

fn section(title: Str, body: Str) -> Text { "{title}\n{"=".repeat(title.size)}\n{body}" }

fn amount(call: PortCall, value: Money) -> Text {
  "{printf.replace_control_chars(call.contract.currency)} {show_money(value)}"
}

fn show_charge(call: PortCall, charge: Money) -> Text {
  if charge == 0 { return "nothing due" }
  "{amount(call, charge.abs())} {if charge > 0 { "demurrage" } else { "despatch" }}"
}

fn row(label: Str, cell: fn(Side) -> Text) -> List<Text> { [label, cell(:owner), cell(:customer)] }

fn summary(call: PortCall) -> Text {
  terms = call.contract
  rows = [
    row("", side => side.title),
    row("Notice given", side => terms.zone.show(call.account(side).notice)),
    row("Clock starts", side => terms.zone.show(terms.clock_start(call.account(side).notice))),
    row("Loading completed", side => terms.zone.show(call.account(side).completed)),
    row("Time allowed", _ => show_ticks(terms.tariff.allowance)),
    row("Time counted", side => show_ticks(call.time_counted(side))),
    row("Balance", side => {
      over = call.time_counted(side) - terms.tariff.allowance
      "{show_ticks(over.abs())} {if over > 0 { "over" } else { "saved" }}"
    }),
    row("Charge", side => show_charge(call, call.charge(side))),
  ]

  gap = (call.charge(:owner) - call.charge(:customer)).abs()
  verdict = if gap == 0 { "the same" } else { "{amount(call, gap)} apart" }
  section("The two accounts", "{unicode.format_table(rows, [])}\nThe two charges are {verdict}.\n")
}

import ./lines { Invalid }

expect read_daily_rate("24,000.5 per day") == 24_000.50
expect read_daily_rate("24000 per day") == 24_000
expect read_length("2d 4h 30m") == 52 * 60 + 30
expect read_allowance("72h") == Allowance { ticks: 72 * 60 * full }
expect read_allowance("30,000.000 at 8,000 per day").overrun(90 * 60 * full) == 0
expect read_allowance("0.125 at 24.5 per day") == Allowance.for_cargo(125, 24_500)

expect read_allowance("1234.567 at 24,000.500 per day")
  == Allowance.for_cargo(1_234_567, 24_000_500)

expect read_allowance("950.255 at 9,000 per day") fails Invalid { .. }
expect read_share("50%") == full / 2
expect show_share(read_share("4/6")) == "2/3"
expect show_share(read_share("3/4")) == "75%"
expect show_ticks(61 * full + full / 3) == "1h 01.33m"
expect show_ticks(60 * full - 1) == "1h 00m"
expect show_parts(full - 1, 200) == "0h 00m"
expect show_parts(full, 200) == "0h 00.01m"
expect show_money(-1234.5) == "-1,234.50"

test "an amount that could be misread is refused" {
  number = each("24,50", "24.000", "2,4000", "-5", "+5", "1e3", "5.", ".5", "", "10000000000.01")
  expect read_daily_rate("{number} per day") fails Invalid { .. }
  expect read_daily_rate("24000") fails Invalid { .. }
}

type Kilos = Int where 1 <= it <= 2_000_000

test "a cargo or a rate is read exactly, unless it's also a way to write thousands" (kilos: Kilos) {
  whole = kilos / 1000
  in_full = "{each("{whole}", whole.with_commas(), "0{whole}")}.{(kilos % 1000).zero_pad(3)}"
  figure = each(in_full, in_full.without_trailing_zeros())
  (text, cargo, rate) =
    each(("{figure} at 9,000 per day", kilos, 9_000_000), ("24 at {figure} per day", 24_000, kilos))
  if figure == kilos.with_commas().replace(",", ".") {
    expect read_allowance(text) fails Invalid { .. }
  } else {
    expect read_allowance(text) == Allowance.for_cargo(cargo, rate)
  }
}

test "a malformed allowance is refused" {
  text = each("", "72", "1.5h", "30m 2h", "2h 2h", "-2h", "36526d", "5 at 0 per day", "5 at 5")
  expect read_allowance(text) fails Invalid { .. }
  expect read_allowance("5 at 1,000,000,000.001 per day") fails Invalid { .. }
  expect read_allowance("9000000000000000 at 0.001 per day") fails Invalid { .. }
}

test "a share is exact, and at most the whole minute" {
  expect read_share(each("101%", "3/2", "1/0", "1/11", "50", "-1%", "1/2%", "")) fails Invalid {
    ..,
  }
}

test "a share that's shown reads back the same" (share: Share) {
  expect read_share(show_share(share)) == share
}

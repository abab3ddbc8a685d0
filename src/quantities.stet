// Reads and writes the contract's numbers: amounts, lengths of time and shares of a minute.
import ./allowance { Allowance, LoadingRate }
import ./clock { Ticks }
import ./counting { Share, full }
import ./lines { invalid }
import ./minutes { Length, per_day, per_hour }
import ./money { DailyRate, Money }

const century = 36_525 * per_day

type Tonnes = Decimal(3)

// Commas may only separate thousands, so that 24,50 is never read as 2450.
fn read_decimal<D: Decimal>(text: Str) -> D? {
  (whole, fraction) = text.cut('.')
  digits = whole.replace(",", "")
  _ = try digits.to_u64()
  if whole != digits and whole != (try digits.to_int()).with_commas() { return none }
  places = fraction else return D.read(digits)
  if places.size > D.places or places.to_u64() is none { return none }
  D.read("{digits}.{places}")
}

// Reads "24,000.50 per day".
pub fn read_daily_rate(text: Str) -> DailyRate {
  if text.strip_suffix(" per day") is some(number) and read_decimal<Money>(number) is some(rate) {
    return DailyRate.of(rate) else fail invalid("a daily rate can't be over 10,000,000,000")
  }

  fail invalid("'{text}' isn't a daily rate, such as 24,000.50 per day")
}

table Unit | length: Int {
  d        | per_day
  h        | per_hour
  m        | 1
}

// Reads "72h" or "2d 4h 30m". A century is the most, so that it can be added to any date.
pub fn read_length(text: Str) -> Length {
  var total: i128 = 0, rest: Str = text
  for unit in Unit.all {
    (word, after) = rest.cut(' ')
    count = word.strip_suffix(unit.name)?.to_u64() else continue
    total += i128(count) * unit.length
    rest = after else ""
  }

  if text.is_empty() or not rest.is_empty() {
    fail invalid("'{text}' isn't a length of time, such as 72h or 2d 4h 30m")
  }

  if total > century { fail invalid("'{text}' is more than a century") }
  Length(total)
}

// Much of the world writes 24,000 as 24.000, so a figure of that shape is refused.
fn read_tonnes(text: Str) -> Tonnes? {
  tonnes = try read_decimal<Tonnes>(text)
  (whole, places) = text.cut('.')
  if whole.size <= 3 and not whole.starts_with("0") and places?.size == 3 {
    fail invalid(
      "'{text}' could be read two ways: thousands take a comma, "
        + "and for three decimal places, give both figures in a smaller unit, such as kilograms"
    )
  }

  tonnes
}

// Reads a length of time, or a cargo and its loading rate, as in "30,000 at 8,000 per day".
pub fn read_allowance(text: Str) -> Allowance {
  (cargo_text, some(rate_text)) = text.cut_text(" at ")
    else return Allowance { ticks: read_length(text) * full }
  misread = invalid("'{text}' isn't a cargo and a rate, such as 30,000 at 8,000 per day")
  cargo = read_tonnes(cargo_text) else fail misread
  rate = read_tonnes(rate_text.strip_suffix(" per day") else fail misread) else fail misread
  loading_rate = LoadingRate.of(rate.units)
    else fail invalid("the loading rate can't be 0, or over 1,000,000,000")

  too_long = invalid("'{text}' is more than a century")
  allowed = Allowance.for_cargo(cargo.units, loading_rate) else fail too_long
  if allowed.ticks > century * full { fail too_long }
  allowed
}

// Reads "50%" or "2/3".
pub fn read_share(text: Str) -> Share {
  fraction = if text.strip_suffix("%") is some(percent) { "{percent}/100" } else { Text(text) }
  misread = invalid("'{text}' isn't a share of the time, such as 0%, 50% or 2/3")
  (top_text, some(bottom_text)) = fraction.cut('/') else fail misread
  top = i128(top_text.to_u64() else fail misread)
  bottom = i128(bottom_text.to_u64() else fail misread)
  if bottom == 0 or top > bottom { fail misread }
  if top * full % bottom != 0 {
    fail invalid("{text} can't be counted exactly: use a percentage, or a fraction down to tenths")
  }

  Share(top * full / bottom)
}

pub fn show_share(share: Share) -> Text {
  if share * 100 % full == 0 { return "{share * 100 / full}%" }
  common = share.gcd(full)
  "{share / common}/{full / common}"
}

// Shows hours and minutes. A part of a minute is rounded to two places.
pub fn show_ticks(ticks: Ticks) -> Text {
  hundredths = (ticks * 100 + full / 2) / full
  whole = hundredths / 100
  part = if hundredths % 100 == 0 { "" } else { ".{(hundredths % 100).zero_pad(2)}" }
  "{whole / per_hour}h {(whole % per_hour).zero_pad(2)}{part}m"
}

// Shows a time that's in so many parts of a tick. Dropping the odd parts can't change how it's
// rounded, since half a hundredth of a minute is whole ticks.
pub fn show_parts(time: i128, parts: LoadingRate) -> Text { show_ticks(Ticks(time / parts)) }

pub fn show_length(length: Length) -> Text { show_ticks(length * full) }

pub fn show_money(amount: Money) -> Text { amount.text().with_commas() }

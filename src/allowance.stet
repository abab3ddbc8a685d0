// The time that the contract allows for loading, kept exactly.
import ./clock { Ticks, most_ticks }
import ./counting
import ./minutes

pub const ticks_per_day = minutes.per_day * counting.full

// In thousandths of the cargo's unit, per day. With this limit, no charge can overflow an i128.
pub type LoadingRate = Int where 1 <= it <= 1_000_000_000_000

// A cargo over its loading rate needn't come to whole ticks. So an allowance is `ticks`, less
// `shortfall / parts` of one. The clock only shows whole ticks, so `ticks` is when it's spent.
pub data Allowance { ticks: Ticks, shortfall: Int = 0, parts: LoadingRate = 1 }
  where 0 <= shortfall < parts

// The cargo is in thousandths too. Returns none if it takes longer than the clock can show.
pub fn Allowance.for_cargo(cargo: Int, rate: LoadingRate) -> Allowance? {
  require cargo >= 0

  // Nothing is rounded away.
  claim if result is some(found) {
    found.in_parts() * rate == cargo * ticks_per_day * found.parts
  }

  claim (result is none) == (cargo * ticks_per_day > most_ticks * rate)

  exact = i128(cargo) * ticks_per_day
  ticks = (exact + rate - 1) / rate
  if ticks > most_ticks { return none }
  Allowance { ticks: Ticks(ticks), shortfall: Int(ticks * rate - exact), parts: rate }
}

pub fn Allowance.in_parts(self) -> i128 { i128(@ticks) * @parts - @shortfall }

// How far the clock is past the allowance, in parts of a tick. It's negative while some is left.
pub fn Allowance.overrun(self, counted: Ticks) -> i128 {
  claim result == counted * @parts - @in_parts()

  // So the clock calls the allowance spent just when none of it is left.
  claim (result >= 0) == (counted >= @ticks)

  i128(counted) * @parts - @in_parts()
}

// What the time on the clock costs.
import ./clock { Ticks }
import ./counting
import ./minutes

pub type Money = Decimal(2)

// With this limit, the longest possible call can't overflow a Money.
pub type DailyRate = Money where 0 <= it <= 10_000_000_000

const ticks_per_day = minutes.per_day * counting.full

pub data Tariff {
  allowance: Ticks,
  demurrage: DailyRate,     // The customer pays this for time beyond the allowance.
  despatch: DailyRate = 0,  // The owner pays this for allowance that's left over.
}

// What the customer owes before rounding, in cents times `ticks_per_day`.
pub fn Tariff.exact_charge(self, counted: Ticks) -> i128 {
  // The flags are found from this, so it has to be the amount that the printed charge is rounded
  // from.
  claim 2 * (@cents_for(counted) * ticks_per_day - result).abs() <= ticks_per_day

  rate = if counted > @allowance { @demurrage } else { @despatch }
  i128(counted - @allowance) * i128(rate.units)
}

// The charge in cents, with a half going to whoever is owed it.
pub spec fn Tariff.cents_for(self, counted: Int) -> Int {
  rate = if counted > @allowance { @demurrage.units } else { @despatch.units }
  owed = (2 * (counted - @allowance).abs() * rate + ticks_per_day) / (2 * ticks_per_day)
  if counted > @allowance { owed } else { -owed }
}

// What the customer owes. It's negative if the owner owes despatch.
pub fn Tariff.charge(self, counted: Ticks) -> Money {
  claim result.units == @cents_for(counted)

  // It's the daily rate, pro rata, to the nearest cent.
  claim if counted >= @allowance {
    2 * (result.units * ticks_per_day - (counted - @allowance) * @demurrage.units).abs()
      <= ticks_per_day
  }

  claim if counted <= @allowance {
    2 * (result.units * ticks_per_day + (@allowance - counted) * @despatch.units).abs()
      <= ticks_per_day
  }

  // A customer who stays within the allowance never pays, and one who doesn't is never paid.
  claim if counted <= @allowance { result <= 0 }
  claim if counted >= @allowance { result >= 0 }

  if counted > @allowance { return pro_rata(@demurrage, counted - @allowance) }
  -pro_rata(@despatch, @allowance - counted)
}

fn pro_rata(rate: DailyRate, time: Ticks) -> Money {
  cents = rate.units.mul_div(time, ticks_per_day, :half_up) else panic("a daily rate is limited")
  Money.units(cents)
}

const tariff = Tariff { allowance: ticks_per_day, demurrage: 24_000, despatch: 12_000 }

expect tariff.charge(ticks_per_day) == 0
expect tariff.charge(ticks_per_day + counting.full) == 16.67
expect tariff.charge(ticks_per_day / 2) == -6000
expect Tariff { allowance: 0, demurrage: 0.01 }.charge(ticks_per_day / 2) == 0.01

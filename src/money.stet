// What the time on the clock costs.
import ./allowance { Allowance, ticks_per_day }
import ./clock { Ticks }
import ./counting

pub type Money = Decimal(2)

// With this limit, the longest possible call can't overflow a Money.
pub type DailyRate = Money where 0 <= it <= 10_000_000_000

pub data Tariff {
  allowance: Allowance,
  demurrage: DailyRate,     // The customer pays this for time beyond the allowance.
  despatch: DailyRate = 0,  // The owner pays this for allowance that's left over.
}

fn Tariff.parts_per_day(self) -> i128 { i128(ticks_per_day) * @allowance.parts }

// What the customer owes before rounding, in cents times `parts_per_day`. The flags are found from
// this, and the printed charge is rounded from it.
pub fn Tariff.exact_charge(self, counted: Ticks) -> i128 {
  over = @allowance.overrun(counted)
  rate = if over > 0 { @demurrage } else { @despatch }
  over * rate.units
}

// The charge in cents, with a half going to whoever is owed it.
pub spec fn Tariff.cents_for(self, counted: Int) -> Int {
  over = counted * @allowance.parts - @allowance.in_parts()
  day = ticks_per_day * @allowance.parts
  rate = if over > 0 { @demurrage.units } else { @despatch.units }
  owed = (2 * over.abs() * rate + day) / (2 * day)
  if over > 0 { owed } else { -owed }
}

// What the customer owes. It's negative if the owner owes despatch.
pub fn Tariff.charge(self, counted: Ticks) -> Money {
  claim result.units == @cents_for(counted)

  // It's the daily rate, pro rata, to the nearest cent.
  spec over = counted * @allowance.parts - @allowance.in_parts()
  spec day = ticks_per_day * @allowance.parts
  claim if over >= 0 {
    2 * (result.units * day - over * @demurrage.units).abs() <= day
  }

  claim if over <= 0 {
    2 * (result.units * day - over * @despatch.units).abs() <= day
  }

  // A customer who stays within the allowance never pays, and one who doesn't is never paid.
  claim if over <= 0 { result <= 0 }
  claim if over >= 0 { result >= 0 }

  cents = @exact_charge(counted).div_round(@parts_per_day(), :half_up) else panic("a day has parts")
  Money.units(Int(cents))
}

const one_day = Allowance { ticks: ticks_per_day }
const tariff = Tariff { allowance: one_day, demurrage: 24_000, despatch: 12_000 }

expect tariff.charge(ticks_per_day) == 0
expect tariff.charge(ticks_per_day + counting.full) == 16.67
expect tariff.charge(ticks_per_day / 2) == -6000

const cheapest = Tariff { allowance: one_day, demurrage: 0.01, despatch: 0.01 }

expect cheapest.charge(3 * ticks_per_day / 2) == 0.01
expect cheapest.charge(ticks_per_day / 2) == -0.01

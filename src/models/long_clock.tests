// The long model's clock, which goes through a diary a minute at a time, and what it charges.
import ./long_terms { LongClause, LongTerms, quarters_per_day }

pub fn is_lifted(clause: LongClause, names: Set<Text>, is_spent: Bool) -> Bool {
  (clause.when is :until_spent and is_spent)
    or (clause.when is :once_spent and not is_spent)
    or (clause.unless_used and names.has("work"))
}

// The quarters that a minute adds to the clock.
pub fn rate_of(terms: LongTerms, names: Set<Text>, is_spent: Bool) -> Int {
  if names.has("completed") { return 0 }
  var rate: Int = 4
  if names.has("waiting") {
    rate = if names.has("work") { terms.early_work } else { 0 }
  }

  for (cause, clause) in terms.exceptions() {
    if names.has(cause) and not is_lifted(clause, names, is_spent) {
      rate = min(rate, clause.quarters)
    }
  }

  rate
}

pub data Run { counted: Int, spent_at: Int? }

pub fn Run.is_spent(self, minute: Int) -> Bool { @spent_at is some(spent) and minute >= spent }

pub fn run(terms: LongTerms, diary: [Set<Text>]) -> Run {
  allowance = terms.allowance()
  parts = terms.parts()
  var counted = 0, spent_at: Int? = none
  for hour, names in diary {
    on_laytime = rate_of(terms, names, false)
    on_demurrage = rate_of(terms, names, true)
    for minute in 0..60 {
      is_spent = counted * parts >= allowance
      if spent_at is none and is_spent { spent_at = hour * 60 + minute }
      counted += if is_spent { on_demurrage } else { on_laytime }
    }
  }

  Run { counted, spent_at }
}

// The charge before rounding, in cents times the parts in a day.
pub fn exact_charge(terms: LongTerms, diary: [Set<Text>]) -> Int {
  over = run(terms, diary).counted * terms.parts() - terms.allowance()
  over * if over > 0 { terms.demurrage().cents } else { terms.despatch.cents }
}

pub fn cents(terms: LongTerms, diary: [Set<Text>]) -> Int {
  exact = exact_charge(terms, diary)
  per_day = quarters_per_day * terms.parts()
  exact.sign() * ((exact.abs() + per_day / 2) / per_day)
}

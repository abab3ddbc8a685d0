// The contract's counting rules, which say how much of one minute counts.

// A minute has this many ticks, so that whole percentages and pro rata shares such as 2/3 or 6/7
// are exact.
pub const full = 12_600

// The ticks that one minute adds to the clock.
pub type Share = Int where 0 <= it <= full

// Something that an account says was so during a minute.
pub type Fact =
  | waiting      // The notice hasn't started the clock yet.
  | completed    // Loading is over.
  | work         // Cargo is being loaded.
  | cause(Text)  // The cause of an exception, such as rain or a breakdown.

// The word that an account uses for it. No cause can have one of the other three's names.
pub fn Fact.name(self) -> Str {
  match self {
    :waiting => "notice"
    :completed => "completed"
    :work => "work"
    :cause(name) => name
  }
}

// When an exception holds, and the words that a contract uses for that.
pub table Scope | words: Str    | on_laytime: Bool | on_demurrage: Bool {
  until_spent   | "until spent" | true             | false
  once_spent    | "once spent"  | false            | true
  always        | "always"      | true             | true
}

pub data Exception {
  cause: Text,
  share: Share,
  scope: Scope,
  unless_used: Bool = false,  // It doesn't apply while work goes on.
}

pub data Rules {
  exceptions: List<Exception> = [],
  early_work: Share = 0,  // What work counts for before the notice has started the clock.
}

pub fn Exception.applies(self, facts: [Fact], is_spent: Bool) -> Bool {
  claim if not facts.has(:cause(@cause)) { not result }
  claim if @scope is :until_spent and is_spent { not result }
  claim if @scope is :once_spent and not is_spent { not result }
  claim if @unless_used and facts.has(:work) { not result }

  // Nothing else lifts an exception.
  claim if facts.has(:cause(@cause)) and not result {
    (@scope is :until_spent and is_spent)
      or (@scope is :once_spent and not is_spent)
      or (@unless_used and facts.has(:work))
  }

  is_in_scope = if is_spent { @scope.on_demurrage } else { @scope.on_laytime }
  is_in_scope and facts.has(:cause(@cause)) and not (@unless_used and facts.has(:work))
}

// What a minute would count for if no exception applied.
pub fn Rules.base_share(self, facts: [Fact]) -> Share {
  if facts.has(:completed) { return 0 }
  if not facts.has(:waiting) { return full }
  if facts.has(:work) { @early_work } else { 0 }
}

// The share of a minute, as the proofs about whole accounts state it.
pub spec fn lowest_share(rules: Rules, facts: [Fact], is_spent: Bool) -> Int {
  opaque

  claim 0 <= result <= full
  claim if is_idle(facts) { result == 0 }

  is_running = not facts.has(:waiting)
  base = if facts.has(:completed) {
    0
  } else if is_running {
    full
  } else if facts.has(:work) {
    rules.early_work
  } else {
    0
  }

  lowest_of(base, rules.exceptions, facts, is_spent)
}

spec fn lowest_of(base: Int, exceptions: [Exception], facts: [Fact], is_spent: Bool) -> Int {
  claim min(base, 0) <= result <= base

  rule = exceptions.last() else return base
  others = lowest_of(base, exceptions[..exceptions.size - 1], facts, is_spent)
  is_in_scope = match rule.scope {
    :until_spent => not is_spent
    :once_spent => is_spent
    :always => true
  }

  is_in_force = is_in_scope and (not rule.unless_used or not facts.has(:work))
  if is_in_force and facts.has(:cause(rule.cause)) { min(others, rule.share) } else { others }
}

pub fn Rules.share(self, facts: [Fact], is_spent: Bool) -> Share {
  claim result == lowest_share(self, facts, is_spent)

  // The minute counts at the lowest rate that applies.
  claim result <= @base_share(facts)
  claim every rule in @exceptions {
    if rule.applies(facts, is_spent) { result <= rule.share }
  }

  // Overlapping exceptions never compound into a rate that the contract doesn't have.
  claim result == @base_share(facts)
    or any rule in @exceptions { rule.applies(facts, is_spent) and result == rule.share }

  // Nothing counts after loading is over, or while an idle ship waits for the clock to start.
  claim if facts.has(:completed) or (facts.has(:waiting) and not facts.has(:work)) { result == 0 }

  var lowest = @base_share(facts)
  for rule in @exceptions {
    if rule.applies(facts, is_spent) { lowest = min(lowest, rule.share) }
  }

  lowest
}

// Once on demurrage, always on demurrage, unless an exception says that it still applies.
pub proof fn lapsed_exceptions_take_nothing_off(rules: Rules, facts: [Fact]) {
  require not facts.has(:waiting) and not facts.has(:completed)
  require every rule in rules.exceptions {
    if facts.has(:cause(rule.cause)) { rule.scope is :until_spent }
  }

  claim rules.share(facts, true) == full
}

pub proof fn lasting_exceptions_still_apply(rules: Rules, facts: [Fact], rule: Exception) {
  require rules.exceptions.has(rule)
    and rule.scope is not :until_spent
    and facts.has(:cause(rule.cause))
  require not (rule.unless_used and facts.has(:work))

  claim rules.share(facts, true) <= rule.share
}

// The rules are the same, apart from any exceptions that say `once spent`.
pub spec fn same_on_laytime(a: Rules, b: Rules) -> Bool {
  a.early_work == b.early_work
    and (every rule in a.exceptions { rule.scope is :once_spent or b.exceptions.has(rule) })
    and every rule in b.exceptions { rule.scope is :once_spent or a.exceptions.has(rule) }
}

pub spec fn same_facts(a: [Fact], b: [Fact]) -> Bool {
  every fact: Fact { a.has(fact) == b.has(fact) }
}

// The clock hasn't started or has stopped, so no cause can make a difference.
pub spec fn is_idle(facts: [Fact]) -> Bool {
  facts.has(:completed) or (facts.has(:waiting) and not facts.has(:work))
}

pub spec fn are_same_or_idle(a: [Fact], b: [Fact]) -> Bool {
  same_facts(a, b) or (is_idle(a) and is_idle(b))
}

pub spec fn count_alike(rules: Rules, a: [Fact], b: [Fact]) -> Bool {
  lowest_share(rules, a, false) == lowest_share(rules, b, false)
    and lowest_share(rules, a, true) == lowest_share(rules, b, true)
}

pub proof fn once_spent_takes_nothing_off_laytime(a: Rules, b: Rules, facts: [Fact]) {
  require same_on_laytime(a, b)

  claim lowest_share(a, facts, false) == lowest_share(b, facts, false)
}

// So listing an event twice, or in another order, changes nothing.
pub proof fn same_or_idle_facts_count_alike(rules: Rules, a: [Fact], b: [Fact]) {
  require are_same_or_idle(a, b)

  claim count_alike(rules, a, b)
}

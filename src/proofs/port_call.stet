// Why the slices, whose calendar covers the whole call, agree with each side's own clock.
part of port_call

pub proof fn shown_facts_count_alike(call: PortCall, side: Side, slice: Slice, minute: Int) {
  require call.is_shown_by(slice, minute)

  claim count_alike(call.contract.rules, slice.says(side), call.facts_at(side, minute))

  counting.same_or_idle_facts_count_alike(
    call.contract.rules,
    slice.says(side),
    call.facts_at(side, minute),
  )
}

proof fn spent_by_the_clock(
  call: PortCall,
  side: Side,
  slices: [Slice],
  runs: [Stretch],
  spent: Int,
) {
  spec rules = call.contract.rules
  spec allowance = call.contract.tariff.allowance.ticks

  require call.is_cut_into(slices), timekeeping.is_spent_from(spent, allowance, slices, runs)
  require every i in 0..slices.size {
    timekeeping.is_stretch_of(runs[i], rules, slices[i].span, slices[i].says(side))
  }

  claim every minute in earliest..latest {
    (minute >= spent) == (call.clock_at(side, minute) >= allowance)
  } by {
    timekeeping.spent_by_the_diary(
      rules,
      allowance,
      at => call.facts_at(side, at),
      slices,
      runs,
      spent,
      minute,
    )
  }

  prove every i in 0..slices.size {
    timekeeping.follows(runs[i], rules, slices[i].span, minute => call.facts_at(side, minute))
  } by {
    prove every minute in slices[i].span.start..slices[i].span.end {
      count_alike(rules, slices[i].says(side), call.facts_at(side, minute))
    } by {
      shown_facts_count_alike(call, side, slices[i], minute)
    }
  }
}

pub proof fn nothing_counts_outside(call: PortCall, side: Side, start: Int, end: Int) {
  require earliest <= start <= end, every minute in start..end { call.is_outside(minute) }
  decreases end - start

  claim call.clock_at(side, end) == call.clock_at(side, start)

  if start < end { nothing_counts_outside(call, side, start, end - 1) }
}

// A diary gives this side's clock if, in every minute, it has this side's facts or both are idle.
pub proof fn same_or_idle_facts_keep_the_same_time(
  call: PortCall,
  side: Side,
  diary: fn(Int) -> [Fact],
  end: Int,
) {
  spec rules = call.contract.rules
  spec allowance = call.contract.tariff.allowance.ticks

  require every minute in earliest..end {
    counting.are_same_or_idle(call.facts_at(side, minute), diary(minute))
  }

  claim call.clock_at(side, end) == diaries.minute_by_minute(rules, allowance, diary, end)

  prove every minute in earliest..end {
    count_alike(rules, call.facts_at(side, minute), diary(minute))
  } by {
    counting.same_or_idle_facts_count_alike(rules, call.facts_at(side, minute), diary(minute))
  }

  // Each minute counts alike, so the two clocks never part.
  diaries.alike_diaries_count_the_same(
    rules,
    allowance,
    minute => call.facts_at(side, minute),
    diary,
    end,
  )
}

// The clocks show the same, unless both had spent the allowance a minute earlier.
spec fn agree_until_spent(a: PortCall, b: PortCall, side: Side, end: Int) -> Bool {
  allowance = a.contract.tariff.allowance.ticks
  a.clock_at(side, end) == b.clock_at(side, end)
    or (a.clock_at(side, end - 1) >= allowance and b.clock_at(side, end - 1) >= allowance)
}

proof fn clocks_agree_until_spent(a: PortCall, b: PortCall, side: Side, end: Int) {
  require differ_only_once_spent(a, b, side)
  decreases max(end - earliest, 0)

  claim agree_until_spent(a, b, side, end)

  if end > earliest {
    clocks_agree_until_spent(a, b, side, end - 1)
    spec facts = a.facts_at(side, end - 1)
    counting.once_spent_takes_nothing_off_laytime(a.contract.rules, b.contract.rules, facts)
    counting.same_or_idle_facts_count_alike(b.contract.rules, facts, b.facts_at(side, end - 1))
  }
}

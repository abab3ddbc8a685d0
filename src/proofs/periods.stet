// Why the periods agree with each side's clock.
part of periods

proof fn status_is_true(
  status: Status,
  call: PortCall,
  side: Side,
  slice: Slice,
  span: Span,
  is_spent: Bool,
) {
  require describes(status, call.contract.rules, slice.says(side), is_spent)
  require every minute in span.start..span.end {
    call.is_shown_by(slice, minute)
      and is_spent == (call.clock_at(side, minute) >= call.contract.tariff.allowance.ticks)
  }

  claim is_true_to(status, call, side, span)

  prove every minute in span.start..span.end { share_of(status) == call.gain(side, minute) } by {
    port_call.shown_facts_count_alike(call, side, slice, minute)
  }
}

proof fn periods_add_up(periods: [Period], call: PortCall, side: Side, start: Int, end: Int) {
  require tiles(periods, start, end), every period in periods { period.is_true_to(call) }

  claim periods.sum(period => period.time_counted(side))
    == call.clock_at(side, end) - call.clock_at(side, start)

  if periods.last() is some(last) {
    periods_add_up(periods[..periods.size - 1], call, side, start, last.span.start)
    share = share_of(if side is :owner { last.owner } else { last.customer })
    even_gains_add_up(call, side, share, last.span.start, last.span.end)
  }
}

proof fn even_gains_add_up(call: PortCall, side: Side, share: Int, start: Int, end: Int) {
  require start <= end, every minute in start..end { call.gain(side, minute) == share }
  decreases end - start

  claim call.clock_at(side, end) - call.clock_at(side, start) == (end - start) * share

  if start < end { even_gains_add_up(call, side, share, start, end - 1) }
}

// Why taking out each settled point, and putting back what's allowed, gives the accounts as
// settled.
part of settlement

spec fn differs_in_every_minute(point: Point, call: PortCall) -> Bool {
  every minute in point.span.start..point.span.end {
    call.says_alone(point.asserted_by, point.fact, minute)
  }
}

spec fn lies_within(inner: Span, outer: Span) -> Bool {
  outer.start <= inner.start and inner.end <= outer.end
}

spec fn is_allowed_part(part: Span, call: PortCall, point: Point, way: Way) -> Bool {
  lies_within(part, point.span) and every minute in point.span.start..point.span.end {
    (part.start <= minute < part.end) == allows(call, point, way, minute)
  }
}

// There's a ruling on each point that's decided, and on no other.
spec fn are_rulings_on(
  rulings: [Ruling],
  call: PortCall,
  points: [Point],
  decisions: [Decision?],
) -> Bool {
  points.size == decisions.size
    and (every ruling in rulings {
      ruling.index < points.size
        and ruling.point == points[ruling.index]
        and decisions[ruling.index] == ruling.decision
        and is_allowed_part(ruling.allowed, call, ruling.point, ruling.decision.way)
    })
    and every i in 0..points.size {
      decisions[i] is none or any ruling in rulings { ruling.index == i }
    }
}

spec fn withdraws(rulings: [Ruling], fact: Fact, minute: Int) -> Bool {
  any ruling in rulings {
    ruling.point.fact == fact and ruling.point.span.start <= minute < ruling.point.span.end
  }
}

spec fn restores(rulings: [Ruling], fact: Fact, minute: Int) -> Bool {
  any ruling in rulings {
    ruling.point.fact == fact and ruling.allowed.start <= minute < ruling.allowed.end
  }
}

spec fn is_amended_by(settled: PortCall, given: PortCall, rulings: [Ruling]) -> Bool {
  identical(settled.contract, given.contract) and every side: Side, fact: Fact, minute: Int {
    settled.says(side, fact, minute)
      == (restores(rulings, fact, minute)
        or (given.says(side, fact, minute) and not withdraws(rulings, fact, minute)))
  }
}

proof fn rulings_settle_their_points(
  settled: PortCall,
  given: PortCall,
  points: [Point],
  decisions: [Decision?],
  rulings: [Ruling],
) {
  require lists_differences(points, given), are_rulings_on(rulings, given, points, decisions)
  require is_amended_by(settled, given, rulings)

  claim is_settled_as(settled, given, points, decisions)
}

proof fn settled_clocks_agree(
  settled: PortCall,
  given: PortCall,
  points: [Point],
  decisions: [Decision?],
  end: Int,
) {
  require lists_differences(points, given), is_settled_as(settled, given, points, decisions)
  require end <= latest, every decision in decisions { decision is not none }

  claim settled.clock_at(:owner, end) == settled.clock_at(:customer, end)

  port_call.same_or_idle_facts_keep_the_same_time(
    settled,
    :owner,
    minute => settled.facts_at(:customer, minute),
    end,
  )
}

proof fn conceded_clocks(
  settled: PortCall,
  found: Disputes,
  decisions: [Decision?],
  side: Side,
  conceded: [Size],
) {
  require is_settled_as(settled, found.call, found.points, decisions),
    concedes_just(decisions, side, conceded)

  claim settled.clock_at(side, latest) == found.clock_conceding(side, conceded)
  claim settled.clock_at(side.other(), latest) == found.call.clock_at(side.other(), latest)

  port_call.same_or_idle_facts_keep_the_same_time(
    settled,
    side,
    minute => found.facts_conceding(side, conceded, minute),
    latest,
  )
  port_call.same_or_idle_facts_keep_the_same_time(
    settled,
    side.other(),
    minute => found.call.facts_at(side.other(), minute),
    latest,
  )
}

// Rewrites both accounts as a settlement says, so that the usual clock can be run on them.
part proofs/settlement

import ./assertions { Mark }
import ./counting { Fact }
import ./disputes { Disputes, Point, lists_differences }
import ./minutes { Span, earliest, latest }
import ./periods
import ./port_call { PortCall }
import ./settlement_file { Decision, Way }
import ./sides { Side }

// Of the point's minutes, both accounts have its fact in just those that are allowed.
pub data Ruling { index: Size, point: Point, decision: Decision, allowed: Span }

// What a settlement does to a call.
pub data Settlement {
  call: PortCall,  // The call as settled.
  rulings: List<Ruling>,
  open: List<Size>,  // The position that each of this call's points had before the settlement.
}

spec fn is_shared(call: PortCall, fact: Fact, minute: Int) -> Bool {
  every side: Side { call.facts_at(side, minute).has(fact) }
}

// Whether this way of settling the point allows its fact in one of its minutes.
pub spec fn allows(call: PortCall, point: Point, way: Way, minute: Int) -> Bool {
  (start, end) = (point.span.start, point.span.end)
  is_later = is_shared(call, point.fact, end) and not is_shared(call, point.fact, start - 1)
  match way {
    :concedes(side) => call.facts_at(side.other(), minute).has(point.fact)
    :split => 2 * (if is_later { end - minute } else { minute - start + 1 }) <= end - start
    :split_at(cut) => is_later == (minute >= cut)
  }
}

pub spec fn is_decided(points: [Point], decisions: [Decision?], fact: Fact, minute: Int) -> Bool {
  any i in 0..min(points.size, decisions.size) {
    decisions[i] is not none
      and points[i].fact == fact
      and points[i].span.start <= minute < points[i].span.end
  }
}

// In a settled point, both accounts have just what's allowed. Nothing else has changed.
pub spec fn is_settled_as(
  settled: PortCall,
  given: PortCall,
  points: [Point],
  decisions: [Decision?],
) -> Bool {
  identical(settled.contract, given.contract)
    and decisions.size == points.size
    and (every i in 0..points.size {
      every side: Side, minute: Int {
        if decisions[i] is some(decision) and points[i].span.start <= minute < points[i].span.end {
          settled.facts_at(side, minute).has(points[i].fact)
            == allows(given, points[i], decision.way, minute)
        }
      }
    })
    and every side: Side, fact: Fact, minute: Int {
      is_decided(points, decisions, fact, minute)
        or settled.facts_at(side, minute).has(fact) == given.facts_at(side, minute).has(fact)
    }
}

// Reads a settlement's file, whose numbers are those of this call's points, and settles the call.
pub fn read(call: PortCall, text: Str) -> Settlement {
  points = Disputes(call).points
  settle(call, points, settlement_file.read(call.contract.zone, points, text))
}

// There's a decision for each of the call's points, or none if it stays open.
pub fn settle(call: PortCall, points: [Point], decisions: [Decision?]) -> Settlement {
  require decisions.size == points.size
  proved require lists_differences(points, call)

  claim is_settled_as(result.call, call, points, decisions)
  claim are_rulings_on(result.rulings, call, points, decisions)
  claim every index: Size {
    result.open.has(index) == (index < points.size and decisions[index] is none)
  }

  claim result.call.owner.notice == call.owner.notice
    and result.call.customer.notice == call.customer.notice
  claim result.call.extent() == call.extent()

  var rulings = List<Ruling>(), open = List<Size>()
  for index, point in points {
    if decisions[index] is some(decision) {
      rulings.push(Ruling {
        index,
        point,
        decision,
        allowed: allowed_part(call, point, decision.way),
      })
    } else {
      open.push(index)
    }
  }

  settled = amend(call, rulings)
  proof rulings_settle_their_points(settled, call, points, decisions, rulings)
  Settlement { call: settled, rulings, open }
}

fn allowed_part(call: PortCall, point: Point, way: Way) -> Span {
  require if way is :split_at(cut) { point.span.start < cut < point.span.end }
  proved require differs_in_every_minute(point, call)

  claim is_allowed_part(result, call, point, way)

  span = point.span
  match way {
    :concedes(side) => if side == point.asserted_by {
      Span { ..span, end: span.start }
    } else {
      span
    }
    :split => {
      half = span.length() / 2
      if allows_later_part(call, point) {
        Span { ..span, start: span.end - half }
      } else {
        Span { ..span, end: span.start + half }
      }
    }
    :split_at(cut) => if allows_later_part(call, point) {
      Span { ..span, start: cut }
    } else {
      Span { ..span, end: cut }
    }
  }
}

// This looks at the accounts as given, so that how one point is settled can't affect another.
fn allows_later_part(call: PortCall, point: Point) -> Bool {
  call.shares(point.fact, point.span.end) and not call.shares(point.fact, point.span.start - 1)
}

fn amend(call: PortCall, rulings: [Ruling]) -> PortCall {
  proved require every ruling in rulings {
    differs_in_every_minute(ruling.point, call) and lies_within(ruling.allowed, ruling.point.span)
  }

  claim is_amended_by(result, call, rulings)
  claim result.owner.notice == call.owner.notice and result.customer.notice == call.customer.notice
  claim result.extent() == call.extent()

  withdrawn = rulings.map(ruling => Mark { fact: ruling.point.fact, span: ruling.point.span })
  allowed = rulings.map(ruling => Mark { fact: ruling.point.fact, span: ruling.allowed })
  extent = call.extent()
  PortCall {
    contract: call.contract,
    owner: call.owner.amended(withdrawn, allowed, extent),
    customer: call.customer.amended(withdrawn, allowed, extent),
  }
}

// What's still in dispute is just the open points, so none is lost and no new one is made.
pub proof fn only_open_points_are_left(call: PortCall, points: [Point], decisions: [Decision?]) {
  require lists_differences(points, call), decisions.size == points.size

  claim if settle(call, points, decisions) returns settlement {
    every side: Side, fact: Fact, minute: Int {
      settlement.call.says_alone(side, fact, minute)
        == (call.says_alone(side, fact, minute) and not is_decided(points, decisions, fact, minute))
    }
  }
}

pub proof fn settling_every_point_leaves_one_charge(
  call: PortCall,
  points: [Point],
  decisions: [Decision?],
) {
  require lists_differences(points, call), decisions.size == points.size
  require every decision in decisions { decision is not none }

  claim if settle(call, points, decisions) returns settlement
      and settlement.call.charge(:owner) returns owner
      and settlement.call.charge(:customer) returns customer {
    owner == customer
  }

  claim if settle(call, points, decisions) returns settlement
      and periods.divide(settlement.call) returns divided {
    every period in divided { period.is_agreed() }
  }

  if settle(call, points, decisions) returns settlement {
    prove every minute in earliest..=latest {
      settlement.call.clock_at(:owner, minute) == settlement.call.clock_at(:customer, minute)
    } by {
      settled_clocks_agree(settlement.call, call, points, decisions, minute)
    }

    if periods.divide(settlement.call) returns divided {
      prove every period in divided { period.is_agreed() } by {
        prove settlement.call.gain(:owner, period.span.start)
          == settlement.call.gain(:customer, period.span.start)
      }
    }
  }
}

// A side that concedes one of the sets that the report prices, and settles nothing else, gets the
// figure that was offered. The other side's charge stays as it was.
pub proof fn a_concession_gets_the_figure_offered(
  call: PortCall,
  side: Side,
  sets: [List<Size>],
  at: Size,
  decisions: [Decision?],
) {
  require at < sets.size, concedes_just(decisions, side, sets[at])
  require if Disputes(call) returns found { decisions.size == found.points.size }

  claim if Disputes(call) returns found
      and found.price(side, sets) returns offered
      and settle(call, found.points, decisions) returns settlement
      and settlement.call.charge(side) returns charge {
    charge == offered[at].after
  }

  claim if Disputes(call) returns found
      and settle(call, found.points, decisions) returns settlement
      and settlement.call.charge(side.other()) returns after
      and call.charge(side.other()) returns before {
    after == before
  }

  if Disputes(call) returns found and settle(call, found.points, decisions) returns settlement {
    conceded_clocks(settlement.call, found, decisions, side, sets[at])
  }
}

pub spec fn concedes_just(decisions: [Decision?], side: Side, conceded: [Size]) -> Bool {
  every i in 0..decisions.size {
    if decisions[i] is some(decision) {
      conceded.has(i) and decision.way == :concedes(side)
    } else {
      not conceded.has(i)
    }
  }
}

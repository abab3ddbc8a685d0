// Rewrites both accounts as a settlement says, so that the usual clock can be run on them.
import ./deal { Decision, Way }
import ./disputes { Point }
import ./minutes { Minute, Span }
import ./port_call { PortCall }
import ./timeline { Mark }

// Of the point's minutes, both accounts have its fact in just those that are allowed.
pub data Ruling { index: Size, point: Point, decision: Decision, allowed: Span }

pub data Settled {
  call: PortCall,
  rulings: List<Ruling>,
  open: List<Size>,  // The position that each of this call's points had before the settlement.
}

// There's a decision for each of the call's points, or none if it stays open.
pub fn settle(call: PortCall, points: [Point], decisions: [Decision?]) -> Settled {
  var rulings = List<Ruling>(), open = List<Size>()
  for index, point in points {
    if decisions[index] is some(decision) {
      rulings.push(Ruling {
        index,
        point,
        decision,
        allowed: allowed_part(call, point, decision.way),
      })
    } else {
      open.push(index)
    }
  }

  Settled { call: amend(call, rulings), rulings, open }
}

fn allowed_part(call: PortCall, point: Point, way: Way) -> Span {
  span = point.span
  match way {
    :concedes(side) => if side == point.asserted_by {
      Span { ..span, end: span.start }
    } else {
      span
    }
    :split => {
      half = span.length() / 2
      if allows_later_part(call, point) {
        Span { ..span, start: span.end - half }
      } else {
        Span { ..span, end: span.start + half }
      }
    }
    :split_at(cut) => if allows_later_part(call, point) {
      Span { ..span, start: cut }
    } else {
      Span { ..span, end: cut }
    }
  }
}

// This looks at the accounts as given, so that how one point is settled can't affect another.
fn allows_later_part(call: PortCall, point: Point) -> Bool {
  call.shares(point.fact, point.span.end) and not call.shares(point.fact, point.span.start - 1)
}

fn amend(call: PortCall, rulings: [Ruling]) -> PortCall {
  withdrawn = rulings.map(ruling => Mark { fact: ruling.point.fact, span: ruling.point.span })
  allowed = rulings.map(ruling => Mark { fact: ruling.point.fact, span: ruling.allowed })
  extent = call.extent()
  PortCall {
    contract: call.contract,
    owner: call.owner.amended(withdrawn, allowed, extent),
    customer: call.customer.amended(withdrawn, allowed, extent),
  }
}

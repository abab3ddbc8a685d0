// The points on which the accounts differ, and what the clock shows as they're settled.
part proofs/points

import ./clock { Stretch, Ticks }
import ./counting { Fact, Rules }
import ./minutes { Minute, Span, latest }
import ./money { Money, Tariff }
import ./port_call { PortCall }
import ./timeline { Side, Slice }

// An unbroken span in which just one account asserts a fact.
pub data Point { fact: Fact, asserted_by: Side, span: Span, first_slice: Size, last_slice: Size }

// Every difference between the accounts is in exactly one point, and a point has nothing else.
pub spec fn lists_differences(points: [Point], call: PortCall) -> Bool {
  (every point in points {
    point.span.start < point.span.end and every minute in point.span.start..point.span.end {
      call.says_alone(point.asserted_by, point.fact, minute)
    }
  })
    and (every side: Side, fact: Fact, minute: Minute {
      if minute < latest and call.says_alone(side, fact, minute) {
        any point in points {
          point.fact == fact and point.span.start <= minute < point.span.end
        }
      }
    })
    and every j in 0..points.size {
      every i in 0..j { are_in_order(points[i], points[j]) }
    }
}

// Points are in the order that they start. Those about one fact never overlap, and they only meet
// where the sides change places.
pub spec fn are_in_order(first: Point, second: Point) -> Bool {
  if first.span.start > second.span.start { return false }
  first.fact != second.fact
    or first.span.end < second.span.start
    or (first.span.end == second.span.start and first.asserted_by != second.asserted_by)
}

pub type Disputes {
  pub readonly rules: Rules,
  pub readonly tariff: Tariff,
  pub readonly slices: List<Slice>,
  pub readonly points: List<Point>,  // These are in the order that they start.
  points_by_slice: List<List<Size>>,
}

pub fn Disputes.new(call: PortCall) -> Disputes {
  claim lists_differences(result.points, call)

  slices = call.slices()
  points = find_points(slices)
  proof slices_show_every_difference(call, slices, points)
  var points_by_slice = List.filled(slices.size, List<Size>())
  for index, point in points {
    for at in point.first_slice..=point.last_slice { points_by_slice[at].push(index) }
  }

  Disputes {
    rules: call.contract.rules,
    tariff: call.contract.tariff,
    slices,
    points,
    points_by_slice,
  }
}

// Events of one kind pair up where they overlap, and each part that's left over is a point. So it
// makes no difference how an account divides an event among its lines.
fn find_points(slices: [Slice]) -> List<Point> {
  claim are_distinct_differences(result, slices, slices.size)
  claim every at in 0..slices.size {
    every side: Side { has_all_of(result, slices, at, side) }
  }

  var pairing = Pairing {}
  for at in 0..slices.size {
    invariant pairing.is_sound(slices, at)
    invariant every done in 0..at {
      every side: Side { has_all_of(pairing.points, slices, done, side) }
    }

    pairing.add_side(slices, at, :owner)
    pairing.add_side(slices, at, :customer)
  }

  pairing.points
}

// The points so far, and the position of the newest one about each fact.
type Pairing { points: List<Point> = [], newest: Map<Fact, Size> = Map() }

fn Pairing.add_side(edit self, slices: [Slice], at: Size, side: Side) {
  proved require at < slices.size and @is_sound(slices, at + 1)

  claim @is_sound(slices, at + 1) and keeps(@points, old @points)
  claim has_all_of(@points, slices, at, side)

  for done, fact in slices[at].facts(side) {
    invariant @is_sound(slices, at + 1) and keeps(@points, old @points)
    invariant every i in 0..done {
      if differs(slices[at], side, slices[at].says(side)[i]) {
        is_listed(@points, slices[at].says(side)[i], at)
      }
    }

    if not slices[at].facts(side.other()).has(fact) { @add(slices, at, side, fact) }
  }
}

fn Pairing.add(edit self, slices: [Slice], at: Size, side: Side, fact: Fact) {
  proved require at < slices.size and @is_sound(slices, at + 1) and differs(slices[at], side, fact)

  claim @is_sound(slices, at + 1) and keeps(@points, old @points)
  claim is_listed(@points, fact, at)

  span = slices[at].span
  if @newest.get(fact) is some(index)
      and @points[index].asserted_by == side
      and @points[index].last_slice >= at - 1 {
    @points[index].span.end = span.end
    @points[index].last_slice = at
  } else {
    @newest[fact] = @points.size
    @points.push(Point { fact, asserted_by: side, span, first_slice: at, last_slice: at })
  }
}

// One way of deciding every point. It keeps its stretches, so that changing a point only has to
// work out the rates where that point is.
pub type Settlement { pub readonly winners: List<Side>, pub readonly stretches: List<Stretch> }

pub fn Disputes.settle(self, winner: fn(Point) -> Side) -> Settlement {
  winners = @points.map(winner)
  Settlement { winners, stretches: List.filled_by(@slices.size, at => @stretch(at, winners)) }
}

pub fn Disputes.award(self, edit settlement: Settlement, point: Size, winner: Side) {
  settlement.winners[point] = winner
  for at in @points[point].first_slice..=@points[point].last_slice {
    settlement.stretches[at] = @stretch(at, settlement.winners)
  }
}

fn Disputes.stretch(self, at: Size, winners: [Side]) -> Stretch {
  slice = @slices[at]
  var facts = slice.owner.filter(fact => slice.customer.has(fact))
  for index in @points_by_slice[at] {
    if winners[index] == @points[index].asserted_by { facts.push(@points[index].fact) }
  }

  Stretch(@rules, facts, slice.span.length())
}

pub fn Disputes.time_counted(self, settlement: Settlement) -> Ticks {
  clock.run(@tariff.allowance, settlement.stretches)
}

// A side's charge before and after it gives way.
pub data Concession { before: Money, after: Money }

// What happens to this side's charge if it concedes each set of points, and nothing else.
pub fn Disputes.price(self, side: Side, sets: [List<Size>]) -> List<Concession> {
  var settlement = @settle(_ => side), priced = List<Concession>()
  before = @tariff.charge(@time_counted(settlement))
  for conceded in sets {
    for point in conceded { @award(edit settlement, point, side.other()) }
    priced.push(Concession { before, after: @tariff.charge(@time_counted(settlement)) })
    for point in conceded { @award(edit settlement, point, side) }
  }

  priced
}

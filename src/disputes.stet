// The points on which the accounts differ, and what the clock shows as they're settled.
import ./clock { Stretch, Ticks }
import ./counting { Fact, Rules }
import ./minutes { Span }
import ./money { Money, Tariff }
import ./port_call { PortCall }
import ./timeline { Side, Slice }

// An unbroken span in which just one account asserts a fact.
pub data Point { fact: Fact, asserted_by: Side, span: Span, first_slice: Size, last_slice: Size }

pub type Disputes {
  pub readonly rules: Rules,
  pub readonly tariff: Tariff,
  pub readonly slices: List<Slice>,
  pub readonly points: List<Point>,  // These are in the order that they start.
  points_by_slice: List<List<Size>>,
}

pub fn Disputes.new(call: PortCall) -> Disputes {
  slices = call.slices()
  points = find_points(slices)
  var points_by_slice = List.filled(slices.size, List<Size>())
  for index, point in points {
    for at in point.first_slice..=point.last_slice { points_by_slice[at].push(index) }
  }

  Disputes {
    rules: call.contract.rules,
    tariff: call.contract.tariff,
    slices,
    points,
    points_by_slice,
  }
}

// Events of one kind pair up where they overlap, and each part that's left over is a point. So it
// makes no difference how an account divides an event among its lines.
fn find_points(slices: [Slice]) -> List<Point> {
  var points = List<Point>(), newest = Map<Fact, Size>()
  for at, slice in slices {
    for side in Side.all {
      for fact in slice.facts(side) {
        if slice.facts(side.other()).has(fact) { continue }
        if newest.get(fact) is some(index)
            and points[index].asserted_by == side
            and points[index].last_slice >= at - 1 {
          points[index].span.end = slice.span.end
          points[index].last_slice = at
        } else {
          newest[fact] = points.size
          points.push(Point {
            fact,
            asserted_by: side,
            span: slice.span,
            first_slice: at,
            last_slice: at,
          })
        }
      }
    }
  }

  points
}

// One way of deciding every point. It keeps its stretches, so that changing a point only has to
// work out the rates where that point is.
pub type Settlement { pub readonly winners: List<Side>, pub readonly stretches: List<Stretch> }

pub fn Disputes.settle(self, winner: fn(Point) -> Side) -> Settlement {
  winners = @points.map(winner)
  Settlement { winners, stretches: List.filled_by(@slices.size, at => @stretch(at, winners)) }
}

pub fn Disputes.award(self, edit settlement: Settlement, point: Size, winner: Side) {
  settlement.winners[point] = winner
  for at in @points[point].first_slice..=@points[point].last_slice {
    settlement.stretches[at] = @stretch(at, settlement.winners)
  }
}

fn Disputes.stretch(self, at: Size, winners: [Side]) -> Stretch {
  slice = @slices[at]
  var facts = slice.owner.filter(fact => slice.customer.has(fact))
  for index in @points_by_slice[at] {
    if winners[index] == @points[index].asserted_by { facts.push(@points[index].fact) }
  }

  Stretch(@rules, facts, slice.span.length())
}

pub fn Disputes.time_counted(self, settlement: Settlement) -> Ticks {
  clock.run(@tariff.allowance, settlement.stretches)
}

// A side's charge before and after it gives way.
pub data Concession { before: Money, after: Money }

// What happens to this side's charge if it concedes each set of points, and nothing else.
pub fn Disputes.price(self, side: Side, sets: [List<Size>]) -> List<Concession> {
  var settlement = @settle(_ => side), priced = List<Concession>()
  before = @tariff.charge(@time_counted(settlement))
  for conceded in sets {
    for point in conceded { @award(edit settlement, point, side.other()) }
    priced.push(Concession { before, after: @tariff.charge(@time_counted(settlement)) })
    for point in conceded { @award(edit settlement, point, side) }
  }

  priced
}

// The points on which the accounts differ, and what the clock shows if either side wins each.
part proofs/points, proofs/concessions

import ./clock { Stretch, Ticks }
import ./counting { Fact, Rules, count_alike, same_facts }
import ./diaries
import ./minutes { Minute, Span, latest }
import ./money { Money, Tariff }
import ./port_call { PortCall }
import ./sides { Side }
import ./timekeeping { is_stretch_of }
import ./timeline { Slice }

// An unbroken span in which just one account asserts a fact.
pub data Point { fact: Fact, asserted_by: Side, span: Span, first_slice: Size, last_slice: Size }

// Every difference between the accounts is in exactly one point, and a point has nothing else.
pub spec fn lists_differences(points: [Point], call: PortCall) -> Bool {
  (every point in points {
    point.span.start < point.span.end and every minute in point.span.start..point.span.end {
      call.says_alone(point.asserted_by, point.fact, minute)
    }
  })
    and (every side: Side, fact: Fact, minute: Minute {
      if minute < latest and call.says_alone(side, fact, minute) {
        any point in points {
          point.fact == fact and point.span.start <= minute < point.span.end
        }
      }
    })
    and every j in 0..points.size {
      every i in 0..j { are_in_order(points[i], points[j]) }
    }
}

// Points are in the order that they start. Those about one fact never overlap, and they only meet
// where the sides change places.
pub spec fn are_in_order(first: Point, second: Point) -> Bool {
  if first.span.start > second.span.start { return false }
  first.fact != second.fact
    or first.span.end < second.span.start
    or (first.span.end == second.span.start and first.asserted_by != second.asserted_by)
}

pub type Disputes {
  pub readonly rules: Rules,
  pub readonly tariff: Tariff,
  pub readonly slices: List<Slice>,
  pub readonly points: List<Point>,  // These are in the order that they start.
  points_by_slice: List<List<Size>>,
  pub readonly call: ProofOnly<PortCall>,
}
  claim identical(@rules, @call.contract.rules) and identical(@tariff, @call.contract.tariff)
  claim are_points_of(@points, @slices, @call)
  claim indexes(@points_by_slice, @points, @slices.size)

pub fn Disputes.new(call: PortCall) -> Disputes {
  claim identical(result.call, call) and lists_differences(result.points, call)

  slices = call.slices()
  points = find_points(slices)
  proof slices_show_every_difference(call, slices, points)
  points_by_slice = index_by_slice(points, slices.size)
  Disputes {
    rules: call.contract.rules,
    tariff: call.contract.tariff,
    slices,
    points,
    points_by_slice,
    call: proof_only(call),
  }
}

fn index_by_slice(points: [Point], count: Size) -> List<List<Size>> {
  claim indexes(result, points, count)

  var found = List.filled(count, List<Size>())
  for index, point in points {
    for at in point.first_slice..point.last_slice + 1 { found[at].push(index) }
  }

  found
}

// Events of one kind pair up where they overlap, and each part that's left over is a point. So it
// makes no difference how an account divides an event among its lines.
fn find_points(slices: [Slice]) -> List<Point> {
  claim are_distinct_differences(result, slices, slices.size)
  claim every at in 0..slices.size {
    every side: Side { has_all_of(result, slices, at, side) }
  }

  var pairing = Pairing {}
  for at in 0..slices.size {
    invariant pairing.is_sound(slices, at)

    pairing.add_side(slices, at, :owner)
    pairing.add_side(slices, at, :customer)
  }

  pairing.points
}

// The points so far, and the position of the newest one about each fact.
type Pairing { points: List<Point> = [], newest: Map<Fact, Size> = Map() }

fn Pairing.add_side(edit self, slices: [Slice], at: Size, side: Side) {
  proved require at < slices.size and @is_sound(slices, at + 1)

  claim @is_sound(slices, at + 1) and keeps(@points, old @points)
  claim has_all_of(@points, slices, at, side)

  // Points that start together go by name, so that their numbers don't depend on the lines' order.
  var alone = slices[at].facts(side).filter(fact => not slices[at].facts(side.other()).has(fact))
  alone.sort_by(fact => fact.name())
  for done, fact in alone {
    invariant every i in 0..done { is_listed(@points, alone[i], at) }

    @add(slices, at, side, fact)
  }
}

fn Pairing.add(edit self, slices: [Slice], at: Size, side: Side, fact: Fact) {
  proved require at < slices.size and @is_sound(slices, at + 1) and differs(slices[at], side, fact)

  claim @is_sound(slices, at + 1) and keeps(@points, old @points)
  claim is_listed(@points, fact, at)

  span = slices[at].span
  if @newest.get(fact) is some(index)
      and @points[index].asserted_by == side
      and @points[index].last_slice >= at - 1 {
    @points[index].span.end = span.end
    @points[index].last_slice = at
  } else {
    @newest[fact] = @points.size
    @points.push(Point { fact, asserted_by: side, span, first_slice: at, last_slice: at })
  }
}

// A trial of who wins each point, from which the values and the flags are worked out. It keeps its
// stretches, so that changing a point only has to work out the rates where that point is.
pub type Trial { pub readonly winners: List<Side>, pub readonly stretches: List<Stretch> }

pub fn Disputes.trial(self, winner: fn(Point) -> Side) -> Trial {
  claim @is_up_to_date(result)
  claim every i in 0..@points.size { result.winners[i] == winner(@points[i]) }

  winners = @points.map(winner)
  Trial { winners, stretches: List.filled_by(@slices.size, at => @stretch(at, winners)) }
}

pub fn Disputes.award(self, edit trial: Trial, point: Size, winner: Side) {
  proved require @is_up_to_date(trial)

  claim @is_up_to_date(trial)
  claim trial.winners == (old trial).winners.with_item_at(point, winner)

  spec before = trial
  trial.winners[point] = winner
  first = @points[point].first_slice
  for at in first..@points[point].last_slice + 1 {
    invariant every i in 0..@slices.size {
      if first <= i < at {
        @is_stretch_under(trial.stretches[i], i, trial.winners)
      } else {
        trial.stretches[i] == before.stretches[i]
      }
    }

    trial.stretches[at] = @stretch(at, trial.winners)
  }

  prove every at in 0..@slices.size {
    @is_stretch_under(trial.stretches[at], at, trial.winners)
  } by {
    if at < first or at > @points[point].last_slice {
      other_slices_stand(self, before.stretches[at], at, before.winners, trial.winners, point)
    }
  }
}

fn Disputes.stretch(self, at: Size, winners: [Side]) -> Stretch {
  claim @is_stretch_under(result, at, winners)

  slice = @slices[at]
  var facts = slice.owner.filter(fact => slice.customer.has(fact))
  for done, index in @points_by_slice[at] {
    invariant every fact: Fact {
      facts.has(fact)
        == ((slice.owner.has(fact) and slice.customer.has(fact))
          or any i in 0..done { @wins(winners, @points_by_slice[at][i], fact) })
    }

    if winners[index] == @points[index].asserted_by { facts.push(@points[index].fact) }
  }

  prove same_facts(facts, @facts_under(winners, at))
  proof counting.same_or_idle_facts_count_alike(@rules, facts, @facts_under(winners, at))
  Stretch(@rules, facts, slice.span.length())
}

pub fn Disputes.time_counted(self, trial: Trial) -> Ticks {
  clock.run(@tariff.allowance.ticks, trial.stretches)
}

// A side's charge before and after it gives way.
pub data Concession { before: Money, after: Money }

pub spec fn Disputes.is_conceded(self, conceded: [Size], fact: Fact, minute: Int) -> Bool {
  any i in 0..@points.size {
    conceded.has(i)
      and @points[i].fact == fact
      and @points[i].span.start <= minute < @points[i].span.end
  }
}

// A side's facts for one minute, once it has taken the other's word on these points.
pub spec fn Disputes.facts_conceding(self, side: Side, conceded: [Size], minute: Int) -> [Fact] {
  opaque

  claim every fact: Fact {
    result.has(fact)
      == @call.facts_at(
        if @is_conceded(conceded, fact, minute) { side.other() } else { side },
        minute,
      ).has(fact)
  }

  @call.facts_at(side, minute).filter(fact => not @is_conceded(conceded, fact, minute))
    + @call.facts_at(side.other(), minute).filter(fact => @is_conceded(conceded, fact, minute))
}

pub spec fn Disputes.clock_conceding(self, side: Side, conceded: [Size]) -> Int {
  diaries.minute_by_minute(
    @rules,
    @tariff.allowance.ticks,
    minute => @facts_conceding(side, conceded, minute),
    latest,
  )
}

// What happens to this side's charge if it concedes each set of points, and nothing else.
pub fn Disputes.price(self, side: Side, sets: [List<Size>]) -> List<Concession> {
  claim result.size == sets.size
  claim every concession in result {
    concession.before.units == @tariff.cents_for(@call.clock_at(side, latest))
  }

  claim every i in 0..sets.size {
    result[i].after.units == @tariff.cents_for(@clock_conceding(side, sets[i]))
  }

  claim every i in 0..sets.size {
    if every point in 0..@points.size { sets[i].has(point) } {
      result[i].after.units == @tariff.cents_for(@call.clock_at(side.other(), latest))
    }
  } by {
    conceding_everything_gives_the_other_clock(self, side, sets[i])
  }

  var trial = @trial(_ => side), priced = List<Concession>()
  before = @tariff.charge(@time_counted(trial))
  proof trial_runs_as_conceded(self, trial, side, [])
  proof conceding_nothing_changes_nothing(self, side)
  for conceded in sets {
    // Each set starts from the side's own account, since the last one was taken back.
    invariant @is_up_to_date(trial) and every winner in trial.winners { winner == side }

    @award_all(edit trial, conceded, side.other())
    proof trial_runs_as_conceded(self, trial, side, conceded)
    priced.push(Concession { before, after: @tariff.charge(@time_counted(trial)) })
    @award_all(edit trial, conceded, side)
  }

  priced
}

fn Disputes.award_all(self, edit trial: Trial, points: [Size], winner: Side) {
  proved require @is_up_to_date(trial)

  claim @is_up_to_date(trial)
  claim every i in 0..@points.size {
    trial.winners[i] == if points.has(i) { winner } else { (old trial).winners[i] }
  }

  for point in points { @award(edit trial, point, winner) }
}

// Every concession starts from that side's charge in the summary, and conceding every point arrives
// at the other side's.
pub proof fn concessions_lead_from_one_charge_to_the_other(
  call: PortCall,
  side: Side,
  sets: [List<Size>],
  at: Size,
) {
  require at < sets.size

  claim if Disputes(call) returns found
      and found.price(side, sets) returns priced
      and call.charge(side) returns own {
    priced[at].before == own
  }

  claim if Disputes(call) returns found
      and found.price(side, sets) returns priced
      and call.charge(side.other()) returns other
      and every point in 0..found.points.size { sets[at].has(point) } {
    priced[at].after == other
  }
}

pub proof fn identical_accounts_have_no_point(call: PortCall) {
  require call.owner.agrees_with(call.customer)

  claim if Disputes(call) returns found { found.points.size == 0 }

  if Disputes(call) returns found and found.points.first() is some(point) {
    prove call.says_alone(point.asserted_by, point.fact, point.span.start)
  }
}

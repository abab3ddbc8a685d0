// Finds the points that affect each other. Two do if, for any winners of the rest, the value of one
// depends on who wins the other. It isn't enough to try them in pairs: a third point can hide the
// effect, or be needed to bring it about.
//
// Running every trial takes twice as long for each point. So the points are first split into sets
// that can't affect one another, and then every trial is run within each set.
import graph
import ./counting { Fact, Rules }
import ./disputes { Disputes, Point }
import ./minutes { Minute, earliest, latest }
import ./sides { Side }
import ./timekeeping
import ./timeline { Slice }

// A larger set is flagged as a whole.
pub const most_tried = 14

// No point outside a group affects one inside it.
pub data Group {
  points: List<Size>,
  // Each pair that affects each other, in both orders, or none if there were too many to try.
  links: List<(Size, Size)>?,
}

// The points that this one's value depends on, or none if there were too many to try.
pub fn Group.linked_to(self, point: Size) -> List<Size>? {
  links = try @links
  links.filter(((from, _)) => from == point).map(((_, to)) => to)
}

pub fn find(disputes: Disputes, limit: Int = most_tried) -> List<Group> {
  var groups = List<Group>()
  for suspects in suspect_sets(disputes) {
    if suspects.size > limit {
      groups.push(Group { points: suspects, links: none })
    } else if suspects.size > 1 {
      groups.append(linked_groups(suspects, exact_links(disputes, suspects)))
    }
  }

  groups
}

// Points can meet in three ways: they share a minute, or they move the end of the allowance across
// an exception that lapses or begins there, or they decide whether it's spent at all.
fn suspect_sets(disputes: Disputes) -> List<List<Size>> {
  // Every other trial spends the allowance between these two. Its time counted can be outside
  // theirs by part of a minute, but only through a slice that's in doubt below.
  slowest = disputes.trial(point => side_that_counts_less(point))
  fastest = disputes.trial(point => side_that_counts_less(point).other())
  tariff = disputes.tariff
  spent_soonest = timekeeping.spent_at(tariff.allowance.ticks, disputes.slices, fastest.stretches)
  spent_latest = timekeeping.spent_at(tariff.allowance.ticks, disputes.slices, slowest.stretches)

  // The points that start before this minute belong in one set.
  var reach: Minute = earliest
  for slice in disputes.slices {
    is_in_doubt = max(slice.span.start, spent_soonest) < min(slice.span.end, spent_latest)
    if is_in_doubt
        and disputes.rules.exceptions.any(
          rule => rule.scope is not :always and may_hold(slice, :cause(rule.cause))
        ) {
      reach = slice.span.end
    }
  }

  may_end_either_way = tariff.allowance.overrun(disputes.time_counted(slowest)) < 0
    and tariff.allowance.overrun(disputes.time_counted(fastest)) > 0
  if may_end_either_way and tariff.despatch != tariff.demurrage { reach = latest }

  var sets: List<List<Size>> = [[]]
  for index, point in disputes.points {
    slices = disputes.slices[point.first_slice..point.last_slice + 1]
    if not slices.any(
      slice => may_matter(disputes.rules, slice, point.fact, spent_soonest, spent_latest)
    ) {
      continue
    }

    if point.span.start >= reach { sets.push([]) }
    sets[sets.size - 1].push(index)
    reach = max(reach, point.span.end)
  }

  sets
}

// Work can only raise a minute's rate, and any other fact can only lower it.
fn side_that_counts_less(point: Point) -> Side {
  if point.fact is :work { point.asserted_by.other() } else { point.asserted_by }
}

fn may_hold(slice: Slice, fact: Fact) -> Bool { slice.owner.has(fact) or slice.customer.has(fact) }

// Returns false only if the fact can't change this slice's rate, whoever wins the points.
fn may_matter(
  rules: Rules,
  slice: Slice,
  fact: Fact,
  spent_soonest: Minute,
  spent_latest: Minute,
) -> Bool {
  if slice.owner.has(:completed) and slice.customer.has(:completed) { return false }
  live = rules.exceptions.filter(
    rule => may_hold(slice, :cause(rule.cause))
      and ((rule.scope.on_laytime and slice.span.start < spent_latest)
        or (rule.scope.on_demurrage and slice.span.end > spent_soonest))
  )
  match fact {
    :waiting | :completed => true
    :work =>
      (rules.early_work > 0 and may_hold(slice, :waiting)) or live.any(rule => rule.unless_used)
    :cause(name) => live.any(rule => rule.cause == name and rule.share < counting.full)
  }
}

// The charge for each trial of these points. The customer wins those whose bits are set in
// the index. Amounts aren't rounded, so that a cent of rounding isn't taken for an interaction.
fn every_charge(disputes: Disputes, points: [Size]) -> List<i128> {
  var trial = disputes.trial(_ => :owner), charges = List<i128>()
  for choice in 0..(1 << points.size) {
    for bit, point in points {
      winner: Side = if ((choice >> bit) & 1) == 1 { :customer } else { :owner }
      if trial.winners[point] != winner { disputes.award(edit trial, point, winner) }
    }

    charges.push(disputes.tariff.exact_charge(disputes.time_counted(trial)))
  }

  charges
}

// Returns pairs of positions in `points`.
fn exact_links(disputes: Disputes, points: [Size]) -> List<(Int, Int)> {
  charges = every_charge(disputes, points)
  var links = List<(Int, Int)>()
  for first in 0..points.size {
    for second in 0..first {
      if depends(charges, 1 << first, 1 << second) {
        links.append([(first, second), (second, first)])
      }
    }
  }

  links
}

// True if the value of the point with one bit ever changes with the other bit.
fn depends(charges: [i128], one: Int, other: Int) -> Bool {
  for rest in 0..charges.size {
    if (rest & (one | other)) != 0 { continue }
    alone = charges[rest | one] - charges[rest]
    after_other = charges[rest | one | other] - charges[rest | other]
    if alone != after_other { return true }
  }

  false
}

fn linked_groups(points: [Size], links: [(Int, Int)]) -> List<Group> {
  linked =
    graph.Graph.from_edges(points.size, links) else panic("the links are between these points")
  var groups = List<Group>()
  for first in 0..points.size {
    members = linked.reachable([first]).sorted()
    if members.size == 1 or members[0] != first { continue }
    inside = links.filter(((from, _)) => members.has(u32(from)))
    groups.push(Group {
      points: members.map(member => points[member]),
      links: inside.map(((from, to)) => (points[from], points[to])).sorted(),
    })
  }

  groups
}

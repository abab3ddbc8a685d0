// Why a trial, which is changed a few slices at a time, runs the clock of the amended account.
part of disputes

spec fn are_points_of(points: [Point], slices: [Slice], call: PortCall) -> Bool {
  opaque

  call.is_cut_into(slices)
    and are_distinct_differences(points, slices, slices.size)
    and lists_differences(points, call)
}

// For each slice, `by_slice` has the positions of just the points that are in it.
spec fn indexes(by_slice: [List<Size>], points: [Point], count: Int) -> Bool {
  by_slice.size == count and every at in 0..count {
    every index: Size {
      by_slice[at].has(index)
        == (index < points.size and points[index].first_slice <= at <= points[index].last_slice)
    }
  }
}

// This point is about the fact, and goes to the side that asserts it.
spec fn Disputes.wins(self, winners: [Side], index: Int, fact: Fact) -> Bool {
  0 <= index < min(@points.size, winners.size)
    and @points[index].fact == fact
    and winners[index] == @points[index].asserted_by
}

spec fn Disputes.upholds(self, winners: [Side], at: Int, fact: Fact) -> Bool {
  if at < 0 or at >= @slices.size { return false }
  (@slices[at].owner.has(fact) and @slices[at].customer.has(fact)) or any i in 0..@points.size {
    @points[i].first_slice <= at <= @points[i].last_slice and @wins(winners, i, fact)
  }
}

spec fn Disputes.facts_under(self, winners: [Side], at: Int) -> [Fact] {
  opaque

  claim every fact: Fact { result.has(fact) == @upholds(winners, at, fact) }

  slice = @slices.get(at) else return []
  (slice.owner + @points.map(point => point.fact)).filter(fact => @upholds(winners, at, fact))
}

spec fn Disputes.is_stretch_under(self, stretch: Stretch, at: Int, winners: [Side]) -> Bool {
  0 <= at < @slices.size
    and is_stretch_of(stretch, @rules, @slices[at].span, @facts_under(winners, at))
}

// None of the stretches is left over from an earlier decision.
pub spec fn Disputes.is_up_to_date(self, trial: Trial) -> Bool {
  trial.winners.size == @points.size
    and trial.stretches.size == @slices.size
    and every at in 0..@slices.size { @is_stretch_under(trial.stretches[at], at, trial.winners) }
}

proof fn other_slices_stand(
  found: Disputes,
  stretch: Stretch,
  at: Int,
  before: [Side],
  after: [Side],
  point: Int,
) {
  require 0 <= point < found.points.size, before.size == after.size
  require every i in 0..before.size { i == point or before[i] == after[i] }
  require at < found.points[point].first_slice or at > found.points[point].last_slice
  require found.is_stretch_under(stretch, at, before)

  claim found.is_stretch_under(stretch, at, after)

  counting.same_or_idle_facts_count_alike(
    found.rules,
    found.facts_under(before, at),
    found.facts_under(after, at),
  )
}

spec fn concedes(winners: [Side], side: Side, conceded: [Size]) -> Bool {
  every i in 0..winners.size {
    winners[i] == if conceded.has(i) { side.other() } else { side }
  }
}

// A fact that's in no point is agreed, and one that's in a point follows that point's winner.
proof fn fact_follows_its_point(
  found: Disputes,
  winners: [Side],
  side: Side,
  conceded: [Size],
  at: Int,
  minute: Minute,
  fact: Fact,
) {
  require winners.size == found.points.size, concedes(winners, side, conceded)
  require 0 <= at < found.slices.size,
    found.slices[at].span.start <= minute < found.slices[at].span.end

  spec slice = found.slices[at]
  claim found.upholds(winners, at, fact)
    == slice.says(if found.is_conceded(conceded, fact, minute) { side.other() } else { side })
      .has(fact)

  spec points = found.points
  prove found.call.is_cut_into(found.slices)
    and are_distinct_differences(points, found.slices, found.slices.size)
    and lists_differences(points, found.call)
  prove every i in 0..points.size {
    (points[i].first_slice <= at <= points[i].last_slice)
      == (points[i].span.start <= minute < points[i].span.end)
  } by {
    slices_and_minutes_agree(points[i], found.slices, at, minute)
  }

  shown_differences_are_real(found.call, slice, minute)
  if points.find_where(point => point.fact == fact and point.span.start <= minute < point.span.end)
      is some(only) {
    prove differs(slice, points[only].asserted_by, fact)
    prove every i in 0..points.size {
      if points[i].fact == fact and points[i].span.start <= minute < points[i].span.end {
        i == only
      }
    }
  }
}

proof fn trial_minute_counts_as_conceded(
  found: Disputes,
  winners: [Side],
  side: Side,
  conceded: [Size],
  at: Int,
  minute: Minute,
) {
  require winners.size == found.points.size, concedes(winners, side, conceded)
  require 0 <= at < found.slices.size,
    found.slices[at].span.start <= minute < found.slices[at].span.end

  spec upheld = found.facts_under(winners, at)
  spec amended = found.facts_conceding(side, conceded, minute)
  claim count_alike(found.rules, upheld, amended)

  spec slice = found.slices[at]
  prove found.call.is_shown_by(slice, minute)
  prove every fact: Fact {
    upheld.has(fact)
      == slice.says(if found.is_conceded(conceded, fact, minute) { side.other() } else { side })
        .has(fact)
  } by {
    fact_follows_its_point(found, winners, side, conceded, at, minute, fact)
  }

  counting.same_or_idle_facts_count_alike(found.rules, upheld, amended)
}

proof fn trial_runs_as_conceded(found: Disputes, trial: Trial, side: Side, conceded: [Size]) {
  require found.is_up_to_date(trial), concedes(trial.winners, side, conceded)

  claim clock.after_stretches(found.tariff.allowance.ticks, trial.stretches)
    == found.clock_conceding(side, conceded)

  prove every at in 0..found.slices.size {
    every minute in found.slices[at].span.start..found.slices[at].span.end {
      count_alike(
        found.rules,
        found.facts_under(trial.winners, at),
        found.facts_conceding(side, conceded, minute),
      )
    }
  } by {
    trial_minute_counts_as_conceded(found, trial.winners, side, conceded, at, minute)
  }

  timekeeping.slices_add_up(
    found.rules,
    found.tariff.allowance.ticks,
    minute => found.facts_conceding(side, conceded, minute),
    found.slices,
    trial.stretches,
    latest,
  )
}

proof fn conceding_nothing_changes_nothing(found: Disputes, side: Side) {
  claim found.clock_conceding(side, []) == found.call.clock_at(side, latest)

  port_call.same_or_idle_facts_keep_the_same_time(
    found.call,
    side,
    minute => found.facts_conceding(side, [], minute),
    latest,
  )
}

proof fn conceding_everything_gives_the_other_clock(found: Disputes, side: Side, conceded: [Size]) {
  require every point in 0..found.points.size { conceded.has(point) }

  claim found.clock_conceding(side, conceded) == found.call.clock_at(side.other(), latest)

  port_call.same_or_idle_facts_keep_the_same_time(
    found.call,
    side.other(),
    minute => found.facts_conceding(side, conceded, minute),
    latest,
  )
}

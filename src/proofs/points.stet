// Why the points, which are found a slice at a time, are the differences between the accounts.
part of disputes

spec fn differs(slice: Slice, side: Side, fact: Fact) -> Bool {
  slice.says(side).has(fact) and not slice.says(side.other()).has(fact)
}

// The point is a difference in each of its slices, which are among the first `count`.
spec fn differs_in_every_slice(point: Point, slices: [Slice], count: Int) -> Bool {
  point.first_slice <= point.last_slice < count <= slices.size
    and point.span.start == slices[point.first_slice].span.start
    and point.span.end == slices[point.last_slice].span.end
    and every at in point.first_slice..point.last_slice + 1 {
      differs(slices[at], point.asserted_by, point.fact)
    }
}

spec fn are_in_slice_order(first: Point, second: Point) -> Bool {
  if first.first_slice > second.first_slice { return false }
  first.fact != second.fact
    or first.last_slice + 1 < second.first_slice
    or (first.last_slice + 1 == second.first_slice and first.asserted_by != second.asserted_by)
}

spec fn are_distinct_differences(points: [Point], slices: [Slice], count: Int) -> Bool {
  (every i in 0..points.size { differs_in_every_slice(points[i], slices, count) })
    and every j in 0..points.size {
      every i in 0..j { are_in_slice_order(points[i], points[j]) }
    }
}

spec fn is_listed(points: [Point], fact: Fact, at: Int) -> Bool {
  any i in 0..points.size {
    points[i].fact == fact and points[i].first_slice <= at <= points[i].last_slice
  }
}

spec fn has_all_of(points: [Point], slices: [Slice], at: Int, side: Side) -> Bool {
  0 <= at < slices.size and every fact: Fact {
    if differs(slices[at], side, fact) { is_listed(points, fact, at) }
  }
}

// Points are only added or made longer.
spec fn keeps(points: [Point], before: [Point]) -> Bool {
  before.size <= points.size and every i in 0..before.size {
    points[i].fact == before[i].fact
      and points[i].first_slice == before[i].first_slice
      and points[i].last_slice >= before[i].last_slice
  }
}

spec fn Pairing.is_sound(self, slices: [Slice], count: Int) -> Bool {
  are_distinct_differences(@points, slices, count)
    and (every i in 0..@points.size { @newest.get(@points[i].fact) is some(index) and index >= i })
    and every fact, index in @newest { index < @points.size and @points[index].fact == fact }
}

proof fn shown_differences_are_real(call: PortCall, slice: Slice, minute: Int) {
  require call.is_shown_by(slice, minute)

  claim every side: Side, fact: Fact {
    differs(slice, side, fact) == call.says_alone(side, fact, minute)
  }
}

// A point has a minute just if it has that minute's slice.
proof fn slices_and_minutes_agree(point: Point, slices: [Slice], at: Int, minute: Int) {
  require timeline.tiles(slices, latest), differs_in_every_slice(point, slices, slices.size)
  require 0 <= at < slices.size, slices[at].span.start <= minute < slices[at].span.end

  claim (point.first_slice <= at <= point.last_slice)
    == (point.span.start <= minute < point.span.end)
}

proof fn slices_show_every_difference(call: PortCall, slices: [Slice], points: [Point]) {
  require call.is_cut_into(slices), are_distinct_differences(points, slices, slices.size)
  require every at in 0..slices.size {
    every side: Side { has_all_of(points, slices, at, side) }
  }

  claim lists_differences(points, call)

  prove every point in points {
    every minute in point.span.start..point.span.end {
      call.says_alone(point.asserted_by, point.fact, minute)
    }
  } by {
    spec at = timeline.slice_at(slices, minute)
    slices_and_minutes_agree(point, slices, at, minute)
  }

  prove every side: Side, fact: Fact, minute: Minute {
    if minute < latest and call.says_alone(side, fact, minute) {
      any point in points {
        point.fact == fact and point.span.start <= minute < point.span.end
      }
    }
  } by {
    spec at = timeline.slice_at(slices, minute)
    prove has_all_of(points, slices, at, side)
    prove every i in 0..points.size {
      (points[i].first_slice <= at <= points[i].last_slice)
        == (points[i].span.start <= minute < points[i].span.end)
    } by {
      slices_and_minutes_agree(points[i], slices, at, minute)
    }
  }

  timeline.slices_are_in_order(slices, latest)
}

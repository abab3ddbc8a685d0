// The long model's points, and what conceding them does to a diary.
import ../disputes { Point }
import ../sides { Side }
import ./common { name_of }
import ./long_call { LongCall }
import ./long_ports { horizon_hours }

// An unbroken run of hours for which just one side says something.
pub data Difference { start: Int, end: Int, side: Side, name: Text }

// The name that a settlement uses.
pub fn Difference.word(self) -> Str {
  if @name == "waiting" { "notice" } else { @name }
}

// In the order that they start, with the owner's first, and then by name.
pub fn differences(call: LongCall) -> List<Difference> {
  diaries = [call.diary(:owner), call.diary(:customer)]
  var found = List<Difference>()
  for hour in 0..horizon_hours {
    for side in Side.all {
      for name in diaries[Int(side)][hour].difference(diaries[1 - Int(side)][hour]) {
        if edit found.first_where(
          open => open.end == hour and open.side == side and open.name == name
        ) is some(open) {
          open.end += 1
        } else {
          found.push(Difference { start: hour, end: hour + 1, side, name })
        }
      }
    }
  }

  found.sorted_by(difference => (difference.start, Int(difference.side), difference.word()))
}

pub fn difference_at(call: LongCall, point: Point) -> Difference {
  start = call.terms.port.minute_of(point.span.start)
  end = call.terms.port.minute_of(point.span.end)
  expect start % 60 == 0 and end % 60 == 0
  Difference {
    start: start / 60,
    end: end / 60,
    side: point.asserted_by,
    name: name_of(point.fact),
  }
}

// A side's diary, once it has withdrawn or accepted each of these.
pub fn conceding(own: [Set<Text>], side: Side, conceded: [Difference]) -> List<Set<Text>> {
  var diary = copy own
  for difference in conceded {
    for edit names in diary[difference.start..difference.end] {
      if difference.side == side {
        _ = names.swap_remove(difference.name)
      } else {
        names.add(difference.name)
      }
    }
  }

  diary
}

// The two diaries as they now stand, and the differences that are open, each with its number.
pub data Standing {
  call: LongCall,
  diaries: List<List<Set<Text>>>,
  points: List<Difference>,
  numbers: List<Int>,
}

pub fn as_given(call: LongCall) -> Standing {
  points = differences(call)
  numbers = List.filled_by(points.size, index => index + 1)
  Standing { call, diaries: Side.all.map(side => call.diary(side)), points, numbers }
}

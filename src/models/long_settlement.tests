// The long model's generated settlements, and what they do to a call's diaries.
import ../sides { Side }
import ./long_call { LongCall }
import ./long_differences { Difference, Standing, as_given, differences }
import ./long_terms { HourOfDay }

pub type Move = concede(Side) | split

// A point's number may go on a line of its own, with a time if it's split.
pub data Numbered { move: Move, cut: HourOfDay? }

// The lists are used in turn, for each of the call's points or names.
pub data GeneratedSettlement { by_number: List<Numbered?>, by_name: List<Move?>, the_rest: Move? }

// What becomes of one point. Hours are allowed from the first of the pair until the second.
pub data Outcome {
  number: Int,
  point: Difference,
  line: Int,
  conceded_by: Side?,
  allowed: (Int, Int),
}

fn Move.key(self) -> Text {
  if self is :concede(side) { "{side.name} concedes" } else { "split" }
}

fn in_turn<T: Copy>(choices: [T?], index: Int) -> T? {
  if choices.is_empty() { none } else { choices[index % choices.size] }
}

// Returns the settlement's file, and what it should do.
pub fn GeneratedSettlement.written_for(self, call: LongCall) -> (Text, List<Outcome>) {
  points = differences(call)
  var lines = List<Text>(), by_word = Map<Text, (Move, Int)>(), outcomes = List<Outcome>()
  for index, word in Set.of(points.map(point => Text(point.word()))).keys() {
    move = in_turn(@by_name, index) else continue
    lines.push("{move.key()}: {word}")
    by_word[word] = (move, lines.size)
  }

  if @the_rest is some(move) {
    lines.push("{move.key()}: the rest")
    for point in points { _ = by_word.get_or_insert(point.word(), (move, lines.size)) }
  }

  for index, point in points {
    numbered = in_turn(@by_number, index)
    var (move, line) = if numbered is some(own) {
      (own.move, 0)
    } else {
      by_word.get(point.word()) else continue
    }

    // The model keeps whole hours, so an odd number of them is cut on the hour, or conceded.
    hours = point.end - point.start
    var cut: Int? = none
    if move is :split and (hours % 2 == 1 or numbered?.cut is not none) {
      line = 0
      if hours == 1 {
        move = :concede(point.side)
      } else {
        cut = point.start + 1 + (numbered?.cut else 0) % (hours - 1)
      }
    }

    if line == 0 {
      time: Text = if cut is some(hour) { " at {call.terms.port.show(hour * 60)}" } else { "" }
      lines.push("{move.key()}: {index + 1}{time}")
      line = lines.size
    }

    conceded_by: Side? = if move is :concede(side) { side } else { none }
    allowed = allowed_hours(call, point, conceded_by, cut else point.start + hours / 2)
    outcomes.push(Outcome { number: index + 1, point, line, conceded_by, allowed })
  }

  (lines.join("\n"), outcomes)
}

fn allowed_hours(call: LongCall, point: Difference, conceded_by: Side?, cut: Int) -> (Int, Int) {
  if conceded_by == point.side { return (0, 0) }
  if conceded_by is not none { return (point.start, point.end) }
  match (call.shares(point.name, point.start - 1), call.shares(point.name, point.end)) {
    (false, true) => (cut, point.end)
    else => (point.start, cut)
  }
}

pub fn after(call: LongCall, outcomes: [Outcome]) -> Standing {
  var standing = as_given(call)
  for outcome in reverse outcomes {
    point = outcome.point
    for edit diary in standing.diaries {
      for edit names in diary[point.start..point.end] { _ = names.swap_remove(point.name) }
      for edit names in diary[outcome.allowed.0..outcome.allowed.1] { names.add(point.name) }
    }

    standing.points.remove(outcome.number - 1)
    standing.numbers.remove(outcome.number - 1)
  }

  standing
}

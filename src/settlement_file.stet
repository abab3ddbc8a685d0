// The settlement's file, which has lines such as "owner concedes: 1, 4-7, ship crane".
import ./disputes { Point }
import ./lines { Line, invalid }
import ./local_time { PortZone, read_date }
import ./minutes { Minute, Span }
import ./sides { Side }

pub type Way = concedes(Side) | split | split_at(Minute)

// How a point is settled, and by which line.
pub data Decision { way: Way, line_number: Int }

type Choice = numbers(first: Size, last: Size) | name(Text) | the_rest

// The three kinds of choice are kept apart, so that the order of the lines doesn't matter.
type Choices {
  by_number: List<Decision?>,
  by_name: Map<Text, Decision> = Map(),
  the_rest: Decision? = none,
}

// Returns the decision on each point, or none if it stays open.
pub fn read(zone: PortZone, points: [Point], text: Str) -> List<Decision?> {
  claim if succeeds { result.size == points.size }

  var choices = Choices { by_number: List.filled_by(points.size, _ => none) }
  lines.read_each(lines.split(text), line => {
    (way, chosen) = read_line(zone, points, line)
    for choice in chosen {
      choices.add(choice, Decision { way, line_number: line.number })
    }
  })

  List.filled_by(points.size, index => choices.decision_on(index, points[index]))
}

fn Choices.decision_on(self, index: Size, point: Point) -> Decision? {
  @by_number[index] else @by_name.get(point.fact.name()) else @the_rest
}

fn Choices.add(edit self, choice: Choice, decision: Decision) {
  match choice {
    :numbers(first, last) => for index in first..=last {
      if @by_number[index] is not none { fail invalid("point {index + 1} is given twice") }
      @by_number[index] = decision
    }
    :name(name) => {
      if @by_name.has(name) { fail invalid("'{name}' is given twice") }
      @by_name[name] = decision
    }
    :the_rest => {
      if @the_rest is not none { fail invalid("'the rest' is given twice") }
      @the_rest = decision
    }
  }
}

fn read_line(zone: PortZone, points: [Point], line: Line) -> (Way, List<Choice>) {
  misread = invalid("expected 'owner concedes:', 'customer concedes:' or 'split:', and then points")
  (key, some(value)) = line.content.cut(':') else fail misread
  way: Way = match lines.name(key) {
    "owner concedes" => :concedes(:owner)
    "customer concedes" => :concedes(:customer)
    "split" => :split
    else => fail misread
  }

  items = value.split(',').map(item => lines.name(item))
  if way is :split
      and items is [only]
      and only.words().list() is [number, "at", date, time]
      and is_number(number)
      and time.has(':') {
    index = read_number(points, number)
    cut = zone.read(read_date(date), time)
    span = points[index].span
    if not is_inside(span, cut) {
      fail invalid("{zone.show(cut)} isn't inside point {index + 1}, {zone.show_span(span)}")
    }

    return (:split_at(cut), [:numbers(index, index)])
  }

  (way, items.map(item => read_choice(points, item)))
}

// A cut at either end of a point would be a concession.
fn is_inside(span: Span, cut: Minute) -> Bool { span.start < cut < span.end }

fn read_choice(points: [Point], item: Str) -> Choice {
  if item.is_empty() {
    fail invalid("expected a number, a range, a name or 'the rest'")
  }

  if item == "the rest" { return :the_rest }

  (from, after_hyphen) = item.cut('-')
  to = after_hyphen else from
  if is_number(from) and is_number(to) {
    first = read_number(points, from)
    last = read_number(points, to)
    if last < first { fail invalid("the range {item} runs backward") }
    return :numbers(first, last)
  }

  if points.any(point => point.fact.name() == item) { return :name(item) }
  if item.contains(" at ") and item.has(':') {
    fail invalid("'at' follows a split's only number, as in 'split: 9 at 2027-03-04 09:15'")
  }

  fail invalid("no point is about '{item}'")
}

// This doesn't parse the digits, since a number that's too large for that still isn't a cause.
fn is_number(word: Str) -> Bool {
  not word.is_empty() and word.bytes.all(byte => byte.is_digit())
}

// Returns the position of the point that has this number in the report.
fn read_number(points: [Point], digits: Str) -> Size {
  if digits.to_int() is some(number) and 1 <= number <= points.size { return number - 1 }
  fail invalid("there's no point {digits}")
}

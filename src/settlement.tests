import ./interactions
import ./models/common { name_of }
import ./models/long_call { LongCall }
import ./models/long_report { without_layout }
import ./models/long_settlement { GeneratedSettlement }
import ./models/short_call {
  ShortAccount, ShortTerms, Time, horizon_minutes, read_short_call, settled_diaries,
}
import ./report { nothing_in_dispute, settled_report, write }
import ./samples { account_from, contract_with, read_call }

const calendar_terms = """
  turn time: 1h
  office hours: Mon-Fri 08:00 to 17:00
  exception: rain, 0%, always
  exception: weekend, 0%, always
  weekly: weekend, Sat 12:00 to Mon 08:00
  """

fn settled_by(text: Str, owner: Str, customer: Str) -> Settlement {
  terms = contract_with(calendar_terms, allowance: "0h", demurrage: "1440")
  read(read_call(terms, owner, customer), text)
}

// What's allowed of each point, when the accounts agree on the call's start and end. Each event is
// written from the day of the month on, in March 2027. The 1st is a Monday.
fn allowed_by(text: Str, owner: [Str], customer: [Str]) -> List<Text> {
  accounts = [owner, customer].map(events => {
    account_from("2027-03-02 08:00", "2027-03-04 00:00")
      + events.map(event => "2027-03-{event}\n").join("")
  })

  settlement = settled_by(text, accounts[0], accounts[1])
  zone = settlement.call.contract.zone
  settlement.rulings.map(ruling => Text(zone.show_span(ruling.allowed).trim_prefix("2027-03-")))
}

test "a split allows the later part only if just the minute after is shared" {
  claimed = "02 10:00 to 15:00 rain"
  expect allowed_by("split: 1", [], [claimed]) == ["02 10:00 to 12:30"]
  expect allowed_by("split: 1", ["02 10:00 to 11:00 rain"], [claimed]) == ["02 11:00 to 13:00"]
  expect allowed_by("split: 1", ["02 14:00 to 15:00 rain"], [claimed]) == ["02 12:00 to 14:00"]
  expect allowed_by("split: 1", ["02 10:00 to 11:00 rain", "02 14:00 to 15:00 rain"], [claimed])
    == ["02 11:00 to 12:30"]
}

test "conceding the next point doesn't change which part is allowed" {
  text = "customer concedes: 2\nsplit: 1"
  expect allowed_by(text, ["02 12:00 to 13:00 rain"], ["02 10:00 to 12:00 rain"])
    == ["02 10:00 to 11:00", "02 12:00 to 13:00"]
}

test "the calendar decides which part is allowed, even outside the call" {
  expect allowed_by("split: 1", [], ["13 08:00 to 12:00 weekend"]) == ["13 10:00 to 12:00"]
  expect allowed_by("split: 1", ["01 12:00 to 13:00 weekend"], ["01 08:00 to 13:00 weekend"])
    == ["01 08:00 to 10:00"]
}

test "a settled start isn't moved again, even if it comes before that side's notice" {
  settlement = settled_by(
    "split: notice",
    account_from("2027-03-02 15:00", "2027-03-04 00:00"),
    account_from("2027-03-03 09:00", "2027-03-04 00:00"),
  )
  side = each(Side.all)
  expect settlement.call.contract.zone.show(settlement.call.account(side).clock_start())
    == "2027-03-03 01:00"
  expect settlement.call.charge(side) == 1380
}

test "nothing counts if the settled completion comes before the settled start" {
  settlement = settled_by(
    "owner concedes: notice\ncustomer concedes: completed",
    account_from("2027-03-02 08:00", "2027-03-02 12:00"),
    account_from("2027-03-03 08:00", "2027-03-03 12:00") + "2027-03-03 09:00 to 12:00 work",
  )
  expect settlement.call.charge(each(Side.all)) == 0
  expect settlement.open == [2]
}

test "conceding just one point or group gets the figure that was offered" (
  generated: LongCall,
  side: Side,
) {
  call = generated.read()
  found = Disputes(call)
  singly: List<List<Size>> = List.filled_by(found.points.size, index => [index])
  sets = singly + interactions.find(found).map(group => group.points)
  label = "If the {side.name} concedes: "
  offered =
    without_layout(write(call)).filter_map(line => line.strip_prefix(label).map(rest => Text(rest)))
  expect offered.size == sets.size
  for at, conceded in sets {
    text = "{side.name} concedes: {conceded.map(index => "{index + 1}").join(", ")}"
    lines = without_layout(settled_report(call, text))
    expect lines.has("{side.title}'s charge: {offered[at]}")
    expect lines.has("{side.other().title}'s charge: no change")
  }
}

test "settling every point leaves nothing in dispute" (
  generated: LongCall,
  settlement: GeneratedSettlement,
) {
  (text, _) = GeneratedSettlement { ..settlement, the_rest: none }.written_for(generated)
  printed = settled_report(generated.read(), "{text}\nsplit: the rest")
  expect printed.contains("The two charges are the same.") and printed.ends_with(nothing_in_dispute)
}

type Move = leave | concede(Side) | halve | cut(Time)

// The moves are used in turn, as often as it takes.
type Moves = List<Move> where it.size > 0

fn decide(points: [Point], moves: Moves) -> List<Decision?> {
  List.filled_by(points.size, index => {
    span = points[index].span
    way: Way = match moves[index % moves.size] {
      :leave => return none
      :concede(side) => :concedes(side)
      :cut(later) if span.length() > 1 => :split_at(span.start + 1 + later % (span.length() - 1))
      :halve | :cut(_) => :split
    }

    Decision { way, line_number: 1 }
  })
}

test "the accounts as settled are the model's" (
  terms: ShortTerms,
  owner: ShortAccount,
  customer: ShortAccount,
  moves: Moves,
) {
  call = read_short_call(terms, owner, customer)
  points = Disputes(call).points
  decisions = decide(points, moves)
  settlement = settle(call, points, decisions)
  diaries = settled_diaries([owner.diary(terms), customer.diary(terms)], points, decisions)
  for side in Side.all {
    diary = diaries[Int(side)]
    own = settlement.call.account(side)
    for minute in 0..horizon_minutes {
      marks = own.marks.filter(mark => mark.span.covers(minute))
      expect Set.of(marks.map(mark => name_of(mark.fact))) == diary[minute]
      expect diary[minute].has("waiting") == (minute < own.clock_start())
      expect diary[minute].has("completed") == (minute >= own.completed())
    }

    expect settlement.call.charge(side).units == terms.cents(diary)
  }

  // The open points are left as they were, in the same order.
  expect settlement.open.all(index => decisions[index] is none)
  expect Disputes(settlement.call).points.map(point => (point.fact, point.asserted_by, point.span))
    == settlement.open.map(
      index => (points[index].fact, points[index].asserted_by, points[index].span)
    )
  expect settlement.call.extent() == call.extent()
}

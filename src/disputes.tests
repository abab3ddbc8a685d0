import ./models/common { name_of }
import ./models/long_call { LongCall }
import ./models/long_clock
import ./models/long_differences { conceding, difference_at, differences }
import ./models/short_call {
  ShortAccount, ShortTerms, diary_after, horizon_minutes, read_short_call,
}
import ./samples { account_from, contract_with, day_with, read_call }

// Each side's showers are written as "10:00 to 12:00". Each point is given as its side and hours.
fn points_between(owner: [Text], customer: [Text]) -> List<(Side, Int, Int)> {
  call = read_call(
    contract_with("exception: rain, 0%, always"),
    day_with(owner.map(times => "{times} rain")),
    day_with(customer.map(times => "{times} rain")),
  )
  midnight = call.owner.notice
  Disputes(call).points.map(point => {
    (point.asserted_by, (point.span.start - midnight) / 60, (point.span.end - midnight) / 60)
  })
}

test "each disputed end of an event is its own point" {
  expect points_between(["10:00 to 12:00"], ["09:00 to 13:00"])
    == [(:customer, 9, 10), (:customer, 12, 13)]
  expect points_between(["10:00 to 11:00"], ["11:00 to 12:00"])
    == [(:owner, 10, 11), (:customer, 11, 12)]
}

test "how an event is divided among lines is no dispute" {
  divided: List<Text> = ["12:00 to 14:00", "10:00 to 12:00", "11:00 to 13:00"]
  expect points_between(["10:00 to 14:00"], divided).is_empty()
}

test "points that start together have the owner's first, and then go by name" {
  causes = ["éclair", "Rain", "mist", "zephyr"]
  terms = contract_with(causes.map(cause => "exception: {cause}, 0%, always\n").join(""))
  owner = account_from("1970-01-01 01:00", "1970-01-01 09:00") + "1970-01-01 01:00 to 02:00 work"
  var customer = causes.map(cause => "1970-01-01 01:00 to 02:00 {cause}")
  customer.append(["1970-01-01 02:00 notice", "1970-01-01 09:00 completed"])
  if each(false, true) { customer.reverse() }

  points = Disputes(read_call(terms, owner, customer.join("\n"))).points
  expect points.map(point => Text(point.fact.name()))
    == ["work", "mist", "notice", "rain", "zephyr", "éclair"]
}

test "a weekend that one side records is no dispute, even outside the call" {
  terms = contract_with("""
    exception: weekend, 0%, until spent
    weekly: weekend, Sat 12:00 to Mon 08:00
    """)
  owner = account_from("2027-03-02 00:00", "2027-03-12 00:00")
  weekend = each(
    "2027-02-27 12:00 to 2027-03-01 08:00 weekend",
    "2027-03-06 12:00 to 2027-03-08 08:00 weekend",
    "2027-03-13 12:00 to 2027-03-15 08:00 weekend",
  )
  expect Disputes(read_call(terms, owner, owner + weekend)).points.is_empty()
}

test "every difference is in exactly one point" (
  terms: ShortTerms,
  owner: ShortAccount,
  customer: ShortAccount,
) {
  points = Disputes(read_short_call(terms, owner, customer)).points
  owner_says = owner.diary(terms)
  customer_says = customer.diary(terms)
  for minute in 0..horizon_minutes {
    found = points.filter(point => point.span.covers(minute)).map(point => name_of(point.fact))
    only_owner = owner_says[minute].difference(customer_says[minute])
    only_customer = customer_says[minute].difference(owner_says[minute])
    expect found.sorted() == (only_owner.keys() + only_customer.keys()).sorted()
  }
}

test "a concession is worth what the model says" (
  terms: ShortTerms,
  owner: ShortAccount,
  customer: ShortAccount,
  side: Side,
) {
  disputes = Disputes(read_short_call(terms, owner, customer))
  own = (if side is :owner { owner } else { customer }).diary(terms)
  other = (if side is :owner { customer } else { owner }).diary(terms)
  indexes: List<Size> = List.filled_by(disputes.points.size, index => index)
  var sets: List<List<Size>> = indexes.map(index => [index])
  sets.push(indexes)

  priced = disputes.price(side, sets)
  for at, conceded in sets {
    taken = conceded.map(index => disputes.points[index])
    expect priced[at].before.units == terms.cents(own)
    expect priced[at].after.units == terms.cents(diary_after(own, other, taken))
  }

  // Conceding everything arrives at the other side's charge.
  expect priced[sets.size - 1].after.units == terms.cents(other)
}

test "the points are the model's, under a calendar" (generated: LongCall) {
  found = Disputes(generated.read()).points.map(point => difference_at(generated, point))
  expect found == differences(generated)
}

test "a concession is worth what the model says, under a calendar" (
  generated: LongCall,
  side: Side,
  chosen: u8,
) {
  call = generated.read()
  disputes = Disputes(call)
  indexes: List<Size> = List.filled_by(disputes.points.size, index => index)
  var sets: List<List<Size>> = indexes.map(index => [index])
  sets.push(indexes.filter(index => ((Int(chosen) >> (index % 8)) & 1) == 1))
  sets.push(indexes)

  own = generated.diary(side)
  priced = disputes.price(side, sets)
  for at, conceded in sets {
    taken = conceded.map(index => difference_at(generated, disputes.points[index]))
    expect priced[at].before == call.charge(side)
    expect priced[at].after.units == long_clock.cents(generated.terms, conceding(own, side, taken))
  }

  expect priced[sets.size - 1].after == call.charge(side.other())
}

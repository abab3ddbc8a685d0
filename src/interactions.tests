import ./models/common { Quarters }
import ./models/long_call { LongCall }
import ./models/long_differences { as_given }
import ./models/long_links { links_in }
import ./models/short_call { ShortAccount, ShortEvent, ShortTerms, read_short_call, short_links }
import ./samples { contract_with, day_with, read_call }

const exceptions = """
  exception: rain, 0%, until spent
  exception: crane, 0%, always
  exception: strike, 0%, always
  exception: fog, 0%, always
  exception: storm, 50%, once spent
  """

// The call lasts for twenty hours.
fn groups_under(terms: Str, owner: [Text], customer: [Text]) -> List<List<Size>> {
  call =
    read_call(terms, day_with(owner, completed: "20:00"), day_with(customer, completed: "20:00"))
  find(Disputes(call)).map(group => group.points)
}

fn groups_for(allowance: Str, owner: [Text], customer: [Text]) -> List<List<Size>> {
  groups_under(contract_with(exceptions, allowance, demurrage: "1000"), owner, customer)
}

test "separate stoppages don't affect each other, though each is rounded" {
  expect groups_for("5h", [], ["01:00 to 01:01 rain", "03:00 to 03:01 crane"]).is_empty()
}

test "stoppages that overlap affect each other" {
  expect groups_for("5h", [], ["01:00 to 03:00 rain", "02:00 to 04:00 crane"]) == [[0, 1]]
}

test "three stoppages at once are flagged, though no pair shows it from the customer's account" {
  customer: List<Text> = ["01:00 to 02:00 crane", "01:00 to 02:00 strike", "01:00 to 02:00 fog"]
  expect groups_for("5h", [], customer) == [[0, 1, 2]]
}

test "an early point decides whether later rain falls on demurrage" {
  customer: List<Text> = ["01:00 to 03:00 crane", "06:00 to 08:00 rain", "15:00 to 16:00 crane"]
  expect groups_for("5h", [], customer) == [[0, 1]]
}

test "an early point decides whether a later storm falls on demurrage" {
  customer: List<Text> = ["01:00 to 03:00 crane", "06:00 to 08:00 storm", "15:00 to 16:00 storm"]
  expect groups_for("5h", [], customer) == [[0, 1]]
}

test "two points can move the end of the allowance into an agreed storm only together" {
  storm = "06:30 to 09:00 storm"
  expect groups_for("5h", [storm], [storm, "01:00 to 02:00 crane", "03:00 to 04:00 crane"])
    == [[0, 1]]
}

test "two points can move the end of the allowance past agreed rain only together" {
  rain = "06:30 to 09:00 rain"
  expect groups_for("5h", [rain], [rain, "01:00 to 02:00 crane", "03:00 to 04:00 crane"])
    == [[0, 1]]
}

test "storms that are sure to fall on laytime don't make a set too large to try" {
  var customer: List<Text> = ["15:30 to 16:30 crane", "17:00 to 18:00 crane"]
  for hour in 0..=most_tried {
    customer.push("{hour.zero_pad(2)}:30 to {(hour + 1).zero_pad(2)}:00 storm")
  }

  expect groups_for("19h", [], customer) == [[15, 16]]
}

// Conceding the swell leaves half a minute of the allowance, which the next minute overshoots. The
// crane decides whether the allowance is spent at all, though the fastest clock never passes it.
test "points are flagged if only a slower clock can pass the allowance" {
  more = """
    exception: swell, 50%, always
    exception: crane, 0%, always
    exception: strike, 0%, once spent
    """
  strike = "01:00 to 20:00 strike"
  customer: List<Text> = [strike, "00:00 to 00:01 swell", "00:30 to 20:00 crane"]
  expect groups_under(contract_with(more, demurrage: "1440"), [strike], customer) == [[0, 1]]
}

test "two points can't both wipe out the same demurrage" {
  expect groups_for("19h", [], ["01:00 to 02:00 crane", "03:00 to 04:00 crane"]) == [[0, 1]]
}

// The accounts share most events, and differ in up to three, which keeps the model's search short.
test "the flags are the model's, and a set that's too large to try misses none" (
  terms: ShortTerms,
  shared: ShortAccount,
  notice_delay: Quarters,
  lasted_less: Quarters,
  owner_only: ShortEvent?,
  customer_only: (ShortEvent?, ShortEvent?),
) {
  var owner = copy shared, customer = copy shared
  customer.notice = min(shared.notice + notice_delay, 23)
  customer.lasted = max(shared.lasted - lasted_less, 0)
  if owner_only is some(event) { owner.events.push(event) }
  if customer_only.0 is some(event) { customer.events.push(event) }
  if customer_only.1 is some(event) { customer.events.push(event) }

  disputes = Disputes(read_short_call(terms, owner, customer))
  expect_links(disputes, short_links(terms, owner, customer, disputes.points))
}

test "the flags are the model's, under a calendar" (generated: LongCall) {
  expect_links(Disputes(generated.read()), links_in(as_given(generated)))
}

fn expect_links(disputes: Disputes, expected: [(Size, Size)]) {
  tried = find(disputes).flat_map(group => group.links else panic("there are few points"))
  expect tried.sorted() == expected

  untried = find(disputes, limit: 1)
  for (a, b) in expected {
    expect untried.any(group => group.points.has(a) and group.points.has(b))
  }
}

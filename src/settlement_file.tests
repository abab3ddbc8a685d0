import ./disputes { Disputes }
import ./lines { Invalid }
import ./samples { contract_with, read_call }

// The points are 1 notice, 2 work, 3 rain (the owner's), 4 rain, 5 `cause` and 6 completed.
fn read_with(cause: Str, text: Str) -> List<Decision?> {
  terms = contract_with("""
    exception: rain, 0%, always
    exception: fog, 0%, always
    exception: {cause}, 0%, always
    """)
  owner = """
    1970-01-01 01:00 notice
    1970-01-01 03:00 to 04:00 work
    1970-01-01 05:00 to 06:00 rain
    1970-01-01 12:00 completed
    """
  customer = """
    1970-01-01 02:00 notice
    1970-01-01 07:00 to 08:00 rain
    1970-01-01 09:00 to 10:00 {cause}
    1970-01-01 11:00 completed
    """
  call = read_call(terms, owner, customer)
  read(call.contract.zone, Disputes(call).points, text)
}

// The line that settles each point, or 0 if it stays open.
fn lines_for(text: Str, cause: Str = "ship crane") -> List<Int> {
  read_with(cause, text).map(decision => decision?.line_number else 0)
}

test "points are chosen by number, by range and by name, whoever asserts them" {
  expect lines_for("# nothing yet") == [0, 0, 0, 0, 0, 0]
  expect lines_for("split: 1, 3-5\n\nsplit: 6-6") == [1, 0, 1, 1, 1, 3]
  expect lines_for("split: rain\nsplit: notice, work, completed") == [2, 2, 1, 1, 0, 2]
  expect lines_for("SPLIT : Ship  Crane # 2\u{2028}Owner  Concedes:1") == [1, 0, 0, 0, 1, 0]
}

test "a number outranks a name, and a name the rest, in any order" {
  expect lines_for("split: 3\nsplit: rain\nsplit: The Rest") == [3, 3, 1, 2, 3, 3]
  expect lines_for("split: the rest\nsplit: rain\nsplit: 3") == [1, 1, 3, 2, 1, 1]
  expect lines_for("split: 1-6\nsplit: rain, the rest") == [1, 1, 1, 1, 1, 1]
}

test "each line has its own way of settling" {
  text = "owner concedes: 1\ncustomer concedes: 2\nsplit: 3\nsplit: 4 AT 1970-01-01 07:01"
  expect read_with("swell", text).filter_map(decision => decision?.way)
    == [:concedes(:owner), :concedes(:customer), :split, :split_at(421)]
}

test "numbers, ranges and the rest are never read as causes" {
  expect lines_for("split: 2", cause: "2") == [0, 1, 0, 0, 0, 0]
  expect lines_for("split: 1-2", cause: "1-2") == [1, 1, 0, 0, 0, 0]
  expect lines_for("split: the rest", cause: "the rest") == [1, 1, 1, 1, 1, 1]

  cause = each("7", "2-1", "99999999999999999999")
  expect lines_for("split: {cause}", cause) fails Invalid { line_number: 1, .. }
}

test "a cause's name may have digits, hyphens or 'at' in it" {
  cause = each("3-phase power", "gate 2", "swell at berth", "2 at north berth", "waiting", "+2")
  expect lines_for("split: {cause}", cause) == [0, 0, 0, 0, 1, 0]
}

const misplaced_at = "'at' follows a split's only number, as in 'split: 9 at 2027-03-04 09:15'"

test "a mistake is refused, with its line" {
  no_key = "expected 'owner concedes:', 'customer concedes:' or 'split:', and then points"
  no_choice = "expected a number, a range, a name or 'the rest'"
  outside = "isn't inside point 4, 1970-01-01 07:00 to 08:00"
  (line, message): (Text, Text) = each(
    ("split 2", no_key),
    ("master concedes: 2", no_key),
    ("split:", no_choice),
    ("split: 2,", no_choice),
    ("split: 0", "there's no point 0"),
    ("split: 7", "there's no point 7"),
    ("split: 2-9999999999999", "there's no point 9999999999999"),
    ("split: 4-2", "the range 4-2 runs backward"),
    ("split: 2 3", "no point is about '2 3'"),
    ("split: 2-", "no point is about '2-'"),
    ("split: fog", "no point is about 'fog'"),
    ("split: waiting", "no point is about 'waiting'"),
    ("split: 4 at 1970-01-01 07:00", "1970-01-01 07:00 {outside}"),
    ("split: 4 at 1970-01-01 08:00", "1970-01-01 08:00 {outside}"),
    ("split: 4 at 1970-01-32 07:30", "'1970-01-32' isn't a date, such as 2027-03-01"),
    ("split: 4 at 07:30", misplaced_at),
    ("split: 4-4 at 1970-01-01 07:30", misplaced_at),
    ("split: 2, 4 at 1970-01-01 07:30", misplaced_at),
    ("split: rain at 1970-01-01 07:30", misplaced_at),
    ("owner concedes: 4 at 1970-01-01 07:30", misplaced_at),
  )
  expect lines_for("owner concedes: 1\n{line}") fails Invalid { message, line_number: 2 }
}

test "a choice that's given twice is refused at the later line" {
  (first, second, what) = each(
    ("split: 2-4", "owner concedes: 4-5", "point 4"),
    ("split: 4", "split: 04 at 1970-01-01 07:30", "point 4"),
    ("split: 1", "split: 2, 2", "point 2"),
    ("split: rain", "split: RAIN", "'rain'"),
    ("split: the rest", "customer concedes: the rest", "'the rest'"),
  )
  expect lines_for("{first}\n\n{second}") fails Invalid {
    message: "{what} is given twice",
    line_number: 3,
  }
}

// The small contracts and accounts that tests start from, and how a test reads them into a call.
import ./account
import ./contract
import ./interactions
import ./port_call { PortCall }

// The three terms that are required, on lines 1 to 3, and then `more`.
pub fn contract_with(
  more: Str = "",
  allowance: Str = "1h",
  demurrage: Str = "24,000",
  currency: Str = "USD",
) -> Text {
  "currency: {currency}\nallowance: {allowance}\ndemurrage: {demurrage} per day\n{more}"
}

// The two events that are required, on lines 1 and 2.
pub fn account_from(notice: Str, completed: Str) -> Text {
  "{notice} notice\n{completed} completed\n"
}

// An account of Monday 2027-03-01, with its notice at midnight. Each event is written without the
// date, as in "10:00 to 12:00 rain".
pub fn day_with(events: [Text], completed: Str = "23:00") -> Text {
  account_from("2027-03-01 00:00", "2027-03-01 {completed}")
    + events.map(event => "2027-03-01 {event}\n").join("")
}

pub const crane_and_strike = "exception: crane, 0%, always\nexception: strike, 0%, always\n"

// A strike with the crane's breakdowns inside it, which is one point more than can all be tried.
pub fn too_many_stoppages() -> List<Text> {
  var events: List<Text> = ["02:00 to 20:00 strike"]
  for hour in 3..3 + interactions.most_tried {
    events.push("{hour.zero_pad(2)}:00 to {hour.zero_pad(2)}:30 crane")
  }

  events
}

// This goes through the real readers.
pub fn read_call(contract_text: Str, owner: Str, customer: Str) -> PortCall {
  terms = contract.read(contract_text)
  PortCall {
    contract: terms,
    owner: account.read(terms, owner),
    customer: account.read(terms, customer),
  }
}

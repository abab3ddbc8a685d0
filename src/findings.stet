// What a report says of a call's open points: their numbers, their values and their flags.
import ./disputes { Concession, Disputes, Point }
import ./interactions
import ./port_call { PortCall }
import ./settlement { Settlement }

// What happens to each side's charge, if it's the one that concedes.
pub data Values { by_owner: Concession, by_customer: Concession }

// From here on, a point goes by its number in the report, and not by its position in a list.
pub data OpenPoint { number: Int, point: Point, values: Values, flag: Flag? = none }

// `depends_on` has the numbers of other points, or none if the group was too large to try.
pub data Flag { group: Int, depends_on: List<Int>? }

pub data PricedGroup { number: Int, points: List<Int>, is_tried: Bool, values: Values }

pub data Findings {
  call: read PortCall,  // The call as it stands, after any settlement.
  causes_without_event: List<Text>,
  points: List<OpenPoint>,  // These are in the order that they start.
  groups: List<PricedGroup>,
}

pub fn as_given(call: PortCall, most_tried: Int = interactions.most_tried) -> Findings {
  (points, groups) = appraise(call, index => index + 1, most_tried)
  Findings { call, causes_without_event: call.causes_without_event(), points, groups }
}

// The open points keep their numbers. The causes with no event are those of the call as given,
// since a settlement can take a cause's last event out of both accounts.
pub fn as_settled(given: PortCall, settlement: Settlement) -> Findings {
  call = settlement.call
  (points, groups) = appraise(call, index => settlement.open[index] + 1, interactions.most_tried)
  Findings { call, causes_without_event: given.causes_without_event(), points, groups }
}

fn appraise(
  call: PortCall,
  number_at: fn(Size) -> Int,
  most_tried: Int,
) -> (List<OpenPoint>, List<PricedGroup>) {
  found = Disputes(call)
  singly = values_of(found, List.filled_by(found.points.size, index => [index]))
  var points = List.filled_by(found.points.size, index => {
    OpenPoint { number: number_at(index), point: found.points[index], values: singly[index] }
  })

  groups = interactions.find(found, most_tried)
  together = values_of(found, groups.map(group => group.points))
  var priced = List<PricedGroup>()
  for at, group in groups {
    for index in group.points {
      depends_on = group.linked_to(index).map(others => others.map(number_at))
      points[index].flag = Flag { group: at + 1, depends_on }
    }

    priced.push(PricedGroup {
      number: at + 1,
      points: group.points.map(number_at),
      is_tried: group.links is not none,
      values: together[at],
    })
  }

  (points, priced)
}

// Each set is priced by running the clock again, and never from the values of its points.
fn values_of(found: Disputes, sets: [List<Size>]) -> List<Values> {
  if sets.is_empty() { return [] }
  by_owner = found.price(:owner, sets)
  by_customer = found.price(:customer, sets)
  List.filled_by(sets.size, at => Values { by_owner: by_owner[at], by_customer: by_customer[at] })
}

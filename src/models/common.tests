// There are two slow models, and neither shares any code with the real clock.
// - The short one, in short_call.tests, has calls within one hour, with events at any minute.
// - The long one, in long_*.tests, has calls of many days, with a calendar and events on the hour.
//
// This file has the little that both use.
import ../counting { Fact }

pub type Quarters = Int where 0 <= it <= 4

// An exception's scope.
pub type When = always | until_spent | once_spent

pub fn name_of(fact: Fact) -> Text {
  match fact {
    :waiting => "waiting"
    :completed => "completed"
    :work => "work"
    :cause(name) => name
  }
}

// Each pair in which one point's value ever changes with the other, in both orders. `charges` has
// the charge after conceding the points whose bits are set in its index.
pub fn links_among(count: Int, charges: [Int]) -> List<(Size, Size)> {
  var links = Set<(Size, Size)>()
  for choice in 0..charges.size {
    for a in 0..count {
      for b in 0..count {
        value = charges[choice ^ (1 << a)] - charges[choice]
        value_after_b = charges[choice ^ (1 << a) ^ (1 << b)] - charges[choice ^ (1 << b)]
        if a != b and value != value_after_b { links.add((a, b)) }
      }
    }
  }

  links.keys().sorted()
}

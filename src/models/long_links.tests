// The long model's search for the points that affect each other.
import ../interactions { Group }
import ./common { links_among }
import ./long_clock
import ./long_differences { Difference, Standing, conceding }

// Runs every trial of who wins the open differences.
pub fn links_in(standing: Standing) -> List<(Size, Size)> {
  // Nothing counts after both sides have completed, so the search leaves those hours out.
  (_, end) = standing.call.extent()
  charges = List.filled_by(1 << standing.points.size, choice => {
    var conceded = List<Difference>()
    for bit, difference in standing.points {
      if ((choice >> bit) & 1) == 1 { conceded.push(difference) }
    }

    long_clock.exact_charge(
      standing.call.terms,
      conceding(standing.diaries[0], :owner, conceded)[..end],
    )
  })

  links_among(standing.points.size, charges)
}

// The points that are linked, directly or through others.
pub fn groups_of(links: [(Size, Size)]) -> List<Group> {
  var groups = List<Group>()
  for (first, _) in links {
    if groups.any(group => group.points.has(first)) { continue }
    var members = Set.of([first])
    while links.first_where(((from, to)) => members.has(from) and not members.has(to))
        is some((_, next)) {
      members.add(next)
    }

    inside = links.filter(((from, _)) => members.has(from))
    groups.push(Group { points: members.keys().sorted(), links: inside })
  }

  groups
}

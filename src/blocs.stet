// Finds the voting blocs from the points alone, as a journalist would.
import ./contests { Contest }
import ./countries { Country, country_count }

// One contest proves nothing, and an old one no longer matters.
pub const least_contests = 2
pub const contests_considered = 3

// Two countries are allies if each has given the other this many points a year, on average.
const ally_average = 8

// `points` is all that the members gave one another.
pub data Bloc { members: List<Country>, points: Int }

fn given(contests: [Contest], jury: Country, receiver: Country) -> Int {
  contests.sum(
    contest => Int(contest.points_given(jury, receiver) else panic("the contest is over"))
  )
}

fn are_allies(contests: [Contest], one: Country, other: Country) -> Bool {
  min(given(contests, one, other), given(contests, other, one)) >= ally_average * contests.size
}

// Returns groups in which all are allies, the strongest first. A country belongs to at most one,
// which is the strongest that's open to it.
pub fn find(contests: [Contest]) -> List<Bloc> {
  var blocs = List<Bloc>()
  if contests.size < least_contests { return blocs }

  for group in allied_groups(contests).sorted_by(group => -group.points) {
    is_taken = blocs.any(bloc => bloc.members.any(member => group.members.has(member)))
    if not is_taken { blocs.push(group) }
  }

  blocs
}

fn allied_groups(contests: [Contest]) -> List<Bloc> {
  var groups = List<Bloc>()
  for subset in 0..1 << country_count {
    members = Country.all.filter(country => (subset >> Int(country)) & 1 == 1)
    all_allied =
      members.all(one => members.all(other => one == other or are_allies(contests, one, other)))
    if members.size < 2 or not all_allied { continue }
    points = members.sum(jury => members.sum(receiver => given(contests, jury, receiver)))
    groups.push(Bloc { members, points })
  }

  groups
}

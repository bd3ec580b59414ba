// Finds the voting blocs from the points alone, as a journalist would.
import ./contests { Contest }
import ./countries { Country, country_count }

// One contest proves nothing, and an old one no longer matters.
pub const least_contests = 2
pub const contests_considered = 3

// Two countries are allies if each has given the other this many points a year, on average.
const ally_average = 8

// `points` is all that the members gave one another.
pub data Bloc { members: List<Country>, points: Int }

fn given(contests: [Contest], jury: Country, receiver: Country) -> Int {
  contests.sum(
    contest => Int(contest.points_given(jury, receiver) else panic("the contest is over"))
  )
}

fn are_allies(contests: [Contest], one: Country, other: Country) -> Bool {
  min(given(contests, one, other), given(contests, other, one)) >= ally_average * contests.size
}

// Returns each group in which all are allies and that nobody else could join, the strongest first.
// A country can be in more than one.
pub fn find(contests: [Contest]) -> List<Bloc> {
  var blocs = List<Bloc>()
  if contests.size < least_contests { return blocs }

  for subset in 0..1 << country_count {
    members = Country.all.filter(country => (subset >> Int(country)) & 1 == 1)
    allied_with_all = Country.all.filter(country => {
      members.all(member => member == country or are_allies(contests, member, country))
    })

    if members.size < 2 or allied_with_all != members { continue }
    points = members.sum(jury => members.sum(receiver => given(contests, jury, receiver)))
    blocs.push(Bloc { members, points })
  }

  blocs.sorted_by(bloc => -bloc.points)
}

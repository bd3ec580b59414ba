// Helpers for setting a scene.
import ./ballots { Ballot, Mark }
import ./contests { Contest }
import ./countries { Country }
import ./deals { Deal, Kind, TopMark }
import ./seasons { Season }

// Returns a deal in which only the giver promises anything.
pub fn one_way(kind: Kind, giver: Country, partner: Country, gives: TopMark) -> Deal {
  Deal { giver, partner, gives, gets: 0, kind }
}

// Returns a ballot that gives this mark to this country.
pub fn giving(jury: Country, receiver: Country, mark: Mark) -> Ballot {
  var ballot = Ballot.new(jury)
  ballot.award(receiver, mark)
  ballot
}

// Has each jury before this one announce a ballot that nobody has edited.
pub fn skip_to(edit contest: Contest, jury: Country) {
  while contest.next_jury() is some(next) and next != jury { contest.announce(Ballot.new(next)) }
}

// Plays out the contest. Each jury announces its ballot from this list, or else an unedited one.
pub fn finish_contest(edit season: Season, ballots: [Ballot] = []) {
  while season.contest.next_jury() is some(jury) {
    season.announce(ballots.first_where(ballot => ballot.jury == jury) else Ballot.new(jury))
  }
}

// Returns the start of a second year. In the first, the cheat took the victim's 12 and gave 1 back.
pub fn year_after_betrayal(seed: Int, years: Int, cheat: Country, victim: Country) -> Season {
  var season = Season.new(seed, years)
  season.agree(Deal { giver: cheat, partner: victim, gives: 12, gets: 12 })
  finish_contest(edit season, [giving(cheat, victim, 1), giving(victim, cheat, 12)])
  season.begin_next_year()
  season
}

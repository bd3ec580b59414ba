// Helpers for setting a scene.
import ./ballots { Ballot, Mark }
import ./contests { Contest }
import ./countries { Country }

// Returns a ballot that gives this mark to this country.
pub fn giving(jury: Country, receiver: Country, mark: Mark) -> Ballot {
  var ballot = Ballot.new(jury)
  ballot.award(receiver, mark)
  ballot
}

// Has each jury before this one announce a ballot that nobody has edited.
pub fn skip_to(edit contest: Contest, jury: Country) {
  while contest.next_jury() is some(next) and next != jury { contest.announce(Ballot.new(next)) }
}

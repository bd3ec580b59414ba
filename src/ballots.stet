// One jury's points. A ballot starts out valid and changes only by swaps, so even a draft that's
// half edited could be announced.
import ./countries { Country, country_count }

pub type Points = Int where 0 <= it <= 12
pub type Mark = Points where it is 12 | 10 | 8 | 6 | 4 | 2 | 1

// The marks that every jury gives, from the highest down.
pub const scale: [Mark; 7] = [12, 10, 8, 6, 4, 2, 1]

pub type Ballot { pub readonly jury: Country, points: [Points; country_count] }
  // A jury gives nothing to itself, and every mark exactly once.
  claim @points[Int(@jury)] == 0
  claim every mark in scale { @points.count(given => given == mark) == 1 }

// Returns a ballot to start from, with the other countries in no meaningful order.
pub fn Ballot.new(jury: Country) -> Ballot {
  claim result.jury == jury

  var points: [Points; country_count] = [0, 12, 10, 8, 6, 4, 2, 1]
  points.swap(0, Int(jury))
  Ballot { jury, points }
}

pub fn Ballot.points_for(self, country: Country) -> Points { @points[Int(country)] }

pub fn Ballot.receiver_of(self, mark: Mark) -> Country {
  claim @points_for(result) == mark and result != @jury

  Country.all[@points.find(mark) else panic("every mark is given")]
}

// Gives the mark to this country. Whoever held it gets the country's old mark.
pub fn Ballot.award(edit self, country: Country, mark: Mark) {
  require country != @jury
  claim @jury == old @jury and @points_for(country) == mark
  claim every other: Country {
    had = (old self).points_for(other)
    other == country or had == mark or @points_for(other) == had
  }

  holder = @receiver_of(mark)
  @points.swap(Int(country), Int(holder))
}

// Lists the other countries, from the highest mark down.
pub fn Ballot.ranking(self) -> List<Country> { scale.map(mark => @receiver_of(mark)) }

// Moves these countries to the top, in this order. The rest follow in the order that they had.
pub fn Ballot.put_first(edit self, leaders: [Country]) {
  require not leaders.has(@jury), Set.of(leaders).size == leaders.size
  claim @jury == old @jury

  rest = @ranking().filter(country => not leaders.has(country))
  for place, country in leaders + rest { @award(country, scale[place]) }
}

// The spec's rule, in the words of the calls that the rest of the program makes.
pub proof fn every_mark_is_given_once(ballot: Ballot, mark: Mark) {
  claim ballot.points_for(ballot.jury) == 0
  claim Country.all.count(country => ballot.points_for(country) == mark) == 1
}

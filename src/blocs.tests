import ./ballots { Ballot }

// Plays a contest in which the first juries have these favorites, from the top down. All the other
// top marks go to the next three countries around a ring, which makes no allies.
fn contest_with(favorites: [List<Country>]) -> Contest {
  var contest = Contest.new(Country.all)
  for at, jury in Country.all {
    var ballot = Ballot.new(jury)
    ballot.put_first([1, 2, 3].map(step => Country.all[(at + step) % 8]))
    if favorites.get(at) is some(leaders) { ballot.put_first(leaders) }
    contest.announce(ballot)
  }

  contest
}

test "points have to flow both ways, and for more than a year" {
  one_way = contest_with([])
  mutual = contest_with([[:brisland], [:ardovia]])
  expect find([one_way, one_way]).is_empty()
  expect find([mutual]).is_empty()
  expect find([mutual, mutual]) == [Bloc { members: [:ardovia, :brisland], points: 48 }]
}

test "an average of 8 is enough, and less isn't" {
  twelve = contest_with([[:brisland], [:ardovia]])
  four = contest_with([[:brisland], [:calmora, :drevnia, :elvany, :fjorden, :ardovia]])
  expect find([twelve, four]).size == 1
  expect find([twelve, four, four]).is_empty()
}

test "a trio is one bloc, and not three pairs" {
  trio = contest_with([[:brisland, :calmora], [:ardovia, :calmora], [:ardovia, :brisland]])
  expect find([trio, trio]) == [Bloc { members: [:ardovia, :brisland, :calmora], points: 132 }]
}

test "a country with two allies who aren't allied joins the closer one" {
  chain = contest_with([[:brisland], [:calmora, :ardovia], [:brisland]])
  expect find([chain, chain]) == [Bloc { members: [:brisland, :calmora], points: 48 }]
}

test "a country whose closest ally is taken joins the next closest" {
  chain =
    contest_with([[:brisland], [:ardovia, :calmora], [:brisland, :drevnia], [:elvany, :calmora]])
  expect find([chain, chain]) == [
    Bloc { members: [:ardovia, :brisland], points: 48 },
    Bloc { members: [:calmora, :drevnia], points: 40 },
  ]
}

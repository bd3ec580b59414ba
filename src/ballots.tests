test "an award swaps two marks and leaves the rest" {
  var ballot = Ballot.new(:ardovia)
  ballot.award(:halveth, 12)
  expect ballot.ranking() == [:halveth, :calmora, :drevnia, :elvany, :fjorden, :galuria, :brisland]
}

test "countries that are put first push the rest down in order" {
  var ballot = Ballot.new(:ardovia)
  ballot.put_first([:galuria, :calmora])
  expect ballot.ranking() == [:galuria, :calmora, :brisland, :drevnia, :elvany, :fjorden, :halveth]
}

test "any edits leave each mark given once" (jury: Country, edits: List<(Country, u8)>) {
  var ballot = Ballot.new(jury)
  for (country, place) in edits {
    if country == jury { continue }
    if place < 7 { ballot.award(country, scale[place]) } else { ballot.put_first([country]) }
  }

  expect ballot.points_for(jury) == 0
  expect jury.others().map(other => ballot.points_for(other)).sorted() == [1, 2, 4, 6, 8, 10, 12]
}

import ./fixtures { giving }

// Plays a contest in which Ardovia and Brisland swap 12s, and Brisland really gives this mark.
fn play_swap(edit season: Season, mark: ballots.Mark) {
  season.agree(Deal { giver: :ardovia, partner: :brisland, gives: 12, gets: 12 })
  while season.contest.next_jury() is some(jury) {
    season.announce(match jury {
      :ardovia => giving(jury, :brisland, 12)
      :brisland => giving(jury, :ardovia, mark)
      else => Ballot.new(jury)
    })
  }
}

test "a betrayal goes on the record, and is remembered next year" (seed: Int) {
  var season = Season.new(seed, 2)
  play_swap(edit season, 1)
  expect season.record_of(:ardovia) is Record { kept: 1, betrayals: 0, .. }
  expect season.record_of(:brisland) is Record { kept: 0, betrayals: 1, .. }

  season.begin_next_year()
  expect season.contest.deals.is_empty() and season.contest.ballots.is_empty()
  expect season.trust.level(:ardovia, :brisland) == 20
  expect season.trust.level(:halveth, :brisland) == 45
  expect season.trust.level(:brisland, :ardovia) == 62
}

test "crowns add up over the years" {
  var season = Season.new(1, 2)
  play_swap(edit season, 12)
  season.begin_next_year()
  play_swap(edit season, 12)
  expect season.record_of(:brisland) == Record { crowns: 20, wins: 2, kept: 2 }
  expect season.record_of(:calmora) == Record { crowns: 14 }
  expect season.standings()[..2] == [:brisland, :calmora]
  expect season.years_left() == 0
}

test "a bloc forms in two years, and is forgotten once its points stop" {
  var season = Season.new(1, 5), is_bloc = List<Bool>()
  marks: List<ballots.Mark> = [12, 12, 12, 1, 1]
  for mark in marks {
    play_swap(edit season, mark)
    is_bloc.push(blocs.find(season.recent)
      .any(bloc => bloc.members.starts_with([:ardovia, :brisland])))
    if season.years_left() > 0 { season.begin_next_year() }
  }

  expect is_bloc == [false, true, true, true, false]
}

test "of two seasons that differ in one ballot, the cheat is trusted less and nobody else is" (
  seed: Int,
) {
  var season = Season.new(seed, 2)
  (jury, partner) = (season.contest.order[0], season.contest.order[1])
  season.agree(Deal { giver: jury, partner, gives: 10, gets: 10 })
  fair = after(season, giving(jury, partner, 10))
  foul = after(season, giving(jury, partner, 8))
  for holder in Country.all {
    expect fair.trust.level(holder, jury) == if holder == partner { 62 } else { 50 }
    expect foul.trust.level(holder, jury) == if holder == partner { 20 } else { 45 }
    expect jury.others().all(other => foul.trust.level(holder, other) == 50)
  }
}

import ./fixtures { finish_contest, giving, one_way, year_after_betrayal }

// Plays a contest in which Ardovia and Brisland swap 12s, and Brisland really gives this mark.
fn play_swap(edit season: Season, mark: ballots.Mark) {
  season.agree(Deal { giver: :ardovia, partner: :brisland, gives: 12, gets: 12 })
  finish_contest(edit season, [giving(:ardovia, :brisland, 12), giving(:brisland, :ardovia, mark)])
}

test "a betrayal goes on the record, and is remembered next year" (seed: Int) {
  var season = Season.new(seed, 2)
  play_swap(edit season, 1)
  expect season.record_of(:ardovia) is Record { kept: 1, betrayals: 0, .. }
  expect season.record_of(:brisland) is Record { kept: 0, betrayals: 1, .. }

  season.begin_next_year()
  expect season.contest.deals.is_empty() and season.contest.ballots.is_empty()
  expect season.trust.level(:ardovia, :brisland) == 20
  expect season.trust.level(:halveth, :brisland) == 45
  expect season.trust.level(:brisland, :ardovia) == 62
}

test "crowns add up over the years" {
  var season = Season.new(1, 2)
  play_swap(edit season, 12)
  season.begin_next_year()
  play_swap(edit season, 12)
  expect season.record_of(:brisland) == Record { crowns: 20, wins: 2, kept: 2 }
  expect season.record_of(:calmora) == Record { crowns: 14 }
  expect season.standings()[..2] == [:brisland, :calmora]
  expect season.years_left() == 0
}

test "a bloc forms in two years, and is forgotten once its points stop" {
  var season = Season.new(1, 5), is_bloc = List<Bool>()
  marks: List<ballots.Mark> = [12, 12, 12, 1, 1]
  for mark in marks {
    play_swap(edit season, mark)
    is_bloc.push(blocs.find(season.recent)
      .any(bloc => bloc.members.starts_with([:ardovia, :brisland])))
    if season.years_left() > 0 { season.begin_next_year() }
  }

  expect is_bloc == [false, true, true, true, false]
}

test "of two seasons that differ in one ballot, the cheat is trusted less and nobody else is" (
  seed: Int,
) {
  var season = Season.new(seed, 2)
  (jury, partner) = (season.contest.order[0], season.contest.order[1])
  season.agree(Deal { giver: jury, partner, gives: 10, gets: 10 })
  fair = after(season, giving(jury, partner, 10))
  foul = after(season, giving(jury, partner, 8))
  for holder in Country.all {
    expect fair.trust.level(holder, jury) == if holder == partner { 62 } else { 50 }
    expect foul.trust.level(holder, jury) == if holder == partner { 20 } else { 45 }
    expect jury.others().all(other => foul.trust.level(holder, other) == 50)
  }
}

test "payback is neither a betrayal nor a promise kept" (seed: Int) {
  var season = Season.new(seed, 1)
  [cheat, victim, ..] = season.contest.order
  season.agree(Deal { giver: cheat, partner: victim, gives: 12, gets: 12 })
  season.announce(giving(cheat, victim, 1))
  season.announce(giving(victim, cheat, 1))
  finish_contest(edit season)
  expect season.record_of(cheat) is Record { kept: 0, paybacks: 0, betrayals: 1, .. }
  expect season.record_of(victim) is Record { kept: 0, paybacks: 1, betrayals: 0, .. }
}

// Each country should get each of the eight turns about 50 times in 400 draws.
fn is_fair(orders: [Order]) -> Bool {
  orders.size == 400
    and Country.all.all(
      country => List
        .filled_by(8, turn => turn)
        .all(turn => 25 <= orders.count(order => order[turn] == country) <= 75)
    )
}

test "the first speaking order is a fair draw" {
  expect is_fair(List.filled_by(400, seed => Season.new(seed, 1).contest.order))
}

test "the order and the songs are drawn again each year, and the temperaments aren't" {
  first = Season.new(1, 401)
  var season = copy first, orders = List<Order>()
  while season.years_left() > 0 {
    (order, lineup) = (season.contest.order, copy season.lineup)
    finish_contest(edit season)
    season.begin_next_year()
    expect season.contest.order != order and season.lineup != lineup
    orders.push(season.contest.order)
  }

  expect is_fair(orders) and Set.of(orders).size > 390
  expect season.temperaments == first.temperaments
}

test "any country may have any temperament" {
  (country, temperament) = (each(Country.all), each(Temperament.all))
  expect List.filled_by(40, seed => Season.new(seed, 1).temperament_of(country)).has(temperament)
}

test "two delegations are loyal, three are shrewd and three are sly" (seed: Int) {
  season = Season.new(seed, 1)
  dealt = Country.all.map(country => season.temperament_of(country))
  expect Temperament.all.map(temperament => dealt.count(other => other == temperament)) == [2, 3, 3]
}

test "a loan moves the lender's name and record, and the borrower's as if there were no deal" (
  seed: Int,
) {
  (mark, level, kept, betrayals) = each((12, 74, 2, 0), (10, 74, 2, 0), (8, 32, 1, 1))
  var season = year_after_betrayal(seed, 3, cheat: :ardovia, victim: :brisland)
  season.agree(one_way(:loan, :brisland, :ardovia, 10))
  finish_contest(edit season, [giving(:brisland, :ardovia, mark)])
  expect season.trust.level(:ardovia, :brisland) == level
  expect season.record_of(:brisland).kept == kept
  expect season.record_of(:brisland).betrayals == betrayals

  // The cheat's name mends from 20 as in any quiet year, and it has still kept no promise.
  expect season.trust.level(:brisland, :ardovia) == 30
  expect season.record_of(:ardovia) is Record { kept: 0, paybacks: 0, betrayals: 1, .. }
}

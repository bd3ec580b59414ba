import ./deals { TopMark, oversold_count }
import ./fixtures { giving, one_way, year_after_betrayal }

// Has the juries at these two turns swap 12s, and plays until the first of them is called. The
// partner gives `received` if it speaks earlier.
fn at_call(
  seed: Int,
  years: Int,
  turn: Int,
  partner_turn: Int,
  received: ballots.Mark,
) -> (Season, Deal) {
  var season = Season.new(seed, years)
  order = season.contest.order
  deal = Deal { giver: order[turn], partner: order[partner_turn], gives: 12, gets: 12 }
  season.agree(deal)
  for jury in order[..turn] {
    season.announce(
      if jury == deal.partner {
        giving(jury, deal.giver, received)
      } else {
        rival_ballot(season, jury)
      }
    )
  }

  (season, deal)
}

// Counts the seeds, out of 100, on which the jury breaks that deal.
fn breaks(years: Int, turn: Int, partner_turn: Int, received: ballots.Mark = 12) -> Int {
  var count = 0
  for seed in 0..100 {
    (season, deal) = at_call(seed, years, turn, partner_turn, received)
    count += Int(rival_ballot(season, deal.giver).points_for(deal.partner) < 12)
  }

  count
}

test "a jury that has collected its points cheats more than one that's waiting for them" {
  expect breaks(5, turn: 4, partner_turn: 3) > breaks(5, turn: 4, partner_turn: 5) + 10
}

test "juries cheat more when there's no next year" {
  expect breaks(1, turn: 4, partner_turn: 3) > breaks(5, turn: 4, partner_turn: 3) + 10
}

test "the last jury cheats more than an early one, as it knows who its competitors are" {
  expect breaks(5, turn: 7, partner_turn: 0) > breaks(5, turn: 1, partner_turn: 0)
}

test "a jury that was cheated pays it back" {
  expect breaks(5, turn: 4, partner_turn: 3, received: 1) == 100
}

test "only a close competitor is a threat" (seed: Int) {
  (season, deal) = at_call(seed, 5, 7, 0, 12)
  for singer in deal.giver.others() {
    // The last jury's own total is final, and each other country is still to get about its buzz.
    expected = season.contest.total(singer) + season.lineup.song_of(singer).buzz + 3
    is_close = (expected - season.contest.total(deal.giver)).abs() < 14
    expect (threat(season, deal.giver, singer) > 0) == is_close
  }
}

test "how much a jury fears a competitor depends on its own ambition" (seed: Int) {
  (season, deal) = at_call(seed, 5, 4, 0, 12)
  jury = deal.giver
  for singer in jury.others() {
    closeness = max(14 - (forecast(season, jury) - forecast(season, singer)).abs(), 0)
    expect threat(season, jury, singer) == closeness * season.temperament_of(jury).ambition
  }
}

test "a jury marks a close competitor down, and never up" {
  var marked_down = 0
  for seed in 0..20 {
    var season = Season.new(seed, 5)
    for jury in copy season.contest.order[..7] { season.announce(rival_ballot(season, jury)) }
    jury = season.contest.order[7]
    ballot = rival_ballot(season, jury)
    for close in jury.others().filter(singer => threat(season, jury, singer) > 0) {
      for safe in jury.others().filter(singer => threat(season, jury, singer) == 0) {
        gets_less = ballot.points_for(close) < ballot.points_for(safe)
        if season.lineup.liking(jury, close) <= season.lineup.liking(jury, safe) {
          expect gets_less
        } else {
          marked_down += Int(gets_less)
        }
      }
    }
  }

  expect marked_down > 0
}

test "a jury thinks less of a song from a country that it distrusts" (seed: Int) {
  season = year_after_betrayal(seed, 2, cheat: :ardovia, victim: :brisland)
  expect fondness(season, :brisland, :ardovia) == season.lineup.liking(:brisland, :ardovia) - 6
  expect fondness(season, :ardovia, :brisland) == season.lineup.liking(:ardovia, :brisland) + 2
}

test "a jury would pay to keep its word, unless it was cheated" (seed: Int) {
  (years, years_feared) = each((1, 0), (2, 1), (4, 3), (9, 3))
  (waiting, deal) = at_call(seed, years, 1, 2, 12)
  temperament = waiting.temperament_of(deal.giver)
  word = temperament.conscience + temperament.prudence * years_feared
  expect value_of_keeping(waiting, Deal { ..deal, gives: 8 }) == word + 25 * 12

  (paid, paid_deal) = at_call(seed, years, 1, 0, 12)
  expect value_of_keeping(paid, paid_deal) == word
  (cheated, cheated_deal) = at_call(seed, years, 1, 0, 10)
  expect value_of_keeping(cheated, cheated_deal) < 0
}

test "with no deals, the marks follow the jury's wishes" (jury: Country, wishes: [i8; 8]) {
  ballot = best_ballot(jury, values_for(jury, [], singer => wishes[Int(singer)], _ => 0))
  expect ballot.ranking().map(singer => wishes[Int(singer)]).reversed().is_sorted()
}

test "a promise is kept when it's worth more than the points that it moves" {
  // Lifting Halveth from 1 point to 8 moves 7 points away from songs that are liked 10 more.
  deal = Deal { giver: :ardovia, partner: :halveth, gives: 8, gets: 8 }
  (value, expected) = each((69, 1), (71, 8))
  values =
    values_for(:ardovia, [deal], singer => if singer == :halveth { 0 } else { 10 }, _ => value)
  expect best_ballot(:ardovia, values).points_for(:halveth) == expected
}

test "the player's draft breaks only the promises that it has to" (
  seed: Int,
  promised: [TopMark?; 7],
) {
  var season = Season.new(seed, 1)
  for at, partner in Country.ardovia.others() {
    if promised[at] is some(gives) {
      season.agree(Deal { giver: :ardovia, partner, gives, gets: 8 })
    }
  }

  promises = season.contest.deals_of(:ardovia)
  ballot = suggested_ballot(season, :ardovia)
  expect promises.count(deal => ballot.points_for(deal.partner) < deal.gives)
    == oversold_count(promises)
}

data Promise { gives: TopMark, is_cheat: Bool }

test "the player's draft drops its promises to cheats before any other" (
  seed: Int,
  promises: [Promise?; 7],
) {
  // The partners who speak after the player haven't cheated, whatever they mean to do.
  var season = Season.new(seed, 1)
  turn = each(4, 7)
  player = season.contest.order[turn]
  partners = season.contest.order.filter(country => country != player)
  var to_the_honest = List<Deal>()
  for at, partner in partners {
    promise = promises[at] else continue
    deal = Deal { giver: player, partner, gives: promise.gives, gets: 8 }
    season.agree(deal)
    if at >= turn or not promise.is_cheat { to_the_honest.push(deal) }
  }

  for at, partner in partners[..turn] {
    season.announce(giving(partner, player, if promises[at]?.is_cheat == true { 1 } else { 8 }))
  }

  ballot = suggested_ballot(season, player)
  for promised in [season.contest.deals, to_the_honest] {
    expect promised.count(deal => ballot.points_for(deal.partner) < deal.gives)
      == oversold_count(promised)
  }
}

test "with no promises, the player's draft follows its jury's taste" (seed: Int, player: Country) {
  season = Season.new(seed, 1)
  ranking = suggested_ballot(season, player).ranking()
  expect ranking.map(singer => -season.lineup.liking(player, singer)).is_sorted()
}

test "a jury weighs a loan or a favor like a promise to a partner who has paid" (seed: Int) {
  (paid, swap) = at_call(seed, each(1, 2, 5), 1, 0, 12)
  [before, jury, after, ..] = paid.contest.order
  deal = one_way(each(:loan, :favor), jury, each(before, after), 12)
  expect value_of_keeping(paid, deal) == value_of_keeping(paid, swap)
}

test "the player's draft keeps a loan before a promise to a cheat" (seed: Int) {
  var season = Season.new(seed, 2)
  [cheat, borrower, player, ..] = season.contest.order
  season.agree(Deal { giver: player, partner: cheat, gives: 12, gets: 12 })
  season.agree(one_way(:loan, player, borrower, 12))
  for jury in [cheat, borrower] { season.announce(giving(jury, player, 1)) }
  expect suggested_ballot(season, player).receiver_of(12) == borrower
}

test "the target of revenge gets 1 point, and the other marks follow the jury's wishes" (
  jury: Country,
  wishes: [i8; 8],
) {
  cheat = each(jury.others())
  ballot = revenge_ballot(jury, cheat, values_for(jury, [], singer => wishes[Int(singer)], _ => 0))
  expect ballot.points_for(cheat) == 1
  expect ballot.ranking()[..6].map(singer => wishes[Int(singer)]).reversed().is_sorted()
}

test "a jury takes revenge for a broken loan, and not for a kept one or a broken swap" (seed: Int) {
  (kind, mark) = (each(deals.Kind.swap, :loan), each(scale))
  var season = Season.new(seed, 2)
  [giver, jury, onlooker, ..] = season.contest.order
  season.agree(Deal {
    giver,
    partner: jury,
    gives: 10,
    gets: if kind == :swap { 8 } else { 0 },
    kind,
  })

  expect revenge_target(season.contest, jury) is none

  season.announce(giving(giver, jury, mark))
  expect revenge_target(season.contest, jury)
    == if kind == :loan and mark < 10 { giver } else { none }
  expect revenge_target(season.contest, onlooker) is none
}

test "the player's draft takes no revenge for a broken loan" (seed: Int) {
  var season = Season.new(seed, 2)
  [lender, player, ..] = season.contest.order
  season.agree(one_way(:loan, lender, player, 12))
  season.announce(giving(lender, player, 1))
  ranking = suggested_ballot(season, player).ranking()
  expect ranking.map(singer => -season.lineup.liking(player, singer)).is_sorted()
}

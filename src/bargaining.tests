const ordinary = Position {
  pays_first: true,
  is_last_year: false,
  partner_deal_count: 0,
  price_per_point: 45,
  is_sold_out: false,
}

const even = Deal { giver: :brisland, partner: :ardovia, gives: 10, gets: 10 }
const steep = Deal { ..even, gives: 12 }
const generous = Deal { ..even, gives: 8, gets: 12 }

expect objection(even, ordinary, 50) is none
expect objection(even, Position { ..ordinary, is_sold_out: true }, 100) == :sold_out

test "a good name, or paying first, buys better terms" {
  expect objection(steep, ordinary, 50) == :too_little
  expect objection(steep, ordinary, 62) is none
  expect objection(steep, Position { ..ordinary, pays_first: false }, 50) is none
}

test "a rival is wary of a busy partner, and of a late one in the last year" {
  expect objection(even, Position { ..ordinary, partner_deal_count: 2 }, 50) == :too_little
  expect objection(even, Position { ..ordinary, is_last_year: true }, 50) == :too_little
}

test "a known cheat can still deal by paying first" {
  expect objection(generous, ordinary, 24) == :distrusted
  expect objection(generous, Position { ..ordinary, pays_first: false }, 24) is none
}

test "a counteroffer is one that the rival would agree to" (seed: Int, deal: Deal) {
  season = Season.new(seed, 3)
  if refusal(season, deal) is none { expect counteroffer(season, deal) == deal }
  if counteroffer(season, deal) is some(counter) { expect refusal(season, counter) is none }
}

test "rivals deal without the player, and only sly ones oversell" (seed: Int, player: Country) {
  var season = Season.new(seed, 3)
  offers = open_dealing(edit season, player)
  for offer in offers {
    expect offer.giver == player and refusal(season, offer.flipped()) is none
  }

  finish_dealing(edit season, player)
  expect not season.contest.deals.is_empty()
  expect season.contest.deals_of(player).is_empty()
  for rival in player.others() {
    expect oversold_count(season.contest.deals_of(rival))
      <= Int(season.temperament_of(rival) == :sly)
  }
}

test "a partner's partner gets a better price" (seed: Int) {
  var season = Season.new(seed, 3)
  season.agree(Deal { ..even, partner: :calmora })
  to_a_stranger = price_per_point(season, :brisland, :ardovia)
  season.agree(Deal { ..even, giver: :calmora })
  expect price_per_point(season, :brisland, :ardovia) < to_a_stranger
}

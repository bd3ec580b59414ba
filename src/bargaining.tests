import ./fixtures { one_way, year_after_betrayal }

const ordinary = Position {
  pays_first: true,
  is_last_year: false,
  partner_deal_count: 0,
  price_per_point: 45,
  is_sold_out: false,
}

const even = Deal { giver: :brisland, partner: :ardovia, gives: 10, gets: 10 }
const steep = Deal { ..even, gives: 12 }
const generous = Deal { ..even, gives: 8, gets: 12 }

expect objection(even, ordinary, 50) is none
expect objection(even, Position { ..ordinary, is_sold_out: true }, 100) == :sold_out

test "a good name, or paying first, buys better terms" {
  expect objection(steep, ordinary, 50) == :too_little
  expect objection(steep, ordinary, 62) is none
  expect objection(steep, Position { ..ordinary, pays_first: false }, 50) is none
}

test "a rival is wary of a busy partner, and of a late one in the last year" {
  expect objection(even, Position { ..ordinary, partner_deal_count: 2 }, 50) == :too_little
  expect objection(even, Position { ..ordinary, is_last_year: true }, 50) == :too_little
}

test "a known cheat can still deal by paying first" {
  expect objection(generous, ordinary, 24) == :distrusted
  expect objection(generous, Position { ..ordinary, pays_first: false }, 24) is none
}

test "a counteroffer is one that the rival would agree to" (seed: Int, deal: Swap) {
  season = Season.new(seed, 3)
  if refusal(season, deal) is none { expect counteroffer(season, deal) == deal }
  if counteroffer(season, deal) is some(counter) { expect refusal(season, counter) is none }
}

test "rivals deal without the player, and only sly ones oversell" (seed: Int, player: Country) {
  var season = Season.new(seed, 3)
  offers = open_dealing(edit season, player)
  for offer in offers {
    expect offer.giver == player and refusal(season, offer.flipped()) is none
  }

  finish_dealing(edit season, player)
  expect not season.contest.deals.is_empty()
  expect season.contest.deals_of(player).is_empty()
  for rival in player.others() {
    expect oversold_count(season.contest.deals_of(rival))
      <= Int(season.temperament_of(rival) == :sly)
  }
}

test "a partner's partner gets a better price" (seed: Int) {
  var season = Season.new(seed, 3)
  season.agree(Deal { ..even, partner: :calmora })
  to_a_stranger = price_per_point(season, :brisland, :ardovia)
  season.agree(Deal { ..even, giver: :calmora })
  expect price_per_point(season, :brisland, :ardovia) < to_a_stranger
}

test "it's the victim who won't pay first, and not the cheat" {
  season = year_after_betrayal(each(0..8), 3, cheat: :ardovia, victim: :brisland)
  victim_pays_first = season.contest.speaks_before(:brisland, :ardovia)
  expect refusal(season, generous) == if victim_pays_first { :distrusted } else { none }
  expect refusal(season, Deal { ..generous, giver: :ardovia, partner: :brisland }) is none
}

test "a rival weighs who pays first, the year, and its partner's other deals" (seed: Int) {
  years = each(1, 2)
  var season = Season.new(seed, years)
  [first, second, third, fourth, ..] = season.contest.order
  season.agree(Deal { ..even, giver: second, partner: third })
  season.agree(Deal { ..even, giver: second, partner: fourth })
  deal = Deal { ..even, giver: first, partner: second }
  expect position_for(season, deal)
    is Position { pays_first: true, partner_deal_count: 2, is_sold_out: false, .. }
  expect position_for(season, deal.flipped())
    is Position { pays_first: false, partner_deal_count: 0, .. }
  expect position_for(season, deal).is_last_year == (years == 1)
  expect position_for(season, deal).price_per_point == price_per_point(season, first, second)
}

test "a sly rival does sell a mark twice, to a buyer who pays first" (seed: Int, deal: Swap) {
  var season = Season.new(seed, 3)
  first_buyer =
    deal.giver.others().first_where(other => other != deal.partner) else panic("there are seven")
  season.agree(Deal { ..deal, partner: first_buyer, gives: 12 })
  may_oversell = season.temperament_of(deal.giver) == :sly
    and season.contest.speaks_before(deal.partner, deal.giver)
  expect (refusal(season, Deal { ..deal, gives: 12 }) == :sold_out) == not may_oversell
}

test "points cost more for the season's leader, and less for a song that's liked" (seed: Int) {
  season = year_after_betrayal(seed, 3, cheat: :ardovia, victim: :brisland)
  for buyer in Country.halveth.others() {
    songs = 3 * season.lineup.song_of(:halveth).buzz - season.lineup.liking(:halveth, buyer) / 4
    surcharge = if season.standings()[0] == buyer { 10 } else { 0 }
    expect price_per_point(season, :halveth, buyer) == 44 + songs + surcharge
  }
}

fn all_terms(giver: Country, partner: Country) -> List<Deal> {
  top_marks.flat_map(gives => top_marks.map(gets => Deal { giver, partner, gives, gets }))
}

fn distance(one: Deal, other: Deal) -> Int {
  (one.gives - other.gives).abs() + (one.gets - other.gets).abs()
}

test "a rival counters whenever it can, with the nearest terms" (seed: Int, refused: Swap) {
  season =
    year_after_betrayal(seed, 3, cheat: refused.partner, victim: each(refused.partner.others()))
  acceptable =
    all_terms(refused.giver, refused.partner).filter(deal => refusal(season, deal) is none)
  expect counteroffer(season, refused).map(counter => distance(counter, refused))
    == acceptable.map(deal => distance(deal, refused)).min()

  // Of terms that are as near, it picks those in which it gives most.
  counter = counteroffer(season, refused) else return
  expect acceptable.all(
    deal => distance(deal, refused) > distance(counter, refused) or deal.gives <= counter.gives
  )
}

// Lists the deals that a rival could make now with any of these countries, and that suit both.
fn open_to(season: Season, rival: Country, partners: [Country]) -> List<Deal> {
  partners
    .filter(partner => partner != rival and season.contest.deal_between(rival, partner) is none)
    .flat_map(partner => all_terms(rival, partner))
    .filter(deal => refusal(season, deal) is none and refusal(season, deal.flipped()) is none)
}

test "before the meetings, each rival that's still free takes a partner if one suits" (
  seed: Int,
  player: Country,
) {
  var replay = year_after_betrayal(seed, 3, cheat: :ardovia, victim: :brisland)
  var season = copy replay
  offers = open_dealing(edit season, player).map(offer => offer.flipped())
  made = season.contest.deals + offers
  var taken = List<Country>()
  for rival in season.contest.order.filter(country => country != player) {
    free = Country.all.filter(country => country == player or not taken.has(country))
    choices = if taken.has(rival) { List<Deal>() } else { open_to(replay, rival, free) }
    sought = made.filter(deal => deal.giver == rival)
    expect sought.size == min(choices.size, 1) and sought.all(deal => choices.has(deal))
    for deal in sought {
      taken.extend([rival, deal.partner])
      if deal.partner != player { replay.agree(deal) }
    }
  }

  expect replay.contest.deals == season.contest.deals
}

test "after the meetings, each rival takes one more partner if one suits" (
  seed: Int,
  player: Country,
) {
  var replay = year_after_betrayal(seed, 3, cheat: :ardovia, victim: :brisland)
  _ = open_dealing(edit replay, player)
  var season = copy replay
  finish_dealing(edit season, player)
  made = copy season.contest.deals[replay.contest.deals.size..]
  for rival in season.contest.order.filter(country => country != player) {
    choices = open_to(replay, rival, player.others())
    sought = made.filter(deal => deal.giver == rival)
    expect sought.size == min(choices.size, 1) and sought.all(deal => choices.has(deal))
    for deal in sought { replay.agree(deal) }
  }

  expect replay.contest.deals == season.contest.deals
}

test "a rival settles on the fairest terms, with the partner who's worth most to it" (
  seed: Int,
  rival: Country,
) {
  season = Season.new(seed, 3)
  chosen = best_approach(season, rival, Country.all)
  for deal in open_to(season, rival, Country.all) {
    fair = fair_deal(season, rival, deal.partner) else panic("these terms suit both")
    expect min(worth(season, deal), worth(season, deal.flipped()))
      <= min(worth(season, fair), worth(season, fair.flipped()))
    expect chosen is some(best) and worth(season, fair) <= worth(season, best)
  }
}

test "a loan counts as a deal of both countries, and uses up only the lender's mark" (seed: Int) {
  var season = Season.new(seed, 3)
  [first, lender, borrower, ..] = season.contest.order
  season.agree(one_way(:loan, lender, borrower, 12))
  last = season.contest.order[7]
  for busy in [lender, borrower] {
    expect position_for(season, Deal { ..steep, giver: first, partner: busy }).partner_deal_count
      == 1
    expect position_for(season, Deal { ..steep, giver: busy, partner: last }).is_sold_out
      == (busy == lender)
  }
}

test "a rival takes a loan just when its buzz is higher, whatever its trust" (seed: Int) {
  season = year_after_betrayal(seed, 3, cheat: :ardovia, victim: :brisland)
  for rival in Country.ardovia.others() {
    is_stronger = season.lineup.song_of(rival).buzz > season.lineup.song_of(:ardovia).buzz
    expect loan_refusal(season, one_way(:loan, :ardovia, rival, 12).flipped())
      == if is_stronger { none } else { :too_little }
  }
}

test "a rival won't lend for distrust, then for overselling even if sly, and then for buzz" (
  seed: Int,
) {
  // The cheat is trusted at 45 by those who looked on, and Calmora at 50.
  var season = year_after_betrayal(seed, 3, cheat: :ardovia, victim: :brisland)
  for rival in Country.all[3..] {
    season.agree(Deal { ..steep, giver: rival, partner: :brisland })
    expect loan_refusal(season, one_way(:loan, rival, :ardovia, 12)) == :distrusted
    expect loan_refusal(season, one_way(:loan, rival, :calmora, 12)) == :sold_out

    is_weaker = season.lineup.song_of(rival).buzz < season.lineup.song_of(:calmora).buzz
    expect loan_refusal(season, one_way(:loan, rival, :calmora, 10))
      == if is_weaker { none } else { :too_little }
  }
}

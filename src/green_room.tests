import ./fixtures

fn generous(partner: Country) -> Deal { Deal { giver: :ardovia, partner, gives: 12, gets: 8 } }

test "meetings run out, and the player may oversell" (seed: Int) {
  var season = Season.new(seed, 5)
  var room = GreenRoom { offers: [], meetings_left: meetings_per_year }
  for partner in Country.all[1..5] {
    expect room.propose(edit season, generous(partner)) == :agreed
  }

  expect deals.oversold_count(season.contest.deals_of(:ardovia)) == 3
  expect room.propose(edit season, generous(:brisland)) fails Mistake.already_dealt
  expect room.propose(edit season, generous(:halveth)) fails Mistake.no_meetings
}

test "a counteroffer binds nobody until it's accepted, which happens once" {
  var season = Season.new(1, 5)
  var room = GreenRoom.open(edit season, :ardovia)
  greedy = Deal { giver: :ardovia, partner: :brisland, gives: 8, gets: 12 }
  :countered(_, counter) = room.propose(edit season, greedy) else panic("expected a counteroffer")
  expect season.contest.deals_of(:ardovia).is_empty()

  room.accept(edit season, :brisland)
  expect season.contest.deals_of(:ardovia) == [counter]
  expect room.meetings_left == 3
  expect room.accept(edit season, :brisland) fails Mistake.no_offer
}

test "repeating a rival's own offer accepts it, for free" (seed: Int) {
  var season = Season.new(seed, 5)
  var room = GreenRoom.open(edit season, :ardovia)
  for offer in copy room.offers { expect room.propose(edit season, offer) == :agreed }
  expect room.offers.is_empty() and room.meetings_left == meetings_per_year
}

test "a proposal that's turned down uses a meeting, and withdraws only that rival's offer" {
  var season = fixtures.year_after_betrayal(each(0..8), 3, cheat: :ardovia, victim: :brisland)
  var room = GreenRoom { offers: [generous(:brisland), generous(:calmora)], meetings_left: 1 }
  answer =
    room.propose(edit season, Deal { giver: :ardovia, partner: :brisland, gives: 8, gets: 12 })
  expect room.meetings_left == 0 and season.contest.deals.is_empty()
  match answer {
    :countered(_, counter) => expect room.offers == [generous(:calmora), counter]
    :refused(_) => expect room.offers == [generous(:calmora)]
    :agreed => panic("its victim gave a cheat the best terms")
  }

  // An offer can still be taken when the meetings have run out.
  expect room.propose(edit season, generous(:calmora)) == :agreed
}

test "a rival judges a proposal from its own side" (seed: Int, deal: Swap) {
  var season = fixtures.year_after_betrayal(seed, 3, cheat: deal.giver, victim: deal.partner)
  var room = GreenRoom { offers: [], meetings_left: 1 }
  reason = bargaining.refusal(season, deal.flipped())
  counter = bargaining.counteroffer(season, deal.flipped())
  match room.propose(edit season, deal) {
    :agreed => expect reason is none
    :countered(given, offer) => expect reason == given and counter == offer.flipped()
    :refused(given) => expect reason == given and counter is none
  }
}

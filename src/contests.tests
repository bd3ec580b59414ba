import ./ballots { scale }
import ./deals { top_marks }
import ./fixtures { giving, one_way, skip_to }

const swap_of_tens = Deal { giver: :ardovia, partner: :brisland, gives: 10, gets: 10 }

test "a promise is broken by fewer points, and kept by as many or more" {
  deal = Deal { ..swap_of_tens, gives: each(top_marks) }
  mark = each(scale)
  var contest = Contest.new(Country.all)
  contest.agree(deal)
  expect contest.outcome(deal) == :pending

  contest.announce(giving(:ardovia, :brisland, mark))
  expect contest.outcome(deal) == if mark < deal.gives { :betrayal } else { :kept }
  expect contest.outcome(deal.flipped()) == :pending
}

test "the second to break a deal is paying back, and the first is still a betrayer" {
  var contest = Contest.new(Country.all)
  contest.agree(swap_of_tens)
  contest.announce(giving(:ardovia, :brisland, 8))
  contest.announce(giving(:brisland, :ardovia, 1))
  expect contest.outcome(swap_of_tens) == :betrayal
  expect contest.outcome(swap_of_tens.flipped()) == :payback
}

test "collecting the points and then breaking the deal is a betrayal" {
  var contest = Contest.new(Country.all)
  contest.agree(swap_of_tens)
  contest.announce(giving(:ardovia, :brisland, 10))
  contest.announce(giving(:brisland, :ardovia, 8))
  expect contest.outcome(swap_of_tens.flipped()) == :betrayal
}

test "each side sees a deal as its own" {
  deal = Deal { giver: :calmora, partner: :elvany, gives: 12, gets: 8 }
  var contest = Contest.new(Country.all)
  contest.agree(deal)
  expect contest.deals_of(:calmora) == [deal]
  expect contest.deals_of(:elvany)
    == [Deal { giver: :elvany, partner: :calmora, gives: 8, gets: 12 }]
  expect contest.deals_of(:ardovia).is_empty()
}

test "countries that are level share a place" {
  var contest = Contest.new(Country.all)
  skip_to(edit contest, :calmora)
  expect Country.all.map(country => contest.total(country)) == [12, 12, 20, 16, 12, 8, 4, 2]
  expect Country.all.map(country => contest.place_of(country)) == [3, 3, 1, 2, 3, 6, 7, 8]
  expect contest.standings()[..2] == [:calmora, :drevnia]
}

test "a loan or a favor is a deal of both countries, and a promise of the giver alone" {
  deal = one_way(each(:loan, :favor), :calmora, :elvany, 10)
  var contest = Contest.new(Country.all)
  contest.agree(each(deal, deal.flipped()))
  expect contest.deals_of(:calmora) == [deal] and contest.promises_of(:calmora) == [deal]
  expect contest.deals_of(:elvany) == [deal.flipped()] and contest.promises_of(:elvany).is_empty()
}

test "breaking a loan or a favor is a betrayal, however little its receiver gave first" {
  deal = one_way(each(:loan, :favor), :brisland, :ardovia, 10)
  mark = each(scale)
  var contest = Contest.new(Country.all)
  contest.agree(deal)
  contest.announce(giving(:ardovia, :brisland, 1))
  contest.announce(giving(:brisland, :ardovia, mark))
  expect contest.outcome(deal) == if mark < 10 { :betrayal } else { :kept }
}

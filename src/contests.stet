// One year's contest: the speaking order, the deals and the ballots announced so far. Totals and
// outcomes aren't stored, so they can't disagree with the ballots.
import ./ballots { Ballot, Points }
import ./countries { Country, country_count }
import ./deals { Deal, Outcome }

pub type Order = [Country; country_count]
  where every country in Country.all { it.count(jury => jury == country) == 1 }

pub type Contest {
  pub readonly order: Order,
  pub readonly deals: List<Deal> = [],
  pub readonly ballots: List<Ballot> = [],
}
  // Juries speak once each, in the drawn order.
  claim @ballots.size <= country_count
  claim every turn, ballot in @ballots { ballot.jury == @order[turn] }
  // Two countries have at most one deal.
  claim every at, deal in @deals {
    every earlier in @deals[..at] { not earlier.joins(deal.giver, deal.partner) }
  }
  // What's announced is never taken back, and no deal is made or dropped after the first jury.
  claim every method { @order == old @order and @ballots.starts_with(old @ballots) }
  claim every method { (old @ballots).is_empty() or @deals == old @deals }

pub fn Contest.new(order: Order) -> Contest {
  claim result.order == order and result.deals.is_empty() and result.ballots.is_empty()
  claim every country: Country { result.total(country) == 0 }

  Contest { order }
}

// Returns a jury's place in the speaking order, from 0.
pub fn Contest.turn_of(self, jury: Country) -> Int {
  claim 0 <= result < country_count and @order[result] == jury
  claim every turn, other in @order { other != jury or turn == result }

  @order.find(jury) else panic("every country is in the order")
}

pub fn Contest.speaks_before(self, jury: Country, other: Country) -> Bool {
  claim every turn in 0..country_count {
    @order[turn] != other or result == @order[..turn].has(jury)
  }

  @turn_of(jury) < @turn_of(other)
}

pub fn Contest.next_jury(self) -> Country? { try @order.get(@ballots.size) }

// Lists the juries that speak after this one, in order.
pub fn Contest.juries_after(self, jury: Country) -> [Country] {
  // When this jury is called, they're all the others that haven't spoken.
  claim if @next_jury() == jury {
    every other: Country {
      result.has(other) == (other != jury and every ballot in @ballots { ballot.jury != other })
    }
  }

  prove every other: Country {
    @order[@turn_of(jury) + 1..].has(other) == (@turn_of(other) > @turn_of(jury))
  }

  @order[@turn_of(jury) + 1..]
}

// Returns a country's deals, each with that country as the giver.
pub fn Contest.deals_of(self, country: Country) -> List<Deal> {
  claim every partner: Country {
    (any deal in result { deal.partner == partner })
      == (@deal_between(country, partner) is not none)
  }

  prove every partner: Country { partner == country or country.others().has(partner) }
  country.others().filter_map(partner => @deal_between(country, partner))
}

pub fn Contest.deal_between(self, giver: Country, partner: Country) -> Deal? {
  claim (result is none) == every deal in @deals { not deal.joins(giver, partner) }
  claim if result is some(deal) {
    deal.giver == giver
      and deal.partner == partner
      and (@deals.has(deal) or @deals.has(deal.flipped()))
  }

  for deal in @deals {
    if deal.giver == giver and deal.partner == partner { return deal }
    if deal.giver == partner and deal.partner == giver { return deal.flipped() }
  }

  none
}

// Returns the deals in which a country has promised something, each with it as the giver.
pub fn Contest.promises_of(self, country: Country) -> List<Deal> {
  claim every deal in result {
    deal.has_promise() and @promise_to(country, deal.partner) == deal
  }

  country.others().filter_map(partner => @promise_to(country, partner))
}

// Returns their deal, unless the giver has promised nothing in it.
pub fn Contest.promise_to(self, giver: Country, partner: Country) -> Deal? {
  claim result
    == if @deal_between(giver, partner) is some(deal) and deal.gives >= 8 { deal } else { none }

  deal = try @deal_between(giver, partner)
  if deal.has_promise() { deal } else { none }
}

// Says that any deal that the earlier contest didn't have is a swap between two other countries.
pub spec fn Contest.adds_no_deal_for(self, country: Country, earlier: Contest) -> Bool {
  every deal in @deals {
    (deal.kind == :swap and deal.giver != country and deal.partner != country)
      or earlier.deals.has(deal)
  }
}

pub fn Contest.agree(edit self, deal: Deal) {
  require @ballots.is_empty(), @deal_between(deal.giver, deal.partner) is none
  claim @deals == old @deals + [deal] and @ballots.is_empty()

  // Both sides are held to these terms, and nobody else's deals change.
  claim @deal_between(deal.giver, deal.partner) == deal
  claim @deal_between(deal.partner, deal.giver) == deal.flipped()
  claim every one: Country, other: Country {
    deal.joins(one, other) or @deal_between(one, other) == (old self).deal_between(one, other)
  }

  @deals.push(deal)
}

pub fn Contest.announce(edit self, take ballot: Ballot) {
  require @next_jury() == ballot.jury
  claim @ballots == old @ballots + [old ballot] and @deals == old @deals

  // The receiver's total goes up by just what was announced.
  claim every country: Country {
    @total(country) == (old self).total(country) + (old ballot).points_for(country)
  }

  @ballots.push(ballot)
}

// Returns none if the jury hasn't spoken yet.
pub fn Contest.points_given(self, jury: Country, receiver: Country) -> Points? {
  claim (result is none) == (@turn_of(jury) >= @ballots.size)
  claim every ballot in @ballots { ballot.jury != jury or result == ballot.points_for(receiver) }

  ballot = try @ballots.get(@turn_of(jury))
  ballot.points_for(receiver)
}

// Judges the giver's promise.
pub fn Contest.outcome(self, deal: Deal) -> Outcome {
  // Nobody is judged on a promise that it didn't make.
  proved require deal.gives >= 8

  // It's marked broken exactly when the giver's jury has announced less than it promised.
  claim result.is_broken == @falls_short(deal)
  claim (result is :betrayal | :payback) == @falls_short(deal)
  claim (result == :pending) == every ballot in @ballots { ballot.jury != deal.giver }

  // It's only excused as payback if the partner spoke first, and fell short.
  claim (result == :payback)
    == (@falls_short(deal)
      and @falls_short(deal.flipped())
      and @speaks_before(deal.partner, deal.giver))

  // Breaking a loan or a favor is always a betrayal.
  claim deal.kind == :swap or result != :payback

  given = @points_given(deal.giver, deal.partner) else return :pending
  if given >= deal.gives { return :kept }
  if @speaks_before(deal.giver, deal.partner) { return :betrayal }
  received = @points_given(deal.partner, deal.giver) else panic("the partner spoke first")
  if received < deal.gets { :payback } else { :betrayal }
}

pub spec fn Contest.falls_short(self, deal: Deal) -> Bool {
  any ballot in @ballots {
    ballot.jury == deal.giver and ballot.points_for(deal.partner) < deal.gives
  }
}

pub spec fn Contest.has_betrayed(self, cheat: Country, victim: Country) -> Bool {
  @promise_to(cheat, victim) is some(deal) and @outcome(deal) == :betrayal
}

// Says that this country is a party to every loan and favor.
pub spec fn Contest.has_loans_only_with(self, country: Country) -> Bool {
  every deal in @deals {
    deal.kind == :swap or deal.giver == country or deal.partner == country
  }
}

// Says that the victim, speaking at this turn, has cause for revenge on the cheat. That's when an
// earlier ballot gave it less than the cheat's loan or favor to it.
pub spec fn Contest.calls_for_revenge(self, turn: Int, cheat: Country, victim: Country) -> Bool {
  @promise_to(cheat, victim) is some(deal) and deal.kind != :swap and any at, ballot in @ballots {
    at < turn and ballot.jury == cheat and ballot.points_for(victim) < deal.gives
  }
}

pub fn Contest.total(self, country: Country) -> Int {
  @ballots.sum(ballot => Int(ballot.points_for(country)))
}

// Returns a country's place, from 1. Countries that are level share the higher place.
pub fn Contest.place_of(self, country: Country) -> Int {
  claim 1 <= result <= country_count
  claim (result == 1) == every other: Country { @total(other) <= @total(country) }

  1 + Country.all.count(other => @total(other) > @total(country))
}

// Lists the countries from the leader down.
pub fn Contest.standings(self) -> List<Country> {
  Country.all.sorted_by(country => -@total(country))
}

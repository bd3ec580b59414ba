// The player's side of the dealing: the offers on the table, and the meetings that are left.
import ./bargaining { Refusal }
import ./commands { Mistake }
import ./contests { Contest }
import ./countries { Country }
import ./deals { Deal, Swap }
import ./seasons { Season }

pub const meetings_per_year = 4

// In each offer, the player is the giver.
pub type GreenRoom { pub readonly offers: List<Deal>, pub readonly meetings_left: Size }
  claim every offer in @offers { offer.kind == :swap }
  // A rival has one offer on the table at most, so its name says which terms are accepted.
  claim every at, offer in @offers {
    every earlier in @offers[..at] { earlier.partner != offer.partner }
  }

pub type Answer = agreed | countered(Refusal, Deal) | refused(Refusal)

pub spec fn GreenRoom.is_for(self, player: Country) -> Bool {
  every offer in @offers { offer.giver == player }
}

// Says that no offer is between two countries that already have a deal.
pub spec fn GreenRoom.is_open_in(self, contest: Contest) -> Bool {
  every offer in @offers {
    every deal in contest.deals { not deal.joins(offer.giver, offer.partner) }
  }
}

// Says that this rival has an offer on the table, and that these terms are at least as good for it.
pub spec fn GreenRoom.is_met_by(self, partner: Country, gives: Int, gets: Int) -> Bool {
  any offer in @offers {
    offer.partner == partner and offer.gives <= gives and gets <= offer.gets
  }
}

pub fn GreenRoom.open(edit season: Season, player: Country) -> GreenRoom {
  claim season.has_only_dealt_since(old season)
  claim season.contest.adds_no_deal_for(player, old season.contest)
  claim result.is_for(player) and result.meetings_left == 4
  claim result.is_open_in(season.contest)
  claim every offer in result.offers {
    not season.contest.speaks_before(offer.partner, player)
      or season.trust.level(offer.partner, player) >= 25
  }

  GreenRoom {
    offers: bargaining.open_dealing(edit season, player),
    meetings_left: meetings_per_year,
  }
}

// Spends a meeting on putting the player's terms to a rival. A counteroffer goes on the table, in
// place of any earlier offer of theirs.
pub fn GreenRoom.propose(edit self, edit season: Season, deal: Swap) -> Answer {
  proved require @is_for(deal.giver) and @is_open_in(season.contest)
  claim @is_for(deal.giver) and @is_open_in(season.contest)
  claim season.has_only_dealt_since(old season)
  claim if fails { identical(self, old self) and identical(season, old season) }

  // The player is bound just when the rival agrees, and then to the very terms that were proposed.
  claim if succeeds {
    season.contest.deals == old season.contest.deals + if result == :agreed { [deal] } else { [] }
  }

  // While there's a meeting left, no rival refuses terms that are as good for it as its own offer.
  claim if old @meetings_left > 0 and (old self).is_met_by(deal.partner, deal.gives, deal.gets) {
    succeeds and result == :agreed
  }

  // Its own judgment decides on any other terms, and it counters only with terms that it'd take.
  claim if succeeds and not (old self).is_met_by(deal.partner, deal.gives, deal.gets) {
    objection = bargaining.refusal(old season, deal.flipped())
    match result {
      :agreed => objection is none
      :refused(reason) => objection == reason
      :countered(reason, counter) =>
        objection == reason and bargaining.refusal(old season, counter.flipped()) is none
    }
  }

  // It uses a meeting, even if it's turned down, unless those terms were on the table.
  claim if succeeds {
    @meetings_left == old @meetings_left - Int(not (old @offers).has(deal))
  }

  // Every other rival's offer stands.
  claim every offer in old @offers { offer.partner == deal.partner or @offers.has(offer) }

  if season.contest.deal_between(deal.giver, deal.partner) is not none {
    fail Mistake.already_dealt
  }

  // Terms that are on the table are simply accepted.
  if @offers.has(deal) {
    @accept(edit season, deal.partner)
    return :agreed
  }

  if @meetings_left == 0 { fail Mistake.no_meetings }

  // A rival stands by its offer, so it doesn't weigh better terms afresh.
  is_better = @offers.any(offer => {
    offer.partner == deal.partner and deal.gives >= offer.gives and deal.gets <= offer.gets
  })

  objection = if is_better { none } else { bargaining.refusal(season, deal.flipped()) }

  @meetings_left -= 1
  @offers.retain(offer => offer.partner != deal.partner)
  reason = objection else {
    season.agree(deal)
    return :agreed
  }

  counter = bargaining.counteroffer(season, deal.flipped()) else return :refused(reason)
  @offers.push(counter.flipped())
  :countered(reason, counter.flipped())
}

// Spends a meeting on a loan to or from a rival. That ends its offer, and it makes no counteroffer.
pub fn GreenRoom.propose_loan(edit self, edit season: Season, loan: Deal) -> Answer {
  proved require loan.kind == :loan and @is_for(loan.giver) and @is_open_in(season.contest)
  claim @is_for(loan.giver) and @is_open_in(season.contest)
  claim season.has_only_dealt_since(old season)
  claim if fails { identical(self, old self) and identical(season, old season) }
  claim succeeds
    == (season.year < season.years
      and (old season).contest.deal_between(loan.giver, loan.partner) is none
      and not season.has_favor_between(loan.giver, loan.partner)
      and old @meetings_left > 0)

  // The rival's own judgment decides, whatever it had on the table, and the terms are the player's.
  claim if succeeds {
    result == match bargaining.loan_refusal(old season, loan.flipped()) {
      some(reason) => Answer.refused(reason)
      none => Answer.agreed
    }
  }

  claim if succeeds {
    season.contest.deals == old season.contest.deals + if result == :agreed { [loan] } else { [] }
  }

  // Either way, it uses a meeting and ends that rival's offer alone.
  claim if succeeds {
    @meetings_left == old @meetings_left - 1
      and @offers == (old @offers).filter(offer => offer.partner != loan.partner)
  }

  if season.years_left() == 0 { fail Mistake.no_later_year }
  if season.contest.deal_between(loan.giver, loan.partner) is not none {
    fail Mistake.already_dealt
  }

  if season.has_favor_between(loan.giver, loan.partner) { fail Mistake.favor_owed }
  if @meetings_left == 0 { fail Mistake.no_meetings }

  @meetings_left -= 1
  @offers.retain(offer => offer.partner != loan.partner)
  if bargaining.loan_refusal(season, loan.flipped()) is some(reason) { return :refused(reason) }
  season.agree(loan)
  :agreed
}

// Takes an offer from the table, which needs no meeting.
pub fn GreenRoom.accept(edit self, edit season: Season, partner: Country) {
  claim fails == every offer in old @offers { offer.partner != partner }
  claim if fails { identical(self, old self) and identical(season, old season) }
  claim season.has_only_dealt_since(old season) and @meetings_left == old @meetings_left

  // That rival's offer becomes a deal, and the others stand.
  claim if succeeds {
    any offer in old @offers {
      offer.partner == partner and season.contest.deals == old season.contest.deals + [offer]
    }
  }

  claim every offer in @offers { (old @offers).has(offer) and offer.partner != partner }
  claim every offer in old @offers { offer.partner == partner or @offers.has(offer) }

  at = @offers.find_where(offer => offer.partner == partner) else fail Mistake.no_offer
  season.agree(@offers.remove(at))
}

// Spends a meeting on making up with a rival that the player betrayed last year. Its offer stands.
pub fn GreenRoom.apologize(edit self, edit season: Season, player: Country, rival: Country) {
  grudge = season.trust.grudge(rival, player)
  if grudge == :unwronged { fail Mistake.no_betrayal }
  if grudge == :forgiven { fail Mistake.second_apology }
  if not season.trust.can_mend(rival, player) { fail Mistake.nothing_to_win }
  if @meetings_left == 0 { fail Mistake.no_meetings }

  @meetings_left -= 1
  season.apologize(player, rival)
}

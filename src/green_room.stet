// The player's side of the dealing: the offers on the table, and the meetings that are left.
import ./bargaining { Refusal }
import ./commands { Mistake }
import ./countries { Country }
import ./deals { Deal }
import ./seasons { Season }

pub const meetings_per_year = 4

// In each offer, the player is the giver.
pub type GreenRoom { pub readonly offers: List<Deal>, pub readonly meetings_left: Size }

pub type Answer = agreed | countered(Refusal, Deal) | refused(Refusal)

pub fn GreenRoom.open(edit season: Season, player: Country) -> GreenRoom {
  GreenRoom {
    offers: bargaining.open_dealing(edit season, player),
    meetings_left: meetings_per_year,
  }
}

// Spends a meeting on putting the player's terms to a rival. A counteroffer goes on the table, in
// place of any earlier offer of theirs.
pub fn GreenRoom.propose(edit self, edit season: Season, deal: Deal) -> Answer {
  if season.contest.deal_between(deal.giver, deal.partner) is not none {
    fail Mistake.already_dealt
  }

  // Terms that are on the table are simply accepted.
  if @offers.has(deal) {
    @accept(edit season, deal.partner)
    return :agreed
  }

  if @meetings_left == 0 { fail Mistake.no_meetings }

  @meetings_left -= 1
  @offers.retain(offer => offer.partner != deal.partner)
  reason = bargaining.refusal(season, deal.flipped()) else {
    season.agree(deal)
    return :agreed
  }

  counter = bargaining.counteroffer(season, deal.flipped()) else return :refused(reason)
  @offers.push(counter.flipped())
  :countered(reason, counter.flipped())
}

// Takes an offer from the table, which needs no meeting.
pub fn GreenRoom.accept(edit self, edit season: Season, partner: Country) {
  at = @offers.find_where(offer => offer.partner == partner) else fail Mistake.no_offer
  season.agree(@offers.remove(at))
}

// The favors that kept loans leave behind. One is on the books until it falls due or is lost.
import ./contests { Contest }
import ./countries { Country }
import ./deals { Deal, TopMark }
import ./songs { Lineup }

// A lender calls in its favor when its song has this many stars.
const least_buzz_to_collect = 3

// `year` is when the loan was kept.
pub data Favor { debtor: Country, lender: Country, points: TopMark, year: Int }
  where debtor != lender

pub fn Favor.joins(self, one: Country, other: Country) -> Bool {
  (@debtor == one and @lender == other) or (@debtor == other and @lender == one)
}

// Says whether it falls due in a new year that has these songs.
pub fn Favor.is_due(self, lineup: Lineup, is_last_year: Bool) -> Bool {
  is_last_year or lineup.song_of(@lender).buzz >= least_buzz_to_collect
}

// Returns the debtor's promise.
pub fn Favor.as_deal(self) -> Deal {
  Deal { giver: @debtor, partner: @lender, gives: @points, gets: 0, kind: :favor }
}

// Updates the books for a jury that has just spoken. It loses the favor of any debtor that it
// betrayed, and earns one for each loan that it kept.
pub fn hear(edit owed: List<Favor>, contest: Contest, lender: Country, year: Int) {
  for deal in contest.promises_of(lender) {
    outcome = contest.outcome(deal)
    if outcome == :betrayal {
      owed.retain(favor => favor.lender != lender or favor.debtor != deal.partner)
    } else if outcome == :kept and deal.kind == :loan {
      owed.push(Favor { debtor: deal.partner, lender, points: deal.gives, year })
    }
  }
}

// The favors that kept loans leave behind. One is on the books until it falls due or is lost.
import ./contests { Contest }
import ./countries { Country }
import ./deals { Deal, TopMark }
import ./songs { Lineup }

// A lender calls in its favor when its song has this many stars.
const least_buzz_to_collect = 3

// `year` is when the loan was kept.
pub data Favor { debtor: Country, lender: Country, points: TopMark, year: Int }
  where debtor != lender

pub fn Favor.joins(self, one: Country, other: Country) -> Bool {
  (@debtor == one and @lender == other) or (@debtor == other and @lender == one)
}

// Says whether it falls due in a new year that has these songs.
pub fn Favor.is_due(self, lineup: Lineup, is_last_year: Bool) -> Bool {
  is_last_year or lineup.song_of(@lender).buzz >= least_buzz_to_collect
}

// Returns the debtor's promise.
pub fn Favor.as_deal(self) -> Deal {
  Deal { giver: @debtor, partner: @lender, gives: @points, gets: 0, kind: :favor }
}

// Says that its lender promised its debtor just these points as a loan, and announced as many.
pub spec fn Favor.is_earned_in(self, contest: Contest) -> Bool {
  contest.deal_between(@lender, @debtor) is some(deal)
    and deal.kind == :loan
    and deal.gives == @points
    and contest.points_given(@lender, @debtor) is some(given)
    and given >= @points
}

// Says that its lender has betrayed its debtor.
pub spec fn Favor.is_forfeited_in(self, contest: Contest) -> Bool {
  contest.promise_to(@lender, @debtor) is some(deal) and contest.outcome(deal) == :betrayal
}

// Updates the books for a jury that has just spoken. It loses the favor of any debtor that it
// betrayed, and earns one for each loan that it kept.
pub fn hear(edit owed: List<Favor>, contest: Contest, lender: Country, year: Int) {
  claim every favor: Favor {
    owed.has(favor)
      == if favor.lender != lender {
        (old owed).has(favor)
      } else {
        ((old owed).has(favor) and not favor.is_forfeited_in(contest))
          or (favor.year == year and favor.is_earned_in(contest))
      }
  }

  owed.retain(favor => favor.lender != lender or not has_betrayed(contest, lender, favor.debtor))
  owed.append(Country.all.filter_map(debtor => earned(contest, lender, debtor, year)))
}

fn has_betrayed(contest: Contest, jury: Country, victim: Country) -> Bool {
  contest.promise_to(jury, victim).map(deal => contest.outcome(deal)) == :betrayal
}

fn earned(contest: Contest, lender: Country, debtor: Country, year: Int) -> Favor? {
  claim every favor: Favor {
    (result == favor)
      == (favor.lender == lender
        and favor.debtor == debtor
        and favor.year == year
        and favor.is_earned_in(contest))
  }

  deal = try contest.promise_to(lender, debtor)
  if deal.kind != :loan or contest.outcome(deal) != :kept { return none }
  Favor { debtor, lender, points: deal.gives, year }
}

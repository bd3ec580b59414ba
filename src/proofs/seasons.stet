// The rules of a season that compare two ballots, or two countries.
part of seasons

// All else equal, nobody trusts a jury more for breaking more. The worse ballot breaks every
// promise that the better one does, and its marks are otherwise free.
pub proof fn breaking_more_never_earns_trust(
  season: Season,
  better: Ballot,
  worse: Ballot,
  holder: Country,
) {
  require season.contest.next_jury() == better.jury, worse.jury == better.jury
  require every partner: Country {
    not breaks(season.contest, better, partner) or breaks(season.contest, worse, partner)
  }

  claim if after(season, better) returns fair and after(season, worse) returns foul {
    foul.trust.level(holder, worse.jury) <= fair.trust.level(holder, better.jury)
  }

  // That's still so after any apology that the ballots allow.
  claim if after(season, better) returns fair and after(season, worse) returns foul {
    foul.trust_after_apology(holder, worse.jury) <= fair.trust_after_apology(holder, better.jury)
  }

  if after(season, better) returns fair and after(season, worse) returns foul {
    level = season.trust.level(holder, better.jury)
    conduct = conduct_of(fair.contest, better.jury)
    worse_conduct = conduct_of(foul.contest, worse.jury)
    prove every at, outcome in worse_conduct {
      outcome == verdict(season.contest, worse, Country.all[at])
        and conduct[at] == verdict(season.contest, better, Country.all[at])
    }

    trust.betrayal_never_pays(holder, level, conduct, level, worse_conduct)
    trust.forgiven_betrayal_never_pays(holder, level, conduct, level, worse_conduct)
  }
}

spec fn Season.trust_after_apology(self, holder: Country, subject: Country) -> Int {
  @trust.grudge(holder, subject).level_after_apology(@trust.level(holder, subject))
}

spec fn breaks(contest: Contest, ballot: Ballot, partner: Country) -> Bool {
  contest.deal_between(ballot.jury, partner) is some(deal)
    and ballot.points_for(partner) < deal.gives
}

// Says what the next jury's ballot would make of its promise to this partner.
spec fn verdict(contest: Contest, ballot: Ballot, partner: Country) -> Outcome? {
  deal = try contest.promise_to(ballot.jury, partner)
  if not breaks(contest, ballot, partner) { return :kept }
  if contest.falls_short(deal.flipped()) { :payback } else { :betrayal }
}

fn after(season: Season, ballot: Ballot) -> Season {
  claim every partner: Country {
    conduct_of(result.contest, ballot.jury)[Int(partner)]
      == verdict(season.contest, ballot, partner)
  }

  var next = copy season
  next.announce(ballot)
  next
}

// More points always earn more crowns, and the same points earn the same.
pub proof fn crowns_follow_points(contest: Contest, one: Country, other: Country) {
  claim if contest.total(one) > contest.total(other) {
    prize(contest.place_of(one)) > prize(contest.place_of(other))
  }

  claim if contest.total(one) == contest.total(other) {
    prize(contest.place_of(one)) == prize(contest.place_of(other))
  }

  if contest.total(one) > contest.total(other) {
    prove contest.place_of(one) < contest.place_of(other)
  }
}

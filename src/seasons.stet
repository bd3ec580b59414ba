// A run of contests, and all that carries over from one year to the next.
part proofs/seasons

import random { Rng }
import ./ballots { Ballot }
import ./blocs
import ./contests { Contest, Order }
import ./countries { Country, country_count }
import ./deals { Deal, Outcome }
import ./favors { Favor }
import ./songs { Lineup }
import ./temperaments { Temperament, temperament_deck }
import ./trust { Conduct, Trust, grudge_for, revised }

pub type Years = Int where it >= 1

// The crowns that each place in a contest earns. The season goes to whoever has the most.
pub const crowns_by_place: [Int; country_count] = [10, 7, 5, 4, 3, 2, 1, 0]

// A country's results in the contests that are over.
pub data Record {
  crowns: Int = 0,
  wins: Int = 0,
  kept: Int = 0,
  paybacks: Int = 0,
  betrayals: Int = 0,
}

pub type Season {
  pub readonly years: Years,
  pub readonly year: Years = 1,
  pub readonly lineup: Lineup,
  pub readonly contest: Contest,
  pub readonly trust: Trust = Trust.new(),
  pub readonly recent: List<Contest> = [],  // the latest finished contests, for finding blocs
  pub readonly favors: List<Favor> = [],    // those that haven't fallen due
  records: [Record; country_count] = [Record {}; country_count],
  temperaments: [Temperament; country_count],
  rng: Rng,
}
  // Only a jury that speaks changes anyone's record, and only that or an apology changes any trust.
  claim every method except [announce] { @records == old @records }
  claim every method except [announce, apologize] { @trust == old @trust }
  // No favor is still waiting in the last year, and no loan is made that could leave one.
  claim @year <= @years
  claim @year < @years or @favors.is_empty()
  claim @year < @years or every deal in @contest.deals { deal.kind != :loan }
  // Favors come and go only when a jury speaks or a year begins.
  claim every method except [announce, begin_next_year] { @favors == old @favors }
  // A contest is the latest finished one from its last ballot until the next contest's.
  claim @contest.ballots.size < 8 or @recent.last() == @contest
  claim @contest.ballots.size == 8 or @recent.is_empty() == (@year == 1)
  claim every method { @contest.ballots.size == 8 or @recent == old @recent }
  // There's a grudge, held or forgiven, for just the betrayals in each jury's latest ballot.
  claim every victim: Country, cheat: Country {
    (@trust.grudge(victim, cheat) != :unwronged)
      == if @contest.turn_of(cheat) < @contest.ballots.size {
        @contest.has_betrayed(cheat, victim)
      } else {
        @recent.last() is some(last_year) and last_year.has_betrayed(cheat, victim)
      }
  }

pub fn Season.new(seed: Int, years: Years) -> Season {
  claim every holder: Country, subject: Country { result.trust.level(holder, subject) == 50 }
  claim every country: Country { result.record_of(country).crowns == 0 }

  var rng = random.new(seed)
  lineup = Lineup.draw(edit rng)
  contest = Contest.new(draw_order(edit rng))
  var temperaments = temperament_deck
  rng.shuffle(edit temperaments)
  Season { years, lineup, contest, temperaments, rng }
}

fn draw_order(edit rng: Rng) -> Order {
  var order = Country.all
  rng.shuffle(edit order)
  order  // allow(slow-guard): the check covers eight countries, once a year
}

pub spec fn Season.is_alike_but_for_trust(self, other: Season) -> Bool {
  identical(self, Season { ..other, trust: @trust })
}

// Says that nothing has been promised or announced, and that nobody has formed an opinion.
pub spec fn Season.is_untouched(self) -> Bool {
  @contest.deals.is_empty()
    and @contest.ballots.is_empty()
    and @favors.is_empty()
    and @trust == Trust.new()
}

// Says that new deals are all that can have changed. In particular, all trust is as it was.
pub spec fn Season.has_only_dealt_since(self, earlier: Season) -> Bool {
  identical(self, Season { ..earlier, contest: @contest })
    and @contest.deals.starts_with(earlier.contest.deals)
    and @contest.order == earlier.contest.order
    and @contest.ballots == earlier.contest.ballots
}

pub fn Season.years_left(self) -> Int { @years - @year }

pub fn Season.temperament_of(self, country: Country) -> Temperament { @temperaments[Int(country)] }

pub fn Season.with_temperament(self, country: Country, temperament: Temperament) -> Season {
  claim result.temperament_of(country) == temperament
  claim every other: Country {
    other == country or result.temperament_of(other) == @temperament_of(other)
  }

  var temperaments = @temperaments
  temperaments[Int(country)] = temperament
  Season { ..self, temperaments }
}

pub fn Season.record_of(self, country: Country) -> Record { @records[Int(country)] }

pub fn Season.has_favor_between(self, one: Country, other: Country) -> Bool {
  @favors.any(favor => favor.joins(one, other))
}

pub fn Season.agree(edit self, deal: Deal) {
  // Nobody can agree to a favor, which only `begin_next_year` makes.
  proved require deal.kind != :favor
  proved require if deal.kind == :loan {
    @year < @years and not @has_favor_between(deal.giver, deal.partner)
  }

  claim @has_only_dealt_since(old self) and @contest.deals == old @contest.deals + [deal]

  @contest.agree(deal)  // allow(slow-guard): a contest has at most one deal for each pair
}

pub fn Season.apologize(edit self, cheat: Country, victim: Country) {
  proved require @trust.can_mend(victim, cheat)
  claim @is_alike_but_for_trust(old self)
  claim @trust.has_only_forgiven_since(old @trust, victim, cheat)

  @trust.forgive(victim, cheat)
}

pub fn Season.announce(edit self, ballot: Ballot) {
  claim @contest.ballots == old @contest.ballots + [ballot]
  claim @contest.deals == old @contest.deals and @contest.order == old @contest.order

  // Trust in this jury is revised by what became of its promises, and no other trust changes.
  claim every holder: Country, subject: Country {
    was = (old @trust).level(holder, subject)
    @trust.level(holder, subject)
      == if subject == ballot.jury {
        revised(was, holder, conduct_of(@contest, subject))
      } else {
        was
      }
  }

  // So are the grudges against it, which is how its earlier betrayals lapse.
  claim every holder: Country, subject: Country {
    @trust.grudge(holder, subject)
      == if subject == ballot.jury {
        grudge_for((old @trust).level(holder, subject), holder, conduct_of(@contest, subject))
      } else {
        (old @trust).grudge(holder, subject)
      }
  }

  // If the jury betrays anyone, everyone trusts it less than before, unless they had no trust left.
  claim every victim: Country, holder: Country {
    if @contest.promise_to(ballot.jury, victim) is some(deal)
        and @contest.outcome(deal) == :betrayal {
      level = @trust.level(holder, ballot.jury)
      level < (old @trust).level(holder, ballot.jury) or level == 0
    }
  }

  // If the jury promised a country nothing, that country's trust moves as if they had no deal.
  claim every holder: Country {
    if @contest.deal_between(ballot.jury, holder) is some(deal) and deal.gives == 0 {
      conduct_of(@contest, ballot.jury)[Int(holder)] is none
    }
  }

  // The jury earns a favor for each loan that it kept, and loses one from each debtor that it
  // betrayed. No other favor comes or goes.
  claim every favor: Favor {
    @favors.has(favor)
      == if favor.lender != ballot.jury {
        (old @favors).has(favor)
      } else {
        ((old @favors).has(favor) and not favor.is_forfeited_in(@contest))
          or (favor.year == @year and favor.is_earned_in(@contest))
      }
  }

  // Crowns are earned once a year, when the last jury has spoken, by the place in that contest.
  claim every country: Country {
    earned = @record_of(country).crowns - (old self).record_of(country).crowns
    earned == if @contest.ballots.size == 8 { prize(@contest.place_of(country)) } else { 0 }
  }

  @contest.announce(ballot)
  @trust.hear(ballot.jury, conduct_of(@contest, ballot.jury))
  favors.hear(edit @favors, @contest, ballot.jury, @year)
  if @contest.next_jury() is none {
    add_results(edit @records, @contest)
    @recent = copy (@recent + [@contest]).last_items(blocs.contests_considered)
  }
}

// The crowns that the player is told of. It's written out again, so that a slip in
// `crowns_by_place` can't change the claims too.
pub spec fn prize(place: Int) -> Int {
  match place {
    1 => 10
    2 => 7
    3 => 5
    4 => 4
    5 => 3
    6 => 2
    7 => 1
    else => 0
  }
}

fn conduct_of(contest: Contest, jury: Country) -> Conduct {
  claim every partner: Country {
    result[Int(partner)] == contest.promise_to(jury, partner).map(deal => contest.outcome(deal))
  }

  var conduct: Conduct = [none; country_count]
  for partner in Country.all {
    conduct[Int(partner)] = contest.promise_to(jury, partner).map(deal => contest.outcome(deal))
  }

  conduct
}

fn add_results(edit records: [Record; country_count], contest: Contest) {
  claim every country: Country {
    records[Int(country)].crowns
      == (old records)[Int(country)].crowns + prize(contest.place_of(country))
  }

  for country in Country.all {
    place = contest.place_of(country)
    conduct = conduct_of(contest, country)
    edit record = records[Int(country)]
    record.crowns += crowns_by_place[place - 1]
    record.wins += Int(place == 1)
    record.kept += conduct.count(outcome => outcome == :kept)
    record.paybacks += conduct.count(outcome => outcome == :payback)
    record.betrayals += conduct.count(outcome => outcome == :betrayal)
  }
}

pub fn Season.begin_next_year(edit self) {
  require @contest.next_jury() is none, @years_left() > 0
  claim @year == old @year + 1 and @contest.ballots.is_empty()

  // A favor stays on the books until its lender has three stars or the last year comes. Then it
  // leaves them for good, and is its debtor's promise of the same points.
  claim every favor: Favor {
    @favors.has(favor) == ((old @favors).has(favor) and not @calls_in(favor))
  }

  claim every favor in old @favors {
    if @calls_in(favor) {
      @contest.deal_between(favor.debtor, favor.lender) == Deal {
        giver: favor.debtor,
        partner: favor.lender,
        gives: favor.points,
        gets: 0,
        kind: :favor,
      }
    }
  }

  // The year starts with no other deal.
  claim every deal in @contest.deals {
    any favor in old @favors { @calls_in(favor) and deal == favor.as_deal() }
  }

  @year += 1
  @lineup = Lineup.draw(edit @rng)
  @contest = Contest.new(draw_order(edit @rng))

  // A favor that falls due leaves the books, and is its debtor's promise before any dealing.
  is_last_year = @year == @years
  due = @favors.filter(favor => favor.is_due(@lineup, is_last_year))
  @favors.retain(favor => not favor.is_due(@lineup, is_last_year))
  for at, favor in due {
    invariant every earlier in due[..at] {
      @contest.deal_between(earlier.debtor, earlier.lender) == earlier.as_deal()
    }

    @contest.agree(favor.as_deal())  // allow(slow-guard): a pair has one favor at most
  }
}

// When a favor falls due, written out again so that a slip in `Favor.is_due` can't change the
// claims too.
spec fn Season.calls_in(self, favor: Favor) -> Bool {
  @lineup.song_of(favor.lender).buzz >= 3 or @year == @years
}

// Returns a country's place in the season, from 1. Countries level on crowns share the higher
// place.
pub fn Season.place_of(self, country: Country) -> Int {
  claim (result == 1)
    == every other: Country { @record_of(other).crowns <= @record_of(country).crowns }

  1 + @records.count(record => record.crowns > @record_of(country).crowns)
}

pub fn Season.standings(self) -> List<Country> {
  Country.all.sorted_by(country => @place_of(country))
}

// A run of contests, and all that carries over from one year to the next.
import random { Rng }
import ./ballots { Ballot }
import ./blocs
import ./contests { Contest, Order }
import ./countries { Country, country_count }
import ./deals { Deal }
import ./songs { Lineup }
import ./temperaments { Temperament, temperament_deck }
import ./trust { Conduct, Trust }

pub type Years = Int where it >= 1

// The crowns that each place in a contest earns. The season goes to whoever has the most.
pub const crowns_by_place: [Int; country_count] = [10, 7, 5, 4, 3, 2, 1, 0]

// A country's results in the contests that are over.
pub data Record { crowns: Int = 0, wins: Int = 0, kept: Int = 0, betrayals: Int = 0 }

pub type Season {
  pub readonly years: Years,
  pub readonly year: Years = 1,
  pub readonly lineup: Lineup,
  pub readonly contest: Contest,
  pub readonly trust: Trust = Trust.new(),
  pub readonly recent: List<Contest> = [],  // the latest finished contests, for finding blocs
  records: [Record; country_count] = [Record {}; country_count],
  temperaments: [Temperament; country_count],
  rng: Rng,
}

pub fn Season.new(seed: Int, years: Years) -> Season {
  var rng = random.new(seed)
  lineup = Lineup.draw(edit rng)
  contest = Contest.new(draw_order(edit rng))
  var temperaments = temperament_deck
  rng.shuffle(edit temperaments)
  Season { years, lineup, contest, temperaments, rng }
}

fn draw_order(edit rng: Rng) -> Order {
  var order = Country.all
  rng.shuffle(edit order)
  order  // allow(slow-guard): the check covers eight countries, once a year
}

pub fn Season.years_left(self) -> Int { @years - @year }

pub fn Season.temperament_of(self, country: Country) -> Temperament { @temperaments[Int(country)] }

pub fn Season.record_of(self, country: Country) -> Record { @records[Int(country)] }

pub fn Season.agree(edit self, deal: Deal) {
  @contest.agree(deal)  // allow(slow-guard): a contest has at most one deal for each pair
}

pub fn Season.announce(edit self, ballot: Ballot) {
  // If the jury betrays anyone, nobody trusts it more than before it spoke.
  claim every victim: Country, holder: Country {
    if @contest.deal_between(ballot.jury, victim) is some(deal)
        and @contest.outcome(deal) == :betrayal {
      @trust.level(holder, ballot.jury) <= (old @trust).level(holder, ballot.jury)
    }
  }

  @contest.announce(ballot)
  @trust.hear(ballot.jury, conduct_of(@contest, ballot.jury))
  if @contest.next_jury() is none {
    add_results(edit @records, @contest)
    @recent = copy (@recent + [@contest]).last_items(blocs.contests_considered)
  }
}

fn conduct_of(contest: Contest, jury: Country) -> Conduct {
  var conduct: Conduct = [none; country_count]
  for partner in Country.all {
    conduct[Int(partner)] = contest.deal_between(jury, partner).map(deal => contest.outcome(deal))
  }

  conduct
}

fn add_results(edit records: [Record; country_count], contest: Contest) {
  for country in Country.all {
    place = contest.place_of(country)
    conduct = conduct_of(contest, country)
    edit record = records[Int(country)]
    record.crowns += crowns_by_place[place - 1]
    record.wins += Int(place == 1)
    record.kept += conduct.count(outcome => outcome == :kept)
    record.betrayals += conduct.count(outcome => outcome == :betrayal)
  }
}

pub fn Season.begin_next_year(edit self) {
  require @contest.next_jury() is none, @years_left() > 0
  claim @trust == old @trust

  @year += 1
  @lineup = Lineup.draw(edit @rng)
  @contest = Contest.new(draw_order(edit @rng))
}

// Returns a country's place in the season, from 1. Countries level on crowns share the higher
// place.
pub fn Season.place_of(self, country: Country) -> Int {
  1 + @records.count(record => record.crowns > @record_of(country).crowns)
}

pub fn Season.standings(self) -> List<Country> {
  Country.all.sorted_by(country => @place_of(country))
}

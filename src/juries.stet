// How a computer delegation fills in its ballot. It puts a value on each point that each country
// might get and on each promise that it might keep, and announces the ballot that's worth the most.
import ./ballots { Ballot, Points, scale }
import ./contests { Contest }
import ./countries { Country, country_count }
import ./deals { Deal, Outcome }
import ./seasons { Season }
import ./trust { neutral }

// A competitor whose forecast total is this far from a jury's own is no threat to it.
const safe_gap = 14

// A scandal has blown over after about this many years.
const years_remembered = 3

// What a jury would pay for each point that's still to come to it.
const value_per_point_owed = 25

pub fn rival_ballot(season: Season, jury: Country) -> Ballot {
  claim result.jury == jury
  claim every player: Country {
    if season.contest.has_loans_only_with(player)
        and season.contest.has_defaulted_before(season.contest.ballots.size, player, jury) {
      result.points_for(player) == 1
    }
  }

  best_ballot(
    jury,
    season.contest.promises_of(jury),
    singer => fondness(season, jury, singer) - threat(season, jury, singer),
    deal => value_of_keeping(season, deal),
    snubbed: defaulter(season.contest, jury),
  )
}

// Returns the country that has broken a loan or a favor to this rival. Only the player can have, so
// there's one at most.
fn defaulter(contest: Contest, jury: Country) -> Country? {
  claim every player: Country {
    if contest.has_loans_only_with(player)
        and contest.has_defaulted_before(contest.ballots.size, player, jury) {
      result == player
    }
  }

  try Country.all.first_where(other => {
    contest.promise_to(other, jury) is some(deal)
      and deal.kind != :swap
      and contest.outcome(deal).is_broken
  })
}

// Returns the player's first draft. It keeps as many promises as it can, favoring partners who
// haven't cheated, and otherwise follows the jury's taste.
pub fn suggested_ballot(season: Season, jury: Country) -> Ballot {
  best_ballot(
    jury,
    season.contest.promises_of(jury),
    singer => season.lineup.liking(jury, singer),
    deal => if partners_half(season, deal).is_broken { 900_000 } else { 1_000_000 },
  )
}

// Guesses a country's final total from the live scoreboard, and its buzz for the juries to come.
fn forecast(season: Season, country: Country) -> Int {
  contest = season.contest
  juries_left = contest.order[contest.ballots.size..].count(jury => jury != country)
  contest.total(country) + juries_left * (season.lineup.song_of(country).buzz + 3)
}

fn fondness(season: Season, jury: Country, singer: Country) -> Int {
  season.lineup.liking(jury, singer) + (season.trust.level(jury, singer) - neutral) / 5
}

// Says how much a jury fears giving points to a competitor. The later it speaks, the more it
// believes the scoreboard.
fn threat(season: Season, jury: Country, singer: Country) -> Int {
  gap = (forecast(season, jury) - forecast(season, singer)).abs()
  certainty = 2 + season.contest.ballots.size
  max(safe_gap - gap, 0) * certainty * season.temperament_of(jury).ambition / 6
}

// The receiver of a loan or a favor has nothing to pay, so a jury treats it as having paid.
fn partners_half(season: Season, deal: Deal) -> Outcome {
  if deal.kind == :swap { season.contest.outcome(deal.flipped()) } else { :kept }
}

fn value_of_keeping(season: Season, deal: Deal) -> Int {
  temperament = season.temperament_of(deal.giver)
  good_name = temperament.prudence * min(season.years_left(), years_remembered)
  match partners_half(season, deal) {
    // A partner who speaks later can still hit back.
    :pending => temperament.conscience + good_name + value_per_point_owed * deal.gets
    :kept => temperament.conscience + good_name
    // Nobody blames a jury for paying back a cheat, and it would like to.
    :betrayal | :payback => -value_per_point_owed * deal.gets
  }
}

// What it's worth to a jury to give each country the mark at each place in the scale.
type Values = [[Int; 7]; country_count]

// Returns the ballot that's worth the most, of those that give any snubbed country 1 point.
fn best_ballot(
  jury: Country,
  deals: [Deal],
  per_point: fn(Country) -> Int,
  for_keeping: fn(Deal) -> Int,
  snubbed: Country? = none,
) -> Ballot {
  var values: Values = [[0; 7]; country_count]
  for singer in jury.others() {
    value = per_point(singer)
    for place, mark in scale { values[Int(singer)][place] = value * mark }
  }

  for deal in deals {
    value = for_keeping(deal)
    for place, mark in scale {
      if mark >= deal.gives { values[Int(deal.partner)][place] += value }
    }
  }

  var ballot = Ballot.new(jury)
  if snubbed is some(country) { ballot.award(country, 1) }
  best_from(ballot, 0, values, snubbed).0
}

// Tries every way to give the marks from this place down, of which there are at most 5,040, and
// leaves any snubbed country with the 1 that it has. Returns the best, and what those marks are
// worth.
fn best_from(ballot: Ballot, place: Int, values: Values, snubbed: Country?) -> (Ballot, Int) {
  claim result.0.jury == ballot.jury
  claim if snubbed is some(country) and ballot.points_for(country) == 1 {
    result.0.points_for(country) == 1
  }

  mark = scale.get(place) else return (ballot, 0)
  var best: (Ballot, Int)? = none
  for singer in Country.all {
    if not 0 < ballot.points_for(singer) <= mark { continue }
    if singer == snubbed and mark > 1 { continue }
    var tried = ballot
    tried.award(singer, mark)
    (finished, rest) = best_from(tried, place + 1, values, snubbed)
    value = values[Int(singer)][place] + rest
    if best is some((_, to_beat)) and value <= to_beat { continue }
    best = (finished, value)
  }

  best else panic("some country holds the mark")
}

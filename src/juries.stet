// How a computer delegation fills in its ballot. It puts a value on each point that each country
// might get and on each promise that it might keep, and announces the ballot that's worth the most.
// Revenge is the one thing that it doesn't weigh. A country that has broken a loan or a favor to it
// gets 1 point, and only the other marks go by value.
import ./ballots { Ballot, Mark, scale }
import ./contests { Contest }
import ./countries { Country, country_count }
import ./deals { Deal, Outcome }
import ./seasons { Season }
import ./trust { neutral }

// A competitor whose forecast total is this far from a jury's own is no threat to it.
const safe_gap = 14

// A scandal has blown over after about this many years.
const years_remembered = 3

// What a jury would pay for each point that's still to come to it.
const value_per_point_owed = 25

// What a kept promise is worth in the player's first draft. A ballot keeps three at most, and any
// three of these outweigh any two, so the draft keeps as many as it can. The gap between them
// decides which. Taste is worth a few thousand for a whole ballot, so it only breaks ties.
const draft_value_of_promise = 1_000_000
const draft_value_of_promise_to_cheat = 900_000

pub fn rival_ballot(season: Season, jury: Country) -> Ballot {
  claim result.jury == jury
  claim every player: Country {
    if season.contest.has_loans_only_with(player)
        and season.contest.calls_for_revenge(season.contest.ballots.size, player, jury) {
      result.points_for(player) == 1
    }
  }

  values = values_for(
    jury,
    season.contest.promises_of(jury),
    singer => fondness(season, jury, singer) - threat(season, jury, singer),
    deal => value_of_keeping(season, deal),
  )

  match revenge_target(season.contest, jury) {
    some(target) => revenge_ballot(jury, target, values)
    none => best_ballot(jury, values)
  }
}

// Returns the country that has broken a loan or a favor to this rival. Only the player can have, so
// there's one at most.
fn revenge_target(contest: Contest, jury: Country) -> Country? {
  claim every player: Country {
    if contest.has_loans_only_with(player)
        and contest.calls_for_revenge(contest.ballots.size, player, jury) {
      result == player
    }
  }

  try Country.all.first_where(other => {
    contest.promise_to(other, jury) is some(deal)
      and deal.kind != :swap
      and contest.outcome(deal).is_broken
  })
}

// Returns the player's first draft. It keeps as many promises as it can, favoring partners who
// haven't cheated, and otherwise follows the jury's taste. It takes no revenge.
pub fn suggested_ballot(season: Season, jury: Country) -> Ballot {
  values = values_for(
    jury,
    season.contest.promises_of(jury),
    singer => season.lineup.liking(jury, singer),
    deal => if partners_half(season, deal).is_broken {
      draft_value_of_promise_to_cheat
    } else {
      draft_value_of_promise
    },
  )

  best_ballot(jury, values)
}

// Guesses a country's final total from the live scoreboard, and its buzz for the juries to come.
fn forecast(season: Season, country: Country) -> Int {
  contest = season.contest
  juries_left = contest.order[contest.ballots.size..].count(jury => jury != country)
  contest.total(country) + juries_left * (season.lineup.song_of(country).buzz + 3)
}

fn fondness(season: Season, jury: Country, singer: Country) -> Int {
  season.lineup.liking(jury, singer) + (season.trust.level(jury, singer) - neutral) / 5
}

// Says how much a jury fears giving points to a competitor. The later it speaks, the more it
// believes the scoreboard.
fn threat(season: Season, jury: Country, singer: Country) -> Int {
  gap = (forecast(season, jury) - forecast(season, singer)).abs()
  certainty = 2 + season.contest.ballots.size
  max(safe_gap - gap, 0) * certainty * season.temperament_of(jury).ambition / 6
}

// The receiver of a loan or a favor has nothing to pay, so a jury treats it as having paid.
fn partners_half(season: Season, deal: Deal) -> Outcome {
  if deal.kind == :swap { season.contest.outcome(deal.flipped()) } else { :kept }
}

fn value_of_keeping(season: Season, deal: Deal) -> Int {
  temperament = season.temperament_of(deal.giver)
  good_name = temperament.prudence * min(season.years_left(), years_remembered)
  match partners_half(season, deal) {
    // A partner who speaks later can still hit back.
    :pending => temperament.conscience + good_name + value_per_point_owed * deal.gets
    :kept => temperament.conscience + good_name
    // Nobody blames a jury for paying back a cheat, and it would like to.
    :betrayal | :payback => -value_per_point_owed * deal.gets
  }
}

// What it's worth to a jury to give each country each mark. It's indexed by the country, and then
// by the mark's points.
type Values = [[Int; 13]; country_count]

fn values_for(
  jury: Country,
  deals: [Deal],
  per_point: fn(Country) -> Int,
  for_keeping: fn(Deal) -> Int,
) -> Values {
  var values: Values = [[0; 13]; country_count]
  for singer in jury.others() {
    value = per_point(singer)
    for mark in scale { values[Int(singer)][mark] = value * mark }
  }

  for deal in deals {
    value = for_keeping(deal)
    for mark in scale {
      if mark >= deal.gives { values[Int(deal.partner)][mark] += value }
    }
  }

  values
}

fn best_ballot(jury: Country, values: Values) -> Ballot {
  best_sharing(Ballot.new(jury), scale, values).0
}

// Gives the target 1 point, and shares out the six higher marks by value.
fn revenge_ballot(jury: Country, target: Country, values: Values) -> Ballot {
  var ballot = Ballot.new(jury)
  ballot.award(target, 1)
  best_sharing(ballot, scale[..6], values).0
}

// Tries every way to share these marks among the countries that hold them, of which there are at
// most 5,040. Returns the best ballot, and what those marks are worth in it.
fn best_sharing(ballot: Ballot, marks: [Mark], values: Values) -> (Ballot, Int) {
  require not marks.is_empty()
  claim result.0.jury == ballot.jury

  // Every other mark stays where it is.
  claim every country: Country {
    had = ballot.points_for(country)
    marks.any(mark => mark == had) or result.0.points_for(country) == had
  }

  mark = marks[0]
  if marks.size == 1 { return (ballot, values[Int(ballot.receiver_of(mark))][mark]) }

  var best: (Ballot, Int)? = none
  for singer in Country.all {
    if not marks.any(held => held == ballot.points_for(singer)) { continue }
    var tried = ballot
    tried.award(singer, mark)
    (finished, rest) = best_sharing(tried, marks[1..], values)
    value = values[Int(singer)][mark] + rest
    if best is some((_, to_beat)) and value <= to_beat { continue }
    best = (finished, value)
  }

  best else panic("some country holds the mark")
}

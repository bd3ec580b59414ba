import ./ballots { Mark, scale }
import ./fixtures { finish_contest, giving, one_way }
import ./seasons { Season }

// Returns the end of a first year, in which Ardovia lent Calmora 10 and gave it this mark.
fn after_loan(seed: Int, years: Int, given: Mark) -> Season {
  var season = Season.new(seed, years)
  season.agree(one_way(:loan, :ardovia, :calmora, 10))
  finish_contest(edit season, [giving(:ardovia, :calmora, given), giving(:calmora, :ardovia, 1)])
  season
}

const ten_owed = Favor { debtor: :calmora, lender: :ardovia, points: 10, year: 1 }

test "a kept loan leaves a favor of the points promised, and a broken one leaves none" (seed: Int) {
  given = each(scale)
  expect after_loan(seed, 3, given).favors == if given >= 10 { [ten_owed] } else { [] }
}

test "a kept swap leaves no favor" (seed: Int) {
  var season = Season.new(seed, 3)
  season.agree(Deal { giver: :ardovia, partner: :calmora, gives: 10, gets: 10 })
  finish_contest(edit season, [giving(:ardovia, :calmora, 12), giving(:calmora, :ardovia, 12)])
  expect season.favors.is_empty()
}

test "a favor falls due once, when its lender first has three stars or else in the last year" (
  seed: Int,
) {
  (years, repaid) = (each(2, 3, 6), each(1, 12))
  var season = after_loan(seed, years, 12), has_fallen_due = false
  while season.years_left() > 0 {
    season.begin_next_year()
    is_due =
      not has_fallen_due and (season.lineup.song_of(:ardovia).buzz >= 3 or season.year == years)
    has_fallen_due = has_fallen_due or is_due
    expect season.contest.deals
      == if is_due { [one_way(:favor, :calmora, :ardovia, 10)] } else { [] }

    // Whether it's repaid makes no difference, and nor does a low mark that breaks no promise.
    finish_contest(edit season, [giving(:ardovia, :calmora, 1), giving(:calmora, :ardovia, repaid)])
    expect season.favors == if has_fallen_due { [] } else { [ten_owed] }
  }

  expect has_fallen_due
}

test "a favor is lost by its lender's betrayal of the debtor, and by nothing else" {
  var losses = 0, paybacks = 0
  (partner, gives, gets) = (each(Country.calmora, :elvany), each(1, 12), each(1, 12))
  for seed in 0..30 {
    var season = after_loan(seed, 3, 10)
    season.begin_next_year()
    if season.favors.is_empty() { continue }
    season.agree(Deal { giver: :ardovia, partner, gives: 8, gets: 8 })
    finish_contest(edit season, [giving(:ardovia, partner, gives), giving(partner, :ardovia, gets)])

    is_payback = gives < 8 and gets < 8 and season.contest.speaks_before(partner, :ardovia)
    is_lost = partner == :calmora and gives < 8 and not is_payback
    expect season.favors == if is_lost { [] } else { [ten_owed] }
    season.begin_next_year()
    expect season.contest.deals.is_empty() == is_lost
    losses += Int(is_lost)
    paybacks += Int(is_payback)
  }

  expect (losses > 0) == (partner == :calmora and gives < 8)
  expect (paybacks > 0) == (gives < 8 and gets < 8)
}

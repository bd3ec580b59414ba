import random
import ./audit
import ./fixtures { giving, one_way, skip_to }

// Ardovia keeps its word to Brisland, which pockets the points and gives 1 back.
fn after_two_juries() -> Contest {
  var contest = Contest.new(Country.all)
  contest.agree(Deal { giver: :ardovia, partner: :brisland, gives: 10, gets: 12 })
  contest.announce(giving(:ardovia, :brisland, 12))
  contest.announce(giving(:brisland, :ardovia, 1))
  contest
}

test "the scoreboard marks the promises, and shows only juries that have spoken" {
  expect scoreboard(after_two_juries(), :ardovia) == """
         Scoreboard     Total  Ard   Bri
    1st  Calmora           20   10    10
    2nd  Drevnia           16    8     8
    3rd  Halveth           13    1    12
    4th  Brisland          12   12+    -
    4th  Elvany            12    6     6
    6th  Fjorden            8    4     4
    7th  Galuria            4    2     2
    8th  Ardovia (you)      1    -     1!
    (+ is a promise kept, and ! is a promise broken)

    """
}

test "a betrayal is reported with what was promised and what was given" {
  var contest = after_two_juries()
  skip_to(edit contest, :halveth)
  contest.announce(Ballot.new(:halveth))
  expect betrayals(contest, :ardovia) == """
    Betrayals
      Brisland promised Ardovia (you) 12, gave 1.
        It had already pocketed 12.

    """
}

test "a jury reads its marks from the lowest up, and then hears the verdict" {
  var season = Season.new(1, 1)
  (jury, partner) = (season.contest.order[0], season.contest.order[1])
  season.agree(Deal { giver: jury, partner, gives: 8, gets: 8 })
  season.announce(giving(jury, partner, 1))
  lines = announcement(season, [], jury)
  expect lines.starts_with("1st jury: {jury.title} (you)\n")
  expect lines.contains("\n  {partner.title} 1, ")
  expect lines.contains("\n  BROKEN: promised {partner.title} 8, gave 1.\n")
  expect lines.ends_with("You are 8th on 0.\n")
}

expect name_list([:elvany]) == "Elvany"
expect name_list([:ardovia, :elvany, :halveth]) == "Ardovia, Elvany and Halveth"

test "a bloc is shown with the average that its members trade" {
  var contest = Contest.new(Country.all)
  skip_to(edit contest, :halveth)
  contest.announce(Ballot.new(:halveth))
  expect voting_blocs([contest, contest], :ardovia) == """
    Voting blocs, over the last 2 years
      Chorus: Ardovia (you) + Brisland + Calmora + Drevnia,
        trading 10.0 points a vote

    """
}

// Returns what's said of Ardovia's breaking a swap of 10s with Brisland, which speaks next.
fn gossip_after(given: ballots.Mark, received: ballots.Mark, other_deals: [Deal] = []) -> Text {
  deal = Deal { giver: :ardovia, partner: :brisland, gives: 10, gets: 10 }
  var contest = Contest.new(Country.all)
  for agreed in [deal] + other_deals { contest.agree(agreed) }
  contest.announce(giving(:ardovia, :brisland, given))
  contest.announce(giving(:brisland, :ardovia, received))
  gossip(contest, deal)
}

test "the press says how the victim answered, and suggests a motive only if there's one" {
  expect gossip_after(8, 4) == "Brisland hit back with 4."
  expect gossip_after(2, 2) == "Brisland hit back with 2."
  expect gossip_after(8, 10)
    == "Brisland still paid up, with 10. Ardovia finished just 2 ahead of Brisland."
  expect gossip_after(8, 12) == "Brisland still paid up, with 12."

  deal = Deal { giver: :ardovia, partner: :calmora, gives: 10, gets: 8 }
  expect gossip_after(8, 4, [deal]) == "Brisland hit back with 4."
  expect gossip_after(8, 4, [deal, Deal { ..deal, partner: :elvany }])
    == "Brisland hit back with 4. Ardovia had sold more than it owned."
}

test "each country is shown with its own song, buzz and capital" (seed: Int, player: Country) {
  var season = Season.new(seed, 1)
  rows = programme(season, player).lines()[3..]
  for turn, jury in copy season.contest.order {
    song = season.lineup.song_of(jury)
    expect [jury.title, song.title, song.style].all(cell => rows[turn].contains(cell))
    expect rows[turn].count("*") == song.buzz
    season.announce(Ballot.new(jury))
    expect announcement(season, [], player).contains("This is {jury.capital} calling.")
  }

  expect winners(season, player)
    .contains(season.lineup.song_of(season.contest.standings()[0]).title)
}

// Plays a contest in which each member of the circle gives its top marks to the others, in order.
fn circle_voting(circle: [Country]) -> Contest {
  var contest = Contest.new(Country.all)
  for jury in Country.all {
    var ballot = Ballot.new(jury)
    if circle.has(jury) { ballot.put_first(circle.filter(member => member != jury)) }
    contest.announce(ballot)
  }

  contest
}

test "a bloc of any size fits the terminal" (seed: Int, player: Country) {
  // Six is the most who can give one another 8 on average.
  var rng = random.new(seed)
  circle = rng.sample(Country.all, each(2..=6))
  report = voting_blocs([circle_voting(circle), circle_voting(circle.reversed())], player)
  expect audit.too_wide(report) == []
  if circle.size == 6 {
    expect circle.all(member => report.lines()[1].contains(member.title))
  }
}

test "the press fits the terminal, whoever cheats whom" (
  deal: Deal,
  marks: [ballots.Mark; 8],
  player: Country,
) {
  var contest = Contest.new(Country.all)
  contest.agree(deal)
  for jury in Country.all {
    receiver = if jury == deal.partner { deal.giver } else { deal.partner }
    contest.announce(giving(jury, receiver, marks[Int(jury)]))
  }

  expect audit.too_wide(betrayals(contest, player) + scoreboard(contest, player)) == []
}

test "a broken loan or favor is marked and reported, and its receiver's points aren't" {
  (kind, words) = each((deals.Kind.loan, "It was a loan."), (deals.Kind.favor, "It was a favor."))
  var contest = Contest.new(Country.all)
  contest.agree(one_way(kind, :ardovia, :brisland, 10))
  contest.announce(giving(:ardovia, :brisland, 8))
  contest.announce(giving(:brisland, :ardovia, 10))
  expect score_cell(contest, contest.ballots[0], :brisland) == "8!"
  expect score_cell(contest, contest.ballots[1], :ardovia) == "10 "
  expect betrayals(contest, :elvany) == """
    Betrayals
      Ardovia promised Brisland 10, gave 8.
        {words} Ardovia finished just 2 ahead of Brisland.

    """
}

test "the receiver of a loan hears no verdict" {
  var season = Season.new(1, 2)
  [borrower, lender, ..] = season.contest.order
  season.agree(one_way(:loan, lender, borrower, 8))
  season.announce(giving(borrower, lender, each(1, 12)))
  expect not announcement(season, [], borrower).contains("promised")
}

test "a season that all eight share names them all, and fits the terminal" {
  // Each jury ranks the others around a ring, so every country gets every mark once.
  var season = Season.new(1, 1)
  for jury in copy season.contest.order {
    var ballot = Ballot.new(jury)
    ballot.put_first(List.filled_by(7, step => Country.all[(Int(jury) + 1 + step) % 8]))
    season.announce(ballot)
  }

  text = finale(season, :ardovia)
  expect text.replace("\n", " ").contains("The season goes to {name_list(Country.all)}.")
  expect audit.too_wide(text) == []
}

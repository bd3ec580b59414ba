// Whole seasons, whose printed text goes to the audit.
import ../audit
import ../ballots
import ../countries { Country }
import ../deals
import ../players { Strategy }
import ../scripts { play }

test "what's printed follows the rules, whatever the strategy" {
  session = players.play_season(each(0..8), 5, each(Strategy.all))
  audit.check(session.transcript(), session.game.player.title, 5)
}

test "what's printed follows the rules, whichever way each loan and favor ends" {
  var all = ""
  for seed in 8..40 {
    session = players.play_season(seed, 5, :banker)
    audit.check(session.transcript(), session.game.player.title, 5)
    all += session.transcript().replace("{session.game.player.title} (you)", "(you)")
  }

  events: List<Text> = [
    "(you) now owes",
    "now owes (you)",
    "(you) no longer owes",
    "no longer owes (you)",
    "Favor to",
    "Favor from",
    "It was a loan.",
    "It was a favor.",
  ]
  expect events.filter(event => not all.contains(event)) == []
}

test "what's printed follows the rules, however often the player cheats and apologizes" {
  session = players.play_season(each(0..8), 12, :penitent)
  audit.check(session.transcript(), session.game.player.title, 12)
  expect session.transcript().count("Flowers?") >= 5
}

test "what's printed follows the rules, even for a player who apologizes with no trust left" {
  // A rival takes a loan whatever its trust, so the same three can be betrayed year after year.
  year: List<Text> = [
    "lend b 8", "lend c 8", "lend d 8", "done", "skip", "give b 1", "give c 2", "give d 4",
    "announce", "skip", "",
  ]
  lines = (year + year + ["apologize b", "apologize c"] + year).repeat(3) + year
  var all = ""
  for seed in 0..8 {
    transcript = play(seed, 10, lines).transcript()
    audit.check(transcript, "Ardovia", 10)
    all += transcript
  }

  expect all.contains("Flowers?") and all.contains("An apology would win nothing back.")
}

// What a player might type in one year. Any of it may be refused.
data Antics {
  offers: List<(Country, deals.TopMark, deals.TopMark)>,
  lends: List<(Country, deals.TopMark)>,
  borrows: List<(Country, deals.TopMark)>,
  loans_first: Bool,
  accepts: List<Country>,
  apologies: List<Country>,
  gives: List<(Country, ballots.Mark)>,
  ranking: List<Country>,
  noise: Text,
}

test "what's printed follows the rules, whatever is typed" (
  seed: Int,
  player: Country,
  years: [Antics; 3],
) {
  var session = play(seed, 3, [], player)
  for antics in years {
    offers = antics.offers.map(((rival, gives, gets)) => "offer {rival.name} {gives} {gets}")
    loans = antics.lends.map(((rival, points)) => "lend {rival.name} {points}")
      + antics.borrows.map(((rival, points)) => "borrow {rival.name} {points}")
    dealing = antics.apologies.map(rival => "apologize {rival.name}")
      + (if antics.loans_first { loans + offers } else { offers + loans })
      + antics.accepts.map(rival => "accept {rival.name}")
    voting = antics.gives.map(((rival, mark)) => "give {rival.name} {mark}")
      + ["rank {antics.ranking.map(rival => rival.name).join(" ")}"]
    anything = dealing + voting + ["x{antics.noise}", "look", "season", "help"]
    session = session.then(anything + ["done", "look", "skip"] + anything)

    :voting(draft) = copy session.game.phase else panic("the player's jury wasn't called")
    session = session.then(["announce", "skip"])
    expect session.game.season.contest.ballots.has(draft)

    // Each of the player's deals was either proposed on those terms, or accepted by name.
    for deal in session.game.season.contest.deals_of(player) {
      match deal.kind {
        :swap => expect antics.offers.has((deal.partner, deal.gives, deal.gets))
          or antics.accepts.has(deal.partner)
        :loan if deal.has_promise() => expect antics.lends.has((deal.partner, deal.gives))
        :loan => expect antics.borrows.has((deal.partner, deal.gets))
        :favor => {}  // The audit traces it to a loan.
      }
    }

    session = session.then(["next"])
  }

  expect session.game.phase is :over
  audit.check(session.transcript(), player.title, 3)
}

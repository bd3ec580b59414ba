import ./audit
import ./players { Strategy }
import ./scripts { Session, play, to_next_year, to_the_draft, to_the_results }

test "a line that's refused says why, and costs nothing" {
  cases: List<(List<Text>, Text, Mistake)> = [
    ([], "ofer b 12 8", :unknown_command),
    ([], "offer x 12 8", :unknown_country),
    ([], "offer b twelve 8", :bad_offer),
    ([], "offer a 12 8", :own_country),
    ([], "accept c h", :bad_accept),
    ([], "accept a", :own_country),
    ([], "accept b", :no_offer),
    ([], "", :wrong_moment),
    ([], "give b 12", :wrong_moment),
    (["accept c"], "offer c 12 12", :already_dealt),
    (List.filled(4, "offer b 8 12"), "offer d 12 8", :no_meetings),
    (["done"], "accept c", :wrong_moment),
    ([], "lend c 6", :bad_loan),
    (["done"], "borrow b", :bad_loan),
    ([], "lend z 6", :unknown_country),
    (["done"], "lend a 12", :wrong_moment),
    (to_next_year, "borrow a 12", :own_country),
    (["lend c 10"] + to_next_year, "lend c 8", :no_later_year),
    (["lend c 10"], "offer c 12 12", :already_dealt),
    (["accept c"] + List.filled(4, "borrow b 8"), "lend c 12", :already_dealt),
    (List.filled(4, "borrow b 8"), "lend c 12", :no_meetings),
    (["borrow c 8"], "accept c", :no_offer),
    ([], "apologize", :bad_apology),
    (["done"], "apologize z c", :bad_apology),
    (["done"], "apologize z", :unknown_country),
    (["done"], "apologize a", :wrong_moment),
    ([], "apologize a", :own_country),
    ([], "apologize b", :no_betrayal),
    (to_the_draft, "give b", :bad_give),
    (to_the_draft, "give a 12", :own_country),
    (to_the_draft, "rank", :bad_rank),
    (to_the_draft, "rank b a", :own_country),
    (to_the_results, "skip", :wrong_moment),
  ]
  for (lines, line, mistake) in cases {
    before = play(3, 2, lines)
    refused = before.then([line])
    expect refused.last_reply() == "{mistake.message}\n" + before.game.prompt()
    expect refused.game.phase == before.game.phase
    expect refused.game.season.contest == before.game.season.contest
  }
}

test "every reason for refusing a line fits the terminal" {
  expect audit.too_wide(each(Mistake.all).message) == []
}

test "the prompt says what can be done next" {
  cases: List<(List<Text>, Text)> = [
    ([], "offer COUNTRY GIVE GET, lend, borrow (4 meetings left), accept, or done"),
    (
      List.filled(3, "offer b 8 12"),
      "offer COUNTRY GIVE GET, lend, borrow (1 meeting left), accept, or done",
    ),
    (List.filled(4, "offer b 8 12"), "accept COUNTRY, or done"),
    (to_next_year, "offer COUNTRY GIVE GET (4 meetings left), accept COUNTRY, or done"),
    (["done"], "Press Enter to call Calmora, or skip"),
    (["done", "", "", "", ""], "Press Enter to call Ardovia (you), or skip"),
    (to_the_draft, "give COUNTRY POINTS, rank COUNTRY..., or announce"),
    (to_the_draft + ["announce", "", ""], "Press Enter for the results"),
    (to_the_results, "Press Enter for year 2"),
  ]
  for (lines, expected) in cases { expect play(3, 2, lines).game.prompt() == "\n> {expected}\n" }
}

test "look, season and help show the tables that suit the moment" {
  headers: List<Text> = [
    "Buzz", "Trusts you", "Scoreboard", "Still to speak", "Draft", "Crowns", "At any time",
  ]
  cases: List<(List<Text>, Text, List<Text>)> = [
    ([], "look", ["Buzz", "Trusts you"]),
    (["done"], "look", ["Scoreboard"]),
    (to_the_draft, "look", ["Scoreboard", "Still to speak", "Draft"]),
    (to_the_draft, each("give b 12", "rank b"), ["Draft"]),
    (to_the_draft + ["announce"], "look", ["Scoreboard"]),
    (to_the_results, "look", ["Scoreboard", "Crowns"]),
    (to_the_draft, "season", ["Crowns"]),
    (to_the_draft, "help", ["At any time"]),
    (to_the_draft, "?", ["At any time"]),
  ]
  for (lines, line, expected) in cases {
    shown = play(3, 2, lines + [line]).last_reply()
    expect headers.filter(header => shown.contains(header)) == expected
  }
}

fn crowns(strategy: Strategy, seeds: [Int], years: Int) -> Int {
  seeds.sum(seed => {
    game = players.play_season(seed, years, strategy).game
    game.season.record_of(game.player).crowns
  })
}

test "over a season, honest dealing beats both keeping aloof and always cheating" {
  seeds = List.filled_by(20, seed => seed)
  expect crowns(:honest, seeds, 5) > crowns(each(:aloof, :greedy), seeds, 5) + 100
}

test "on the night, it pays a late speaker to collect favors and break its word" {
  seeds = List
    .filled_by(200, seed => seed)
    .filter(seed => Season.new(seed, 1).contest.turn_of(players.country_for(seed)) >= 6)
  expect crowns(:opportunist, seeds, 1) > crowns(:honest, seeds, 1) + seeds.size
}

test "a rival's record gives its temperament away" {
  var betrayals = [0; 3]
  for seed in 0..20 {
    game = players.play_season(seed, 5, :honest).game
    for rival in game.player.others() {
      betrayals[Int(game.season.temperament_of(rival))] += game.season.record_of(rival).betrayals
    }
  }

  [loyal, shrewd, sly] = betrayals
  expect 2 * loyal < shrewd and 2 * shrewd < sly
}

test "what's printed follows the rules, whatever the strategy" {
  session = players.play_season(each(0..8), 5, each(Strategy.all))
  audit.check(session.transcript(), session.game.player.title, 5)
}

test "what's printed follows the rules, whichever way each loan and favor ends" {
  var all = ""
  for seed in 8..40 {
    session = players.play_season(seed, 5, :banker)
    audit.check(session.transcript(), session.game.player.title, 5)
    all += session.transcript().replace("{session.game.player.title} (you)", "(you)")
  }

  events: List<Text> = [
    "(you) now owes",
    "now owes (you)",
    "(you) no longer owes",
    "no longer owes (you)",
    "Favor to",
    "Favor from",
    "It was a loan.",
    "It was a favor.",
  ]
  expect events.filter(event => not all.contains(event)) == []
}

test "what's printed follows the rules, however often the player cheats and apologizes" {
  session = players.play_season(each(0..8), 12, :penitent)
  audit.check(session.transcript(), session.game.player.title, 12)
  expect session.transcript().count("Flowers?") >= 5
}

// What a player might type in one year. Any of it may be refused.
data Antics {
  offers: List<(Country, deals.TopMark, deals.TopMark)>,
  lends: List<(Country, deals.TopMark)>,
  borrows: List<(Country, deals.TopMark)>,
  loans_first: Bool,
  accepts: List<Country>,
  apologies: List<Country>,
  gives: List<(Country, ballots.Mark)>,
  ranking: List<Country>,
  noise: Text,
}

test "what's printed follows the rules, whatever is typed" (
  seed: Int,
  player: Country,
  years: [Antics; 3],
) {
  var session = play(seed, 3, [], player)
  for antics in years {
    offers = antics.offers.map(((rival, gives, gets)) => "offer {rival.name} {gives} {gets}")
    loans = antics.lends.map(((rival, points)) => "lend {rival.name} {points}")
      + antics.borrows.map(((rival, points)) => "borrow {rival.name} {points}")
    dealing = antics.apologies.map(rival => "apologize {rival.name}")
      + (if antics.loans_first { loans + offers } else { offers + loans })
      + antics.accepts.map(rival => "accept {rival.name}")
    voting = antics.gives.map(((rival, mark)) => "give {rival.name} {mark}")
      + ["rank {antics.ranking.map(rival => rival.name).join(" ")}"]
    anything = dealing + voting + ["x{antics.noise}", "look", "season", "help"]
    session = session.then(anything + ["done", "look", "skip"] + anything)

    :voting(draft) = copy session.game.phase else panic("the player's jury wasn't called")
    session = session.then(["announce", "skip"])
    expect session.game.season.contest.ballots.has(draft)

    // Each of the player's deals was either proposed on those terms, or accepted by name.
    for deal in session.game.season.contest.deals_of(player) {
      match deal.kind {
        :swap => expect antics.offers.has((deal.partner, deal.gives, deal.gets))
          or antics.accepts.has(deal.partner)
        :loan if deal.has_promise() => expect antics.lends.has((deal.partner, deal.gives))
        :loan => expect antics.borrows.has((deal.partner, deal.gets))
        :favor => {}  // The audit traces it to a loan.
      }
    }

    session = session.then(["next"])
  }

  expect session.game.phase is :over
  audit.check(session.transcript(), player.title, 3)
}

test "a player whose only broken promise was payback did have its word tested" {
  shown = play(34, 1, ["offer d 12 8", "done", "skip", "give d 1", "announce", "skip"]).shown()
  expect shown.contains("Broken, as payback: promised Drevnia 12, gave 1.")
  expect shown.ends_with(", with clean hands.\n")
}

test "the memoirs give each rival's true temperament" (seed: Int) {
  session = players.play_season(seed, 1, :aloof)
  (game, transcript) = (session.game, session.transcript())
  for temperament in Temperament.all {
    line = transcript.lines().first_where(each => each.starts_with("  The {temperament.name}: "))
      else panic("no line")
    for country in Country.all {
      expect line.contains(country.title)
        == (country != game.player and game.season.temperament_of(country) == temperament)
    }
  }
}

test "a season that all eight share names them all, and fits the terminal" {
  // Each jury ranks the others around a ring, so every country gets every mark once.
  var season = Season.new(1, 1)
  for jury in copy season.contest.order {
    var ballot = Ballot.new(jury)
    ballot.put_first(List.filled_by(7, step => Country.all[(Int(jury) + 1 + step) % 8]))
    season.announce(ballot)
  }

  finale = Game { player: :ardovia, season, phase: :over }.finale()
  expect finale.replace("\n", " ").contains("The season goes to {name_list(Country.all)}.")
  expect finale.lines().filter(line => line.size > 80) == []
}

test "a player who's dealt sly gets no offer for a mark that it owes" {
  // Both of these seeds deal Ardovia sly.
  seed = each(81, 140)
  expect Season.new(seed, 2).temperament_of(:ardovia) == :sly
  expect play(seed, 2, ["borrow g 12"] + to_next_year)
    .last_reply()
    .contains("\n\nFavor to Galuria: you give 12.\n\n> offer")
}

test "a player who's dealt sly doesn't change whom the rivals are seen with" {
  expect play(140, 2, ["borrow g 12"] + to_next_year).last_reply().contains("""
    Calmora     before you         50%     1         1  Brisland
    Fjorden     before you         50%     2         1
    Galuria     before you         50%     3         0
    Brisland    before you         50%     2         0  Calmora
    """)
}

test "a season reads the same whichever temperament the player is dealt" {
  seed = each(0..24)
  player = players.country_for(seed)
  [loyal, shrewd, sly] = Temperament.all.map(dealt => {
    var game = Game.new(Season.new(seed, 4).with_temperament(player, dealt), player)
    opening = game.open_year()
    players.finish(Session { game, opening }, :banker).transcript()
  }) else panic("there are three")

  expect shrewd == loyal and sly == loyal
}

test "what's printed follows the rules, even for a player who apologizes with no trust left" {
  // A rival takes a loan whatever its trust, so the same three can be betrayed year after year.
  year: List<Text> = [
    "lend b 8", "lend c 8", "lend d 8", "done", "skip", "give b 1", "give c 2", "give d 4",
    "announce", "skip", "",
  ]
  lines = (year + year + ["apologize b", "apologize c"] + year).repeat(3) + year
  var all = ""
  for seed in 0..8 {
    transcript = play(seed, 10, lines).transcript()
    audit.check(transcript, "Ardovia", 10)
    all += transcript
  }

  expect all.contains("Flowers?") and all.contains("An apology would win nothing back.")
}

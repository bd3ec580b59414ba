// Mistakes, prompts, the tables for each moment and the player's temperament. The other tests that
// play the game are in play/, by subject.
import ./audit
import ./players
import ./scripts { Session, expect_in_order, play, to_next_year, to_the_draft, to_the_results }

test "a line that's refused says why, and costs nothing" {
  cases: List<(List<Text>, Text, Mistake)> = [
    ([], "ofer b 12 8", :unknown_command),
    ([], "offer x 12 8", :unknown_country),
    ([], "offer b twelve 8", :bad_offer),
    ([], "offer a 12 8", :own_country),
    ([], "accept c h", :bad_accept),
    ([], "accept a", :own_country),
    ([], "accept b", :no_offer),
    ([], "", :wrong_moment),
    ([], "give b 12", :wrong_moment),
    (["accept c"], "offer c 12 12", :already_dealt),
    (List.filled(4, "offer b 8 12"), "offer d 12 8", :no_meetings),
    (["done"], "accept c", :wrong_moment),
    ([], "lend c 6", :bad_loan),
    (["done"], "borrow b", :bad_loan),
    ([], "lend z 6", :unknown_country),
    (["done"], "lend a 12", :wrong_moment),
    (to_next_year, "borrow a 12", :own_country),
    (["lend c 10"] + to_next_year, "lend c 8", :no_later_year),
    (["lend c 10"], "offer c 12 12", :already_dealt),
    (["accept c"] + List.filled(4, "borrow b 8"), "lend c 12", :already_dealt),
    (List.filled(4, "borrow b 8"), "lend c 12", :no_meetings),
    (["borrow c 8"], "accept c", :no_offer),
    ([], "apologize", :bad_apology),
    (["done"], "apologize z c", :bad_apology),
    (["done"], "apologize z", :unknown_country),
    (["done"], "apologize a", :wrong_moment),
    ([], "apologize a", :own_country),
    ([], "apologize b", :no_betrayal),
    (to_the_draft, "give b", :bad_give),
    (to_the_draft, "give a 12", :own_country),
    (to_the_draft, "rank", :bad_rank),
    (to_the_draft, "rank b a", :own_country),
    (to_the_results, "skip", :wrong_moment),
  ]
  for (lines, line, mistake) in cases {
    before = play(3, 2, lines)
    refused = before.then([line])
    expect refused.last_reply() == "{mistake.message}\n" + before.game.prompt()
    expect refused.game.phase == before.game.phase
    expect refused.game.season.contest == before.game.season.contest
  }
}

test "a line of the wrong shape is answered with an example, and play goes on" {
  dealing: List<Text> = ["help", "sing", "offer c 12", "offer c 12 6", "accept"]
  voting: List<Text> = ["give b 7", "rank b brisland", "rank h, g", "announce"]
  bad_offer = "Write 'offer Calmora 12 10' to give 12 and get 10. Each must be 8, 10 or 12."
  expect_in_order(play(1, 1, dealing + to_the_draft + voting).shown(), [
    "{briefings.help}\n> offer",
    "\nThat's not a command. Type 'help' for the list.\n",
    "\n{bad_offer}\n",
    "\n{bad_offer}\n",
    "\nName one country, as in 'accept Calmora'.\n\n> offer COUNTRY GIVE GET (4 meetings left)",
    "\nThe songs are sung, and the lines are open to the juries.\n\n1st jury: Brisland\n",
    "\nWrite it as 'give Calmora 12'. The marks are 12, 10, 8, 6, 4, 2 and 1.\n",
    "\nName each country once, from the top down, as in 'rank Calmora Elvany'.\n",
    "\n  Drevnia 1, Calmora 2, Brisland 4, Elvany 6, Fjorden 8, Galuria 10...\n",
    "go to Halveth!\"\n  On top: Galuria 38, Elvany 32, Halveth 32. You are 7th on 9.\n",
  ])
}

test "every reason for refusing a line fits the terminal" {
  expect audit.too_wide(each(Mistake.all).message) == []
}

test "the prompt says what can be done next" {
  cases: List<(List<Text>, Text)> = [
    ([], "offer COUNTRY GIVE GET, lend, borrow (4 meetings left), accept, or done"),
    (
      List.filled(3, "offer b 8 12"),
      "offer COUNTRY GIVE GET, lend, borrow (1 meeting left), accept, or done",
    ),
    (List.filled(4, "offer b 8 12"), "accept COUNTRY, or done"),
    (to_next_year, "offer COUNTRY GIVE GET (4 meetings left), accept COUNTRY, or done"),
    (["done"], "Press Enter to call Calmora, or skip"),
    (["done", "", "", "", ""], "Press Enter to call Ardovia (you), or skip"),
    (to_the_draft, "give COUNTRY POINTS, rank COUNTRY..., or announce"),
    (to_the_draft + ["announce", "", ""], "Press Enter for the results"),
    (to_the_results, "Press Enter for year 2"),
  ]
  for (lines, expected) in cases { expect play(3, 2, lines).game.prompt() == "\n> {expected}\n" }
}

test "look, season and help show the tables that suit the moment" {
  headers: List<Text> = [
    "Buzz", "Trusts you", "Scoreboard", "Still to speak", "Draft", "Crowns", "At any time",
  ]
  cases: List<(List<Text>, Text, List<Text>)> = [
    ([], "look", ["Buzz", "Trusts you"]),
    (["done"], "look", ["Scoreboard"]),
    (to_the_draft, "look", ["Scoreboard", "Still to speak", "Draft"]),
    (to_the_draft, each("give b 12", "rank b"), ["Draft"]),
    (to_the_draft + ["announce"], "look", ["Scoreboard"]),
    (to_the_results, "look", ["Scoreboard", "Crowns"]),
    (to_the_draft, "season", ["Crowns"]),
    (to_the_draft, "help", ["At any time"]),
    (to_the_draft, "?", ["At any time"]),
  ]
  for (lines, line, expected) in cases {
    shown = play(3, 2, lines + [line]).last_reply()
    expect headers.filter(header => shown.contains(header)) == expected
  }
}

test "a player who's dealt sly gets no offer for a mark that it owes" {
  // Both of these seeds deal Ardovia sly.
  seed = each(81, 140)
  expect Season.new(seed, 2).temperament_of(:ardovia) == :sly
  expect play(seed, 2, ["borrow g 12"] + to_next_year)
    .last_reply()
    .contains("\n\nFavor to Galuria: you give 12.\n\n> offer")
}

test "a player who's dealt sly doesn't change whom the rivals are seen with" {
  expect play(140, 2, ["borrow g 12"] + to_next_year).last_reply().contains("""
    Calmora     before you         50%     1         1  Brisland
    Fjorden     before you         50%     2         1
    Galuria     before you         50%     3         0
    Brisland    before you         50%     2         0  Calmora
    """)
}

test "a season reads the same whichever temperament the player is dealt" {
  seed = each(0..24)
  player = players.country_for(seed)
  [loyal, shrewd, sly] = Temperament.all.map(dealt => {
    var game = Game.new(Season.new(seed, 4).with_temperament(player, dealt), player)
    opening = game.open_year()
    players.finish(Session { game, opening }, :banker).transcript()
  }) else panic("there are three")

  expect shrewd == loyal and sly == loyal
}

// The results of a contest, and the last lines of a season.
import ../countries { Country }
import ../players
import ../scripts { expect_in_order, play, to_next_year, to_the_results }
import ../temperaments { Temperament }

test "the memoirs give each rival's true temperament" (seed: Int) {
  session = players.play_season(seed, 1, :aloof)
  (game, transcript) = (session.game, session.transcript())
  for temperament in Temperament.all {
    line = transcript.lines().first_where(each => each.starts_with("  The {temperament.name}: "))
      else panic("no line")
    for country in Country.all {
      expect line.contains(country.title)
        == (country != game.player and game.season.temperament_of(country) == temperament)
    }
  }
}

test "a player whose only broken promise was payback did have its word tested" {
  shown = play(34, 1, ["offer d 12 8", "done", "skip", "give d 1", "announce", "skip"]).shown()
  expect shown.contains("Broken, as payback: promised Drevnia 12, gave 1.")
  expect shown.ends_with(", with clean hands.\n")
}

test "a season can end with no bloc, and no promise of the player's" {
  expect play(17, 2, to_next_year + ["done", "announce", "skip"]).last_reply().ends_with("""

    No voting bloc has held over the last 2 years.

    The memoirs come out, and show who you were dealing with.
      The loyal: Brisland and Halveth
      The shrewd: Calmora, Drevnia and Elvany
      The sly: Fjorden and Galuria

    The season goes to Ardovia.
    You finish 1st, and nobody ever had your word to test.

    """)
}

test "two countries can share a win, in a year with no betrayals" {
  expect_in_order(play(957, 1, ["accept b"] + to_the_results).last_reply(), [
    "\nDrevnia wins year 1 with \"Married to the Herring\"!",
    "\nElvany wins year 1 with \"Shine Like the Disco\"!\n",
    "\nNo betrayals this year. The press is inconsolable.\n",
    "\n1st  Drevnia            10     1              2          0",
    "\n1st  Elvany             10     1              2          0",
    "\n3rd  Halveth             5     0              2          0",
    "\nThe season goes to Drevnia and Elvany.\nYou finish 6th, with clean hands.\n",
  ])
}

test "rivals can form a chorus" {
  lines = ["accept g"] + to_next_year + ["accept g", "done", "announce", "skip"]
  expect play(135, 2, lines).last_reply().contains("""
    Voting blocs, over the last 2 years
      Chorus: Brisland + Calmora + Drevnia + Fjorden,
        trading 9.8 points a vote
      Trio: Elvany + Galuria + Halveth, trading 9.3 points a vote

    """)
}

test "the press notices a victim that still pays" {
  expect play(34, 1, ["accept d"] + to_the_results).last_reply().contains("""
    Betrayals
      Drevnia promised Ardovia (you) 8, gave 1.
        Ardovia still paid up, with 10.

    """)
}

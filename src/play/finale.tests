// The last lines of a season.
import ../countries { Country }
import ../players
import ../scripts { play }
import ../temperaments { Temperament }

test "the memoirs give each rival's true temperament" (seed: Int) {
  session = players.play_season(seed, 1, :aloof)
  (game, transcript) = (session.game, session.transcript())
  for temperament in Temperament.all {
    line = transcript.lines().first_where(each => each.starts_with("  The {temperament.name}: "))
      else panic("no line")
    for country in Country.all {
      expect line.contains(country.title)
        == (country != game.player and game.season.temperament_of(country) == temperament)
    }
  }
}

test "a player whose only broken promise was payback did have its word tested" {
  shown = play(34, 1, ["offer d 12 8", "done", "skip", "give d 1", "announce", "skip"]).shown()
  expect shown.contains("Broken, as payback: promised Drevnia 12, gave 1.")
  expect shown.ends_with(", with clean hands.\n")
}

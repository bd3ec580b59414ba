test "juries are called one at a time, and the show waits for the player's" (
  seed: Int,
  player: Country,
) {
  var game = start(seed, 1, player).0
  _ = game.respond("done")
  for turn, jury in copy game.season.contest.order {
    if jury == player {
      for line in ["", "skip", "done"] { expect game.respond(line).starts_with("You can't") }
      expect game.season.contest.ballots.size == turn
      _ = game.respond("announce")
    }

    expect game.season.contest.ballots.size == turn + 1
    expect game.respond("announce").starts_with("You can't")
    _ = game.respond("")
  }

  expect game.phase is :over
}

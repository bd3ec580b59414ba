import ./players { Strategy }

test "juries are called one at a time, and the show waits for the player's" (
  seed: Int,
  player: Country,
) {
  var game = start(seed, 1, player).0
  _ = game.respond("done")
  for turn, jury in copy game.season.contest.order {
    if jury == player {
      for line in ["", "skip", "done"] { expect game.respond(line).starts_with("You can't") }
      expect game.season.contest.ballots.size == turn
      _ = game.respond("announce")
    }

    expect game.season.contest.ballots.size == turn + 1
    expect game.respond("announce").starts_with("You can't")
    _ = game.respond("")
  }

  expect game.phase is :over
}

fn crowns(strategy: Strategy, seeds: [Int], years: Int) -> Int {
  seeds.sum(seed => {
    game = players.play(seed, years, strategy).0
    game.season.record_of(game.player).crowns
  })
}

test "over a season, honest dealing beats both keeping aloof and always cheating" {
  seeds = List.filled_by(20, seed => seed)
  expect crowns(:honest, seeds, 5) > crowns(each(:aloof, :greedy), seeds, 5) + 100
}

test "on the night, it pays a late speaker to collect favors and break its word" {
  seeds = List
    .filled_by(200, seed => seed)
    .filter(seed => Season.new(seed, 1).contest.turn_of(players.country_for(seed)) >= 6)
  expect crowns(:opportunist, seeds, 1) > crowns(:honest, seeds, 1) + seeds.size
}

test "a rival's record gives its temperament away" {
  var betrayals = [0; 3]
  for seed in 0..20 {
    game = players.play(seed, 5, :honest).0
    for rival in game.player.others() {
      betrayals[Int(game.season.temperament_of(rival))] += game.season.record_of(rival).betrayals
    }
  }

  [loyal, shrewd, sly] = betrayals
  expect 2 * loyal < shrewd and 2 * shrewd < sly
}

// How honest play and cheating fare, over many seasons.
import ../players { Strategy }
import ../seasons { Season }

fn crowns(strategy: Strategy, seeds: [Int], years: Int) -> Int {
  seeds.sum(seed => {
    game = players.play_season(seed, years, strategy).game
    game.season.record_of(game.player).crowns
  })
}

test "over a season, honest dealing beats both keeping aloof and always cheating" {
  seeds = List.filled_by(20, seed => seed)
  expect crowns(:honest, seeds, 5) > crowns(each(:aloof, :greedy), seeds, 5) + 100
}

test "on the night, it pays a late speaker to collect favors and break its word" {
  seeds = List
    .filled_by(200, seed => seed)
    .filter(seed => Season.new(seed, 1).contest.turn_of(players.country_for(seed)) >= 6)
  expect crowns(:opportunist, seeds, 1) > crowns(:honest, seeds, 1) + seeds.size
}

test "a rival's record gives its temperament away" {
  var betrayals = [0; 3]
  for seed in 0..20 {
    game = players.play_season(seed, 5, :honest).game
    for rival in game.player.others() {
      betrayals[Int(game.season.temperament_of(rival))] += game.season.record_of(rival).betrayals
    }
  }

  [loyal, shrewd, sly] = betrayals
  expect 2 * loyal < shrewd and 2 * shrewd < sly
}

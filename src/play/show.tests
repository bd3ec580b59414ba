// The show: calling the juries, and what the player sees and announces.
import ../countries { Country }
import ../juries
import ../scripts { play, to_the_draft, to_the_results }
import ../seasons { Season }

test "juries are called one at a time, and the show waits for the player's" (
  seed: Int,
  player: Country,
) {
  var game = play(seed, 1, ["done"], player).game
  for turn, jury in copy game.season.contest.order {
    if jury == player {
      for line in ["", "skip", "done"] { expect game.respond(line).starts_with("You can't") }
      expect game.season.contest.ballots.size == turn
      _ = game.respond("announce")
    }

    expect game.season.contest.ballots.size == turn + 1
    expect game.respond("announce").starts_with("You can't")
    _ = game.respond("")
  }

  expect game.phase is :over
}

test "each rival announces its own choice, and the player starts from its first draft" (
  seed: Int,
  player: Country,
) {
  game = play(seed, 1, to_the_results, player).game
  var replay = Season.new(seed, 1)
  for deal in game.season.contest.deals { replay.agree(deal) }
  for jury in game.season.contest.order {
    replay.announce(
      if jury == player {
        juries.suggested_ballot(replay, jury)
      } else {
        juries.rival_ballot(replay, jury)
      }
    )
  }

  expect game.season.contest == replay.contest
}

test "the player's edits are what its jury announces" {
  game = play(3, 2, to_the_draft + ["rank h g f e d c", "give b 12", "look", "announce"]).game
  expect game.season.contest.ballots.last()?.ranking()
    == [:brisland, :galuria, :fjorden, :elvany, :drevnia, :calmora, :halveth]
}

test "the three on top are taken alphabetically when more than three are level" {
  expect play(2942, 5, to_the_draft, player: :galuria)
    .last_reply()
    .contains("  On top: Calmora 14, Drevnia 14, Elvany 14. You are 1st on 14.\n")
}

test "the juries still to speak are shown above the draft, on the call and on look" {
  lines: List<Text> = ["accept e", "done", "skip"]
  expect play(5, 1, lines + each(List<Text>(), ["give b 12", "look"])).last_reply().contains("""
    (+ is a promise kept, and ! is a promise broken)

    Still to speak  Seen with
    Brisland        Calmora and Galuria
    Halveth         Calmora
    Drevnia         Elvany and Fjorden

    Draft  To
    """)
}

test "a player who speaks first sees every rival's partners, but not itself" {
  expect play(30, 1, ["accept c", "done"]).last_reply().contains("""
    "Port Amsel, may we have your points, please?"

    Still to speak  Seen with
    Fjorden         Elvany
    Galuria         Elvany
    Drevnia         Brisland and Halveth
    Brisland        Drevnia and Halveth
    Elvany          Fjorden and Galuria
    Halveth         Brisland and Drevnia
    Calmora

    Draft  To
    """)
}

test "a player who speaks last but one gets a table of one row" {
  for reply in play(1, 1, ["done", "skip", "look"], player: :halveth).replies[1..] {
    expect reply.contains(
      "\n\nStill to speak  Seen with\nElvany          Brisland and Calmora\n\nDraft  To"
    )
  }
}

test "a player who speaks last gets no table, and no extra line" {
  for reply in play(1, 1, ["done", "skip", "look"], player: :elvany).replies[1..] {
    expect reply.contains("! is a promise broken)\n\nDraft  To")
  }
}

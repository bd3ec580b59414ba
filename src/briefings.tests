import ./audit
import ./fixtures { giving, one_way }

const uneven = Deal { giver: :ardovia, partner: :calmora, gives: 12, gets: 8 }

test "deals and offers say who gives what, and overselling is pointed out" {
  var season = Season.new(3, 2)
  var room = GreenRoom.open(edit season, :ardovia)
  _ = room.propose(edit season, uneven)
  expect open_business(season.contest, room, :ardovia) == """
    Deal with Calmora: you give 12, they give 8.
    Offer from Halveth: you give 12, they give 10.
    Offer from Galuria: you give 12, they give 10.

    """

  room.accept(edit season, :galuria)
  expect open_business(season.contest, room, :ardovia) == """
    Deal with Calmora: you give 12, they give 8.
    Deal with Galuria: you give 12, they give 10.
    Offer from Halveth: you give 12, they give 10.
    You've sold more than you own, and must break 1 promise.

    """
}

test "the green room shows who has met, but not who has met the player" {
  var season = Season.new(3, 2)
  season.agree(uneven)
  season.agree(Deal { ..uneven, giver: :elvany })
  expect delegations(season, :ardovia) == """
    Green room  Speaks      Trusts you  Kept  Betrayed  Seen with
    Fjorden     before you         50%     0         0
    Calmora     before you         50%     0         0  Elvany
    Drevnia     before you         50%     0         0
    Halveth     before you         50%     0         0
    Galuria     before you         50%     0         0
    Brisland    after you          50%     0         0
    Elvany      after you          50%     0         0  Calmora

    """
}

test "a jury that has dealt with everyone still fits the terminal" (seed: Int) {
  var season = Season.new(seed, 1)
  [player, .., last] = season.contest.order
  for partner in last.others() { season.agree(Deal { ..uneven, giver: last, partner }) }
  table = still_to_speak(season.contest, player) else panic("the player speaks first")
  expect table.ends_with("{name_list(last.others().filter(other => other != player))}\n")
  expect audit.too_wide(table) == []
}

test "a reply gives the rival's reason, and a counteroffer says who gives what" {
  expect reply(:calmora, :agreed) == "Calmora: \"We have a deal. We never spoke.\"\n"
  expect reply(:calmora, :refused(:sold_out))
    == "Calmora: \"Those points are spoken for. No deal.\"\n"
  expect reply(:calmora, :refused(:distrusted)).contains("Not with your record.")
  expect reply(:calmora, :countered(:too_little, uneven))
    == "Calmora: \"That isn't worth our while. Say your 12 for our 8?\"\n"
}

test "any reply fits the terminal" (rival: Country, answer: Answer) {
  expect audit.too_wide(reply(rival, answer)) == []
}

test "the help gives the marks and the crowns that the game uses" {
  for numbers in [
    ballots.scale.map(mark => "{mark}"),
    seasons.crowns_by_place.map(crowns => "{crowns}"),
  ] {
    last = numbers.size - 1
    expect help.contains("{numbers[..last].join(", ")} and {numbers[last]}")
  }
}

test "loans and favors are listed among the deals, and noted in the draft if they're the player's" {
  var contest = Contest.new(Country.all)
  contest.agree(one_way(:favor, :halveth, :ardovia, 8))
  contest.agree(one_way(:loan, :ardovia, :elvany, 12))
  contest.agree(one_way(:loan, :drevnia, :ardovia, 12))
  contest.agree(Deal { ..uneven, gives: 8 })
  contest.agree(one_way(:favor, :ardovia, :brisland, 12))
  var season = Season.new(1, 2)
  expect open_business(contest, GreenRoom.open(edit season, :ardovia), :ardovia)
      .lines()
      .filter(line => not line.starts_with("Offer"))
    == [
      "Favor to Brisland: you give 12.",
      "Deal with Calmora: you give 8, they give 8.",
      "Loan from Drevnia: they give 12.",
      "Loan to Elvany: you give 12.",
      "Favor from Halveth: they give 8.",
      "You've sold more than you own, and must break 1 promise.",
    ]

  expect draft(contest, giving(:ardovia, :elvany, 12)) == """
    Draft  To        Total then  Your promise
       12  Elvany            12  keeps your 12; a loan
       10  Calmora           10  keeps your 8; they still owe you 8
        8  Drevnia            8
        6  Brisland           6  BETRAYAL: breaks your 12; a favor
        4  Fjorden            4
        2  Galuria            2
        1  Halveth            1
    You have 0 points.

    """
}

// Swapping points in the green room.
import ../audit
import ../bargaining
import ../countries { Country }
import ../deals { Deal }
import ../scripts { play, year_of_cheating }

// In seed 19, Calmora still offers 12 for 12 after these lines.
const four_deals: List<Text> = ["accept h", "accept d", "accept e", "accept b"]

test "a rival takes better terms than its offer, however many deals the player has made since" {
  expect play(19, 5, four_deals + ["offer c 12 10"]).last_reply() == """
    Calmora: "We have a deal. We never spoke."

    Deal with Brisland: you give 12, they give 10.
    Deal with Calmora: you give 12, they give 10.
    Deal with Drevnia: you give 12, they give 10.
    Deal with Elvany: you give 12, they give 10.
    Deal with Halveth: you give 12, they give 10.
    You've sold more than you own, and must break 4 promises.

    > offer COUNTRY GIVE GET, lend, borrow (3 meetings left), accept, or done

    """
}

test "a rival takes better terms than its counteroffer" {
  lines: List<Text> = ["offer f 10 12", "accept c", "accept h", "accept g", "offer f 12 10"]
  expect play(3, 5, lines[..4])
    .last_reply()
    .contains("Offer from Fjorden: you give 10, they give 10.")
  expect play(3, 5, lines).last_reply() == """
    Fjorden: "We have a deal. We never spoke."

    Deal with Calmora: you give 12, they give 10.
    Deal with Fjorden: you give 12, they give 10.
    Deal with Galuria: you give 12, they give 10.
    Deal with Halveth: you give 12, they give 10.
    You've sold more than you own, and must break 3 promises.

    > offer COUNTRY GIVE GET, lend, borrow (2 meetings left), accept, or done

    """
}

test "better terms need a meeting, and with none left the rival's offer stands" {
  lines =
    four_deals + ["offer f 8 12", "offer f 8 12", "offer g 8 12", "offer g 8 12", "offer c 12 10"]
  expect play(19, 5, lines).last_reply()
    == "There's no time for another meeting.\n\n> accept COUNTRY, or done\n"
  expect play(19, 5, lines + [each("accept c", "offer c 12 12")])
    .last_reply()
    .contains("Deal with Calmora: you give 12, they give 12.")
}

test "a rival takes any terms as good as its offer, and they don't make it oversell" (
  seed: Int,
  player: Country,
  accepts: List<Country>,
  haggled_with: [Country; 3],
) {
  haggling = haggled_with.map(rival => "offer {rival.name} 8 12")
  before = play(seed, 2, haggling + accepts.map(rival => "accept {rival.name}"), player)
  :dealing(room) = before.game.phase else panic("the show hasn't started")
  for offer in room.offers {
    for gives in deals.top_marks.filter(mark => mark >= offer.gives) {
      for gets in deals.top_marks.filter(mark => mark <= offer.gets) {
        (rival, deal) = (offer.partner, Deal { ..offer, gives, gets })
        agreed = before.then(["offer {rival.name} {gives} {gets}"])
        expect agreed.game.season.contest.deal_between(player, rival) == deal
        expect agreed.game.phase is :dealing(later)
          and later.meetings_left == room.meetings_left - Int(deal != offer)

        season = agreed.then(["done"]).game.season
        expect deals.oversold_count(season.contest.deals_of(rival))
          <= Int(season.temperament_of(rival) == :sly)
      }
    }
  }
}

test "a rival's refusal of a known cheat fits the terminal" {
  lines = ["offer b 12 8"] + year_of_cheating("b") + ["offer b 12 8"]
  reply = play(6, 2, lines).last_reply().lines()[0]
  expect reply.contains("Not with your record.")
  expect audit.too_wide(reply) == []
}

test "the rivals deal again when the player is done" (seed: Int, player: Country) {
  started = play(seed, 1, [], player)
  var expected = copy started.game.season
  bargaining.finish_dealing(edit expected, player)
  expect started.then(["done"]).game.season.contest.deals == expected.contest.deals
}

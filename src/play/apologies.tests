// Apologizing: when it can be done, and what it wins back.
import ../scripts {
  expect_in_order, play, to_next_year, to_the_draft, to_the_results, year_of_cheating,
}

test "an apology spends a meeting, and leaves the rival's offer on the table" {
  lines = ["accept f"] + year_of_cheating("f") + ["offer f 12 12", "apologize f"]
  expect play(5, 3, lines).last_reply() == """
    Fjorden: "Flowers? Well, it's a start."
    Fjorden now trusts you 40%.

    Offer from Galuria: you give 12, they give 10.
    Offer from Drevnia: you give 12, they give 12.
    Offer from Brisland: you give 8, they give 10.
    Offer from Fjorden: you give 12, they give 8.

    > offer COUNTRY GIVE GET, lend, borrow (2 meetings left), accept, or done

    """
  expect play(5, 3, lines + ["accept f"])
    .last_reply()
    .contains("Deal with Fjorden: you give 12, they give 8.")
}

test "the trust that an apology wins counts at once, and carries on into later years" {
  betrayal: List<Text> = ["accept d", "done", "give d 1", "announce", "skip"]
  lines = betrayal + ["", "offer d 12 10", "apologize d", "offer d 12 10", "look"] + to_next_year
  shown = play(2, 3, lines).shown()
  expect_in_order(shown, [
    "\nDrevnia     before you         20%",
    "\nDrevnia: \"Pay you first? Not with your record. No deal.\"\n",
    "\nDrevnia now trusts you 40%.\n",
    "\nDeal with Drevnia: you give 12, they give 10.\n",
    "\nGaluria     before you         45%",
    "\nDrevnia     before you         40%",
    "\nDrevnia     after you         52%",
  ])
}

test "each victim takes one apology, and the betrayals stay in the season's table" {
  lines: List<Text> = [
    "accept c", "accept g", "done", "skip", "give c 1", "give g 2", "announce", "skip", "",
  ]
  apologies: List<Text> = ["Apologize Cal", "apologize c", "apologize g"]
  expect_in_order(play(3, 2, lines + apologies).shown(), [
    "\nCalmora now trusts you 35%.\n\nYou have no deals, and no offers.\n",
    "\nYou've already apologized to them.\n\n> offer COUNTRY GIVE GET (3 meetings left)",
    "\nGaluria now trusts you 35%.\n",
    "(2 meetings left)",
  ])
  expect play(3, 2, lines + apologies + ["season"]).last_reply().cut('>').0
    == play(3, 2, lines + ["season"]).last_reply().cut('>').0
}

test "an apology can follow a deal, and each year's broken loan can have its own" {
  breach: List<Text> = ["done", "skip", "give h 8", "announce", "skip"]
  lines = ["lend h 10"] + breach + ["", "lend h 10", "apologize h"] + breach + ["", "apologize h"]
  shown = play(6, 3, lines).shown()
  expect_in_order(shown, [
    "\nHalveth now trusts you 40%.\n\nLoan to Halveth: you give 10.\n",
    "\nHalveth     after you          10%",
    "\nHalveth now trusts you 30%.\n",
  ])
}

test "a broken favor can be apologized for" {
  lines = ["borrow c 12"] + to_next_year + year_of_cheating("c") + ["apologize c"]
  shown = play(10, 5, lines).shown()
  expect_in_order(shown, ["It was a favor.", "\nCalmora now trusts you 40%.\n"])
}

test "an apology can take trust past 50, and a lost favor stays lost" {
  earlier = ["lend e 12"] + to_next_year + ["offer e 12 8"] + to_the_results
  lines = earlier + ["", "offer e 12 8"] + year_of_cheating("e") + ["apologize e"] + to_the_results
  shown = play(13, 4, lines).shown()
  (_, some(later)) = shown.cut_text("Elvany no longer owes") else panic("no favor was lost")
  expect_in_order(later, ["\nElvany      before you         44%", "\nElvany now trusts you 64%.\n"])
  expect not later.contains(" owes") and not later.contains("Favor")
}

test "payback calls for no apology" {
  lines = ["accept b"] + year_of_cheating("b") + ["apologize b"]
  expect_in_order(play(36, 2, lines).shown(), [
    "Broken, as payback: promised Brisland 12, gave 1.",
    "\nYou didn't betray them last year.\n",
  ])
}

test "an apology needs the next year's green room, no earlier apology, and last of all a meeting" {
  year = year_of_cheating("d")
  no_time: List<Text> = List.filled(4, "borrow b 8")
  cases: List<(List<Text>, Text, Text)> = [
    (year[..4], "d", "You can't do that just now."),
    (year[..5], "d", "You can't do that just now."),
    (year + to_the_draft, "d", "You can't do that just now."),
    (year + no_time, "b", "You didn't betray them last year."),
    (year + ["apologize d"] + no_time, "d", "You've already apologized to them."),
    (year + no_time, "d", "There's no time for another meeting."),
    (year + no_time + to_next_year, "d", "You didn't betray them last year."),
    (year + ["apologize d"] + to_next_year, "d", "You didn't betray them last year."),
  ]
  for (lines, rival, expected) in cases {
    reply = play(4, 3, ["accept d"] + lines + ["apologize {rival}"]).last_reply()
    expect reply.lines()[0] == expected
  }
}

test "a betrayal and an apology never win more trust than keeping the promise does" {
  // Brisland's trust is down to 20, and then the player betrays Calmora, and perhaps Brisland too.
  lines = ["offer b 12 8"] + year_of_cheating("b") + ["offer b 12 8", "offer c 12 8"] + to_the_draft
  fair = play(1, 5, lines + ["give c 2", "give b 12", "announce", "skip", ""]).shown()
  foul = play(1, 5, lines + ["give c 2", "give b 1", "announce", "skip", "", "apologize b"]).shown()
  expect_in_order(fair, ["=== Year 3", "\nBrisland    before you         15%"])
  expect_in_order(foul, [
    "=== Year 3",
    "\nBrisland    before you          0%",
    "\nBrisland now trusts you 15%.\n",
  ])
}

// In seed 0, these two years leave Brisland with no trust in the player.
const to_no_trust: List<Text> = (["offer b 12 8"] + year_of_cheating("b")).repeat(2)

test "an apology that gains less than 20 is still taken" {
  lines = to_no_trust + ["lend b 8"] + year_of_cheating("b") + ["apologize b", "apologize b"]
  expect_in_order(play(0, 4, lines).shown(), [
    "\nBrisland now trusts you 12%.\n",
    "\nYou've already apologized to them.\n\n> offer COUNTRY GIVE GET (3 meetings left)",
  ])
}

test "an apology that would gain nothing is a mistake, which comes just before having no meeting" {
  // Keeping the loan would have left Brisland's trust at 0 too, since Calmora was betrayed.
  betrayals: List<Text> = [
    "lend b 8", "offer c 12 8", "done", "skip", "give b 1", "give c 2", "announce", "skip", "",
  ]
  wasted = "An apology would win nothing back.\n\n> "
  lines = to_no_trust + betrayals
  for tries in 1..=2 {
    expect play(0, 4, lines + List.filled(tries, "apologize b")).last_reply()
      == "{wasted}offer COUNTRY GIVE GET (4 meetings left), accept COUNTRY, or done\n"
  }

  expect play(0, 4, lines + ["apologize b", "apologize c"])
    .last_reply()
    .contains("\nCalmora now trusts you 25%.\n")

  no_time = lines + ["apologize c", "offer d 8 12", "offer e 8 12", "offer f 8 12"]
  expect play(0, 4, no_time + ["apologize b"]).last_reply() == "{wasted}accept COUNTRY, or done\n"
  expect play(0, 4, no_time + ["apologize c"])
    .last_reply()
    .starts_with("You've already apologized to them.\n")
}

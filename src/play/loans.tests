// Lending and borrowing, and the favors that follow.
import ../scripts { expect_in_order, play, to_next_year, to_the_results, year_of_cheating }

test "a loan spends a meeting and ends that rival's offer, and gets no counteroffer" {
  // Drevnia opens with 12 for 12, and has a weaker song than Ardovia's.
  lines: List<Text> = ["lend d 12", "borrow g 12", "borrow c 10", "borrow h 10"]
  expect play(1, 5, lines[..1]).last_reply() == """
    Drevnia: "That isn't worth our while. No deal."

    You have no deals, and no offers.

    > offer COUNTRY GIVE GET, lend, borrow (3 meetings left), accept, or done

    """
  expect play(1, 5, lines[..2])
    .last_reply()
    .starts_with("Galuria: \"Those points are spoken for. No deal.\"")
  expect play(1, 5, lines[..3])
    .last_reply()
    .starts_with("Calmora: \"That isn't worth our while. No deal.\"")
  expect play(1, 5, lines).last_reply() == """
    Halveth: "We have a deal. We never spoke."

    Loan from Halveth: they give 10.

    > accept COUNTRY, or done

    """
}

test "a loan leaves the other rivals' offers standing" {
  expect play(3, 3, ["lend c 10"]).last_reply().contains("""
    Loan to Calmora: you give 10.
    Offer from Halveth: you give 12, they give 10.
    Offer from Galuria: you give 12, they give 10.
    """)
}

test "after a broken loan, a rival won't lend to the cheat, and its victim still borrows" {
  lines: List<Text> = ["lend e 12", "done", "skip", "give e 10", "announce", "skip", ""]
  expect play(3, 3, lines + ["borrow b 8"])
    .last_reply()
    .starts_with("Brisland: \"Pay you first? Not with your record. No deal.\"")
  expect play(3, 3, lines + ["borrow b 8", "lend e 8"])
    .last_reply()
    .contains("\nLoan to Elvany: you give 8.\n")
}

test "a favor that's owed bars a loan either way, after a deal does and before the meetings do" {
  in_debt = ["borrow c 12"] + to_next_year
  loan = each("borrow c 8", "lend c 8")
  cases: List<(List<Text>, Text)> = [
    ([], "There's already a favor between you."),
    (List.filled(4, "lend b 8"), "There's already a favor between you."),
    (["offer c 12 8"], "You already have a deal with them this year."),
    (to_next_year, "There's no later year to repay it in."),
  ]
  for (lines, expected) in cases {
    expect play(40, 3, in_debt + lines + [loan]).last_reply().lines()[0] == expected
  }
}

test "a loan that's overpaid earns the points promised, and is repaid when the lender has buzz" {
  lines = ["lend c 10", "done", "skip", "give c 12", "announce", "skip", "", "offer c 12 12"]
    + to_the_results
  shown = play(3, 3, lines).shown()
  expect_in_order(shown, [
    "\n   12  Calmora           24  keeps your 10; a loan\n",
    "\n  Kept: promised Calmora 10, gave 12.\n    Calmora now owes Ardovia (you) 10.\n  On top:",
    "0\n\nCalmora owes you 10, from year 1.\n\nIt's too early to speak of voting blocs.\n",
    "\nCalmora     after you          62%     1         0\n",
    "Fjorden\n\nFavor from Calmora: they give 10.\n\n> offer",
    "\nYou already have a deal with them this year.\n",
    "\n  Kept: promised Ardovia (you) 10, gave 10.\n  Kept: promised Galuria 8, gave 8.\n",
    "0\n\nVoting blocs",
  ])
  expect shown.count("owes") == 2
}

test "a debt is shown until the last year brings it due, and breaking it is a betrayal" {
  lines = ["borrow c 12"]
    + to_next_year
    + ["season"]
    + to_next_year
    + ["done", "skip", "give c 10", "announce", "skip"]
  shown = play(40, 3, lines).shown()
  debt = "\n\nYou owe Calmora 12, from year 1.\n\n"
  expect_in_order(shown, [
    "\n  Kept: promised Ardovia (you) 12, gave 12.\n    Ardovia (you) now owes Calmora 12.\n  Kept:",
    "{debt}It's too early",
    "{debt}Offer from Galuria: you give 12, they give 12.\n",
    "{debt}It's too early",
    "Drevnia and Halveth{debt}Draft",
    "{debt}Voting blocs",
    "Halveth\n\nFavor to Calmora: you give 12.\n",
    "\n   12  Calmora           26  keeps your 12; a favor\n",
    "\n   10  Calmora           24  BETRAYAL: breaks your 12; a favor\n",
    "\n  Ardovia 1, Brisland 2, Fjorden 4, Halveth 6, Elvany 8, Galuria 10...\n",
    "\n  Ardovia (you) promised Calmora 12, gave 10.\n    It was a favor.\n",
    "You finish 7th, with 1 betrayal to your name.",
  ])
  expect shown.count("You owe") == 5
}

test "favors are listed alphabetically, and two that fall due together can oversell the player" {
  shown = play(12, 3, ["borrow d 12", "borrow c 12"] + to_next_year + to_the_results).shown()
  expect_in_order(shown, [
    "now owes Drevnia 12.\n",
    "now owes Calmora 12.\n",
    "\n\nYou owe Calmora 12, from year 1.\nYou owe Drevnia 12, from year 1.\n\n",
    "\nFavor to Calmora: you give 12.\nFavor to Drevnia: you give 12.\n",
    "You've sold more than you own, and must break 1 promise.\n",
    "\n    6  Calmora           13  BETRAYAL: breaks your 12; a favor\n",
    "\n  Ardovia 1, Brisland 2, Drevnia 4, Galuria 6, Fjorden 8, Halveth 10...\n",
    "\n    It was a favor. Ardovia had sold more than it owned.\n",
  ])
}

test "a broken loan makes the press, and leaves no favor" {
  lent = play(3, 3, ["lend e 12", "done", "skip", "give e 10", "announce", "skip", ""]).shown()
  expect_in_order(lent, [
    "\n   10  Elvany            42  BETRAYAL: breaks your 12; a loan\n",
    "\n  Ardovia (you) promised Elvany 12, gave 10.\n    It was a loan.\n",
  ])

  borrowed = play(4, 2, ["borrow d 12"] + to_next_year).shown()
  expect_in_order(borrowed, [
    "\n  BROKEN: promised Ardovia (you) 12, gave 1.\n",
    "\n    It was a loan. Drevnia finished just 3 ahead of Ardovia.\n",
  ])
  for shown in [lent, borrowed] {
    expect not shown.contains(" owe") and not shown.contains("Favor")
  }
}

test "a lender that betrays its debtor loses the favor" {
  lines = ["lend b 8"]
    + to_next_year
    + ["look", "offer b 12 8", "done", "skip", "give b 1", "look", "announce", "skip", ""]
  shown = play(4, 3, lines).shown()
  debt = "\n\nBrisland owes you 8, from year 1.\n\n"
  expect_in_order(shown, [
    "{debt}It's too early",
    "{debt}Offer",
    "{debt}Offer",
    "{debt}Draft",
    "{debt}Draft",
    "\n  BROKEN: promised Brisland 12, gave 1.\n    Brisland no longer owes Ardovia (you) 8.\n",
    "=== Year 3 of 3 ===",
  ])
  expect shown.count(debt) == 5 and not shown.contains("Favor")
}

test "a rival that betrays the player loses its favor too" {
  lines = ["borrow h 8"] + to_next_year + ["offer h 12 8", "done", "announce", "skip", ""]
  session = play(65, 3, lines)
  expect_in_order(session.shown(), [
    "\nYou owe Halveth 8, from year 1.\n\nDraft",
    "\n  BROKEN: promised Ardovia (you) 8, gave 1.\n    Ardovia (you) no longer owes Halveth 8.\n",
    "\n    It had already pocketed 12. Halveth finished just 4 ahead of Ardovia.\n",
  ])
  last_year = session.last_reply()
  expect last_year.starts_with("=== Year 3 of 3 ===")
  expect not last_year.contains("You owe") and not last_year.contains("Favor")
}

test "a lender that pays its debtor back keeps the favor" {
  lines = ["lend f 12"] + to_next_year + ["offer f 12 10"] + year_of_cheating("f") + to_the_results
  shown = play(78, 3, lines).shown()
  expect_in_order(shown, [
    "\n  Broken, as payback: promised Fjorden 12, gave 1.\n  On top:",
    "\nFjorden owes you 12, from year 1.\n",
    "\nFavor from Fjorden: they give 12.\n",
    "\n  Fjorden promised Ardovia (you) 12, gave 10.\n    It was a favor.\n",
  ])
}

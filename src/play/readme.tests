// The first game in README.md. Keep the two alike.
import ../scripts { expect_in_order, play }

test "the first game runs as README.md shows it" {
  session = play(3, 5, ["accept c", "done", "skip", "give c 1", "announce", "skip", ""])
  expect_in_order(session.transcript(), [
    "\n\nOffer from Calmora: you give 12, they give 10.\n",
    "\nCalmora: \"We have a deal. We never spoke.\"\n",
    "\n2nd jury: Calmora\n",
    "12 points, go to Brisland!\"\n  Kept: promised Ardovia (you) 10, gave 10.\n",
    "\n   12  Calmora           24  keeps your 12; they gave you 10 of 10\n",
    "\n    1  Calmora           13  BETRAYAL: breaks your 12; they gave you 10 of 10\n",
    "\n6th jury: Ardovia (you)\n",
    "12 points, go to Fjorden!\"\n  BROKEN: promised Calmora 12, gave 1.\n",
    "=== Year 2 of 5 ===",
  ])
  expect session.last_reply().count(" 20% ") == 1 and session.last_reply().count(" 45% ") == 6
  expect session.game.season.trust.level(:calmora, :ardovia) == 20
}

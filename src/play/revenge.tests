// The 1 point that a rival gives for a broken loan or favor.
import ../scripts { expect_in_order, play, to_next_year, to_the_draft, to_the_results }

test "a rival that's cheated of a loan gives the player 1 point" {
  lines = ["lend g 12"] + to_the_draft + ["give g 1", "announce", "skip"]
  expect play(1144, 5, lines).shown().contains("""
      Ardovia 1, Calmora 2, Fjorden 4, Drevnia 6, Brisland 8, Halveth 10...
      "And our top marks, 12 points, go to Elvany!"
      Kept: promised Brisland 8, gave 8.
      Kept: promised Elvany 10, gave 12.
      On top: Halveth 46, Drevnia 39, Elvany 38. You are 8th on 12.
    """)
}

test "a rival that's cheated of a favor gives the player 1 point, however small the shortfall" {
  lines = ["borrow f 12"] + to_next_year + ["done", "skip", "give f 10", "announce", "skip"]
  shown = play(113, 2, lines).shown()
  expect_in_order(shown, [
    "\n  BROKEN: promised Fjorden 12, gave 10.\n",
    "\n2nd jury: Fjorden\n",
    "\n  Ardovia 1, Drevnia 2, Halveth 4, Elvany 6, Calmora 8, Brisland 10...\n",
    "\n  BROKEN: promised Drevnia 8, gave 2.\n  On top:",
  ])
}

test "a rival hits back for a broken loan only in that contest, and only if it's still to speak" {
  breach: List<Text> = ["lend d 10", "done", "skip", "give d 8", "announce", "skip"]
  expect_in_order(play(11, 2, breach + [""] + to_the_results).shown(), [
    "\n3rd jury: Drevnia\n",
    "\n  Ardovia 1, Halveth 2, Calmora 4, Brisland 6, Elvany 8, Galuria 10...\n",
    "=== Year 2 of 2 ===",
    "\n7th jury: Drevnia\n",
    "Galuria 10...\n  \"And our top marks, 12 points, go to Ardovia!\"\n  BROKEN: promised Brisland",
  ])
  expect_in_order(play(19, 2, breach).shown(), [
    "\n3rd jury: Drevnia\n",
    "\n  Galuria 1, Fjorden 2, Elvany 4, Brisland 6, Ardovia 8, Calmora 10...\n",
    "\n  BROKEN: promised Drevnia 10, gave 8.\n",
  ])
}

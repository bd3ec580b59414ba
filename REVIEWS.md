# Reviews

## 2027-01-07, at 9d9f0d7
Two small bugs, both against NOTES.md. I saw no crash, no wrong score or verdict, and no breach of
SPEC.md's three rules as NOTES.md reads them.

### What I tried
- 6,000 random seasons (31,404 years) on the built game, mixing swaps, loans, favors and apologies.
  A separate model checked the ballots, verdicts, trust in the player, meetings, favors, order of
  mistakes, crowns and line widths. They all agreed.
- 1,584 pairs of seasons that differ in one ballot, where the second breaks more promises. No rival
  trusted the player more in the second, before an apology or after.
- Commands typed twice or at the wrong moment, CR LF, tabs, commas, NUL, bad UTF-8, no last newline,
  a 100 MB line, and options at and past their limits.
- A 10,000-year season of loans, betrayals and apologies, which took 16 s.

### Bugs
Below, `/` separates the lines that are typed, and `next` is the same as an empty line.

**1. The player's "unused" temperament changes the game, in a year when the player owes a favor.**
- Input: `--seed 81 --years 2`, then `borrow g 12 / done / skip / announce / skip / next`.
- Right answer: the same green room whichever temperament the player was dealt, since NOTES.md says
  "the one that you get is unused".
- What it did: under `Favor to Galuria: you give 12.` it shows
  `Offer from Calmora: you give 12, they give 8.` The player was dealt sly here. In a scratch copy
  that changed only the player's card, to loyal, that offer isn't made. With `--seed 140` and the
  same lines, the card also changes a deal between rivals: Brisland is seen with Fjorden if the
  player is sly, and with Calmora if loyal.
- In the random seasons, when the player owed a 12, rivals that spoke earlier opened by asking for
  that 12 in 29 of 35 offers to a sly player, and in none of 60 offers to any other.

**2. `--help` doesn't fit 80 columns.**
- Input: `tmp/main --help`, on a terminal that's 80 columns wide.
- Right answer: no line over 80, since NOTES.md says "What the game prints fits an 80-column
  terminal".
- What it did: three of its seven lines are 84, 85 and 109 columns wide. The refusal of a bad
  `--country` is 121. Every line printed in play did fit.

### For the owner to decide
These follow from NOTES.md's open question and its reading of rule 3. The first two start with
`--seed 0 --years 4`, and two years of `offer b 12 8 / done / skip / give b 1 / announce / skip /
next`, which leave Brisland's trust at 0.
- **An apology can use a meeting and gain nothing, where the ticket promises 20.** Go on with
  `lend b 8 / offer c 12 8 / done / skip / give b 1 / give c 2 / announce / skip / next /
  apologize b`. Brisland says "Flowers? Well, it's a start.", and then "Brisland now trusts you 0%."
  The player isn't told beforehand that this one would be wasted. In the random seasons, 127 of
  5,293 apologies gained less than 20, and 12 of those gained nothing.
- **A betrayal and an apology can leave more trust than promising nothing.** Go on instead with
  `lend b 8 / done / skip / give b 1 / announce / skip / next / apologize b`. Brisland trusts you
  12%. Without the loan and the apology, it's 10%. So the limit on apologies only makes them no
  better than keeping the promise. Is that all that "never trusts you more after a betrayal" means?
- **They can also leave more trust than payback.** From 25, the trust rules give 15 after paying
  back a cheat, which can't be apologized for, and 20 after a betrayal and an apology. I saw this by
  calling the rules, and not in a played season.

## 2027-01-07, second review, at e75e6d8
One more small bug, against README.md and NOTES.md. The code hasn't changed since the review above,
so its two bugs still stand. I saw no crash, and no wrong score, draft or bloc.

### What I tried
- 8,000 random seasons (41,562 years) on the built game, as every country. A separate model checked
  the first draft, `give` and `rank`, offers and counteroffers, the overselling warning, that only
  the sly oversell, the table of those still to speak, the gossip and the blocs. They all agreed,
  and the speaking order was evenly drawn.
- 10,974 pairs of games that differ in whether I keep a swap, a loan or a favor, to see what the
  victim's jury then gives me.
- When rivals cheat. As README.md says, they do it more once they're paid, and in the last year.
  Being close to me on the scoreboard shows too, but only from the fifth jury on.
- The balance with loans and apologies, which README.md leaves untested: ten scripted players, for
  1,000 seasons each. Constant cheating still loses, and wins under 3% of seasons even with both.
- A real terminal (Ctrl-D, an arrow key, stopping and resuming), closed or unreadable input, a full
  output, the game piped into itself, and replaying 200 printed seeds. The 24 given cases pass.

### Bugs
As above, `/` separates the lines that are typed.

**3. A rival that's cheated over a loan or a favor often doesn't hit back, and may give more.**
- Input: `--seed 1144`, then `lend g 12 / done / skip / give g 1 / announce / skip`. The player
  speaks 2nd, and Galuria 6th.
- Right answer: Galuria gives no more than the 1 point that it gives when the loan is kept, which is
  the same lines without `give g 1`. README.md says "If you cheat it before it speaks, expect it to
  hit back", and NOTES.md that it "nearly always hits back". Neither leaves out loans or favors.
  NOTES.md excuses a rival that "loves your song", but Galuria otherwise ranks this one last.
- What it did: after `BROKEN: promised Galuria 12, gave 1.`, Galuria announces "And our top marks,
  12 points, go to Ardovia!" The player ends the year on more points for having cheated.
- It's common. Over seeds 0 to 1999, a victim that spoke later and was given 1 in place of 12 gave
  the player these points, compared with the game in which the promise was kept:

  | Broken promise | Fewer | The same | More |
  |-|-|-|-|
  | A loan | 1,719 | 969 | 368 |
  | A favor | 493 | 306 | 143 |

  Swaps do follow the rule. In the random seasons, 7,236 of 7,239 victims that spoke later broke
  their half.

### For the owner to decide
- **Should loans help the player?** Their ticket wanted something to play for with a weak song. An
  honest scripted player won 23% of seasons with swaps alone, 22% if it also lent 8 whenever its
  song had under three stars, and 12% if it borrowed 12 whenever it could. These players are simple,
  so a person may do better.
- **Should "On top" name all who are level?** It always names three. With `--seed 2942 --country g`
  and `done / skip`, it says `On top: Calmora 14, Drevnia 14, Elvany 14. You are 1st on 14.`
- **One line of NOTES.md is out of date.** It says that an offer stands "until you spend a meeting
  on that rival", but an apology spends one and leaves the offer, as its ticket asks.

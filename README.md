# And Our Top Marks

A vote-trading game for the terminal. Eight invented countries trade promises at a song contest, and
then their juries announce in order. Those who speak late can collect favors and break their word.
You lead one delegation through a season of contests, and see the scoreboards, the betrayals and the
voting blocs that form.

    stet build
    tmp/main                                      # five years as Ardovia
    tmp/main --country elvany --years 8 --seed 11

## Playing
Each year starts in the green room, where you see the songs, the speaking order and how far each
rival trusts you. A country's initial is enough to name it.

| When | Type | To |
|-|-|-|
| In the green room | `offer c 12 10` | promise Calmora at least 12, for at least 10 back. You have four meetings a year |
| | `accept c` | take an offer or a counteroffer, which costs no meeting |
| | `done` | start the show |
| While you watch | an empty line, or `skip` | hear the next jury, or all of them up to yours or the results |
| When you're called | `give c 1`, `rank h g` | change your draft, which shows the promises that it would break |
| | `announce` | read it out |
| At any time | `look`, `season`, `help`, `quit` | |

Each jury gives 12, 10, 8, 6, 4, 2 and 1 points, and deals are for 8, 10 or 12. You may promise more
than you own. Places earn 10, 7, 5, 4, 3, 2, 1 and 0 crowns, and the most crowns wins the season.

Each rival is secretly loyal, shrewd or sly. It's likelier to cheat if it already has your points,
if you're close to it on the scoreboard, or if there's no next year. If you cheat it before it
speaks, expect it to hit back.

## What's proved, and what's tested
Proved:
- Every ballot, yours or a rival's, gives each point value exactly once and none to its own country.
- A promise is judged broken exactly when its jury has announced fewer points than it promised. It's
  excused as payback exactly when the partner spoke earlier and broke the other half.
- When a jury betrays anyone, nobody's trust in it rises, whatever other promises it kept.
- Under the rule that revises trust, breaking more promises never gives a higher level, and nor does
  starting from a lower one. Under the rule that weighs an offer, less trust never turns a refusal
  into a deal.
- Juries speak once each in the drawn order, each total rises by just what's announced, and a
  contest's deals can't change once a jury has spoken.
- A command that the game can't carry out changes nothing.

Checked as it runs: that the drawn order has each country once, that a jury speaks only on its turn,
and that two countries have at most one deal a year.

Only tested: that the printed text says what was judged (an independent reader audits whole seasons),
that you're held only to your own deals and draft, how rivals bargain and vote, the crowns, the
blocs, and the balance between honest play and cheating.

# And Our Top Marks

And Our Top Marks is a vote-trading game for the terminal. Eight invented countries trade promises
at a song contest, and then their juries announce in order. Those who speak late can collect favors
and break their word. You lead one delegation through a season of contests, and see the scoreboards,
the betrayals and the voting blocs that form.

## Building and running
The game is written in Stet. Build it, and then run `tmp/main`:

    stet build
    tmp/main                                      # five years as Ardovia
    tmp/main --country Elvany --years 8 --seed 11

Each season prints its seed, and `--seed` replays it.

## A first game
Run `tmp/main --seed 3`. You lead Ardovia, whose jury speaks 6th this year. The year starts in the
green room, where you see the songs, the speaking order and how far each rival trusts you. Three
rivals have made you offers, and this is the first:

    Offer from Calmora: you give 12, they give 10.

Type `accept c` to take it.

    Calmora: "We have a deal. We never spoke."

Type `done` to start the show, and then `skip` to hear the juries before yours. Calmora speaks 2nd,
and keeps its word.

    "And our top marks, 12 points, go to Brisland!"
    Kept: promised Ardovia (you) 10, gave 10.

Now your jury is called, and you're shown a draft of its points, which keeps your promise.

    Draft  To        Total then  Your promise
       12  Calmora           24  keeps your 12; they gave you 10 of 10

But you already have Calmora's points. Type `give c 1`, and the draft warns you what that means.

        1  Calmora           13  BETRAYAL: breaks your 12; they gave you 10 of 10

Type `announce` to read it out, and everyone hears the verdict.

    "And our top marks, 12 points, go to Fjorden!"
    BROKEN: promised Calmora 12, gave 1.

Type `skip` for the results, and press Enter for the next year. Calmora's trust in you has fallen
from 50% to 20%, and everyone else's to 45%.

## Commands
You can name a country by any beginning of its name, in any case, in play or for `--country`.

| When | Type | To |
|-|-|-|
| In the green room | `offer c 12 10` | promise Calmora at least 12, for at least 10 back |
| | `lend c 12` | promise Calmora at least 12, for nothing back this year |
| | `borrow c 12` | ask Calmora for such a loan |
| | `apologize c` | make up with Calmora, if you betrayed it last year |
| | `accept c` | take Calmora's offer or counteroffer |
| | `done` | start the show |
| While you watch | an empty line | hear the next jury, or go on to the next year |
| | `skip` | hear all the juries up to yours, or up to the results |
| When you're called | `give c 1` | give Calmora 1 point in your draft |
| | `rank h g` | move Halveth and Galuria to the top of your draft |
| | `announce` | read out the draft |
| At any time | `look`, `season` | see where things stand, or the season so far |
| | `help`, `quit` | see the commands, or leave |

You have four meetings a year. `offer`, `lend`, `borrow` and `apologize` each cost one, and `accept`
is free.

## The rules
**Points and crowns.** The speaking order is drawn by lot each year, before any dealing. Each jury
gives 12, 10, 8, 6, 4, 2 and 1 points. Places in a contest earn 10, 7, 5, 4, 3, 2, 1 and 0 crowns,
and the most crowns wins the season. Countries that are level share the higher place and its crowns,
in a contest and in the season.

**Deals.** A promise is for at least 8, 10 or 12 points, and you may promise more than you own. In a
swap, each side promises the other. Breaking your half after your partner has broken theirs is
payback, and any other broken promise is a betrayal. When your jury is called, a table above your
draft shows the juries that are still to speak, and the rivals that each has a deal with.

**Loans.** A loan goes only to a song with more buzz, and there are none in the last year. A rival
takes any such loan from you. It lends only if it trusts you 50% or more and has the mark to spare.

**Favors.** When a loan is kept, its receiver owes a favor of the points promised. That becomes a
promise in the first later year when the lender's song has three stars or more, or else in the last
year. A lender that betrays its debtor before then loses the favor. Breaking a loan or a favor is
always a betrayal.

**Apologies.** You can apologize once to each rival that your jury betrayed in the year just before,
over a swap, a loan or a favor. Its trust in you rises by 20 at once, even past 50, but never past
what keeping that promise would have left. That limit only matters if the betrayal left its trust at
0, and an apology that would win nothing back is refused, at no cost. An apology isn't a deal, so it
can come before or after one, and the rival's offer stays on the table. The betrayal stays in the
season's table, and a lost favor stays lost. Rivals never apologize.

**Rivals.** Each rival is secretly loyal, shrewd or sly. It's likelier to cheat if it already has
your points, if you're close to it on the scoreboard, or if there's no next year. If you cheat it
before it speaks, expect it to hit back. For a broken loan or favor it always takes revenge, and
gives you 1 point.

## What's proved, and what's tested
Stet's compiler proves the claims in the code, for every season that can be played. This is a
summary of them, and `stet prove --list-claims` gives their exact words. `stet prove` runs the
proofs, and `stet test --scripts` runs the tests.

### Proved
The game's three main rules are proved:
1. Every jury gives each point value exactly once, and none to its own country.
2. A promise is judged broken exactly when its jury has announced fewer points than it promised.
3. All else equal, breaking more promises never leaves anyone trusting you more, even if you
   apologize wherever you can. That compares breaking a promise with keeping it in one contest, and
   not with payback or with promising nothing.

So are these:

| About | What's proved |
|-|-|
| Your name | You get a deal only on terms that you proposed or accepted, or when a favor falls due. Your jury speaks only on `announce`, and reads out your draft as it stands. |
| Mistakes | A line that's refused changes nothing, and nor does `look`, `season` or `help`. |
| Scores | Totals add up just what was announced. Crowns are earned as above, and a country is first in the season exactly when none has more. |
| Payback | A broken promise is excused as payback exactly when the partner spoke earlier and broke the other half of a swap. |
| Trust | A betrayal lowers everyone's trust in that jury, unless it's 0 already. Only your ballot or your apology changes the trust in you. |
| Later years | Starting a year with less of a rival's trust never leaves you with more, given the same deals, verdicts and apologies. |
| Swaps | Less trust never turns a rival's refusal into a deal. It refuses for distrust exactly when it would pay first and trusts you under 25%. |
| Offers | While you have a meeting left, a rival takes any terms that are as good for it as its own offer. It counters only with terms that it would agree to. |
| Loans | A rival agrees to a loan exactly when the buzz, its trust and its spare marks allow it, as above. There's no loan in the last year, and a loan's receiver is never judged on it. |
| Favors | A favor is earned, lost and brought due exactly as described above, and none is still waiting in the last year. |
| Revenge | A rival that speaks after you've broken a loan or a favor to it gives you 1 point. |
| Apologies | An apology is taken exactly when the rules above allow it. It uses a meeting, raises that rival's trust as described, and changes nothing else. |
| Still to speak | The juries picked for that table are exactly those yet to speak, and the partners picked for each are exactly the rivals that it has a deal with. |
| Temperaments | You're dealt a temperament too, but given the rivals', it makes no difference to the game. |

### Checked as the game runs
The game checks that the drawn order has each country once, that a jury speaks only on its turn, and
that a deal is made before the show, by two countries that have none. Given those checks, it's
proved that juries speak once each in the drawn order, that two countries have one deal at most, and
that no deal is added or dropped once a jury has spoken.

### Only tested
The proofs rely on two things that are only tested. One is that the game never crashes. The other is
that a line you type reaches the right rule, which means reading it as a command, and passing a
loan, an `accept` or an offer of other terms on to the rival.

Everything that's printed is only tested. An independent audit reads whole seasons of text, and
works out from the announcements what the verdicts, tables, drafts, favors, apologies, blocs and
last lines should say. The tests also check that the text fits 80 columns.

These are only tested too:
- How rivals choose partners, pick among counteroffers and vote, apart from the 1 point of revenge.
- That rivals deal at all, and that only the sly promise more than they own.
- Counting whether a country has a mark to spare, or has promised more than it owns.
- The amounts by which a ballot changes trust.
- Which reason you're given when a loan or an apology is refused.
- Which promises your first draft keeps, and what `give` and `rank` do to it.
- That the order is drawn fairly, and again each year.
- The balance between honest play and cheating, in seasons without loans or apologies.

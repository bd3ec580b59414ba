# And Our Top Marks

A vote-trading game for the terminal. Eight invented countries trade promises at a song contest, and
then their juries announce in order. Those who speak late can collect favors and break their word.
You lead one delegation through a season of contests, and see the scoreboards, the betrayals and the
voting blocs that form.

    stet build
    tmp/main                                      # five years as Ardovia
    tmp/main --country Elvany --years 8 --seed 11

## Playing
Each year starts in the green room, where you see the songs, the speaking order and how far each
rival trusts you. A country's initial is enough to name it, in play or for `--country`.

| When | Type | To |
|-|-|-|
| In the green room | `offer c 12 10` | promise Calmora at least 12, for at least 10 back. You have four meetings a year |
| | `lend c 12`, `borrow c 12` | promise Calmora at least 12 for nothing back this year, or ask that of it. Each costs a meeting |
| | `apologize c` | make up with Calmora, if you betrayed it last year. It costs a meeting |
| | `accept c` | take an offer or a counteroffer, which costs no meeting |
| | `done` | start the show |
| While you watch | an empty line, or `skip` | hear the next jury, or all of them up to yours or the results |
| When you're called | `give c 1`, `rank h g` | change your draft, which shows the promises that it would break |
| | `announce` | read it out |
| At any time | `look`, `season`, `help`, `quit` | |

Each jury gives 12, 10, 8, 6, 4, 2 and 1 points, and deals are for 8, 10 or 12. You may promise more
than you own. Places earn 10, 7, 5, 4, 3, 2, 1 and 0 crowns, and the most crowns wins the season.

A loan goes only to a song with more buzz, and there are none in the last year. A rival lends only
if it trusts you 50% or more and has the mark to spare. When a loan is kept, its receiver owes a
favor of the points promised. That becomes a promise in the first later year when the lender's song
has three stars or more, or else in the last year. A lender that betrays its debtor before then
loses the favor. Breaking a loan or a favor is always a betrayal.

You can apologize once to each rival that your jury betrayed in the year just before, over a deal, a
loan or a favor. Payback doesn't count. Its trust in you rises by 20 at once, even past 50, but
never past what keeping that promise would have left. That limit only matters if the betrayal left
its trust at 0, and an apology that would win nothing back is refused, at no cost. An apology isn't
a deal, so it can come before or after one, and the rival's offer stays on the table. The betrayal
stays in the season's table, and a lost favor stays lost. Rivals never apologize.

When your jury is called, a table above your draft shows the juries that are still to speak, and
the rivals that each has a deal with.

Each rival is secretly loyal, shrewd or sly. It's likelier to cheat if it already has your points,
if you're close to it on the scoreboard, or if there's no next year. If you cheat it before it
speaks, expect it to hit back. For a broken loan or favor it always does, and gives you 1 point.

## What's proved, and what's tested
Proved:
- **Ballots.** Every ballot, yours or a rival's, gives each point value exactly once and none to its
  own country.
- **Promises.** A promise is judged broken exactly when its jury has announced fewer points than it
  promised. It's excused as payback exactly when the partner spoke earlier and broke the other half.
- **Loans.** A rival takes your loan exactly when its buzz is higher than yours. It lends exactly
  when it trusts you 50% or more, has the mark to spare and has the lower buzz. Asking uses a
  meeting and ends that rival's offer, with no counteroffer. There's no loan in the last year,
  between two rivals, or while the pair has a favor.
- **Favors.** A favor arises exactly when a loan is kept, for the points promised. It's lost exactly
  when its lender betrays the debtor before it's due. Otherwise it becomes the debtor's promise of
  those points, once, at the start of the first later year when the lender has three stars or more,
  or of the last year. None is still waiting in the last year.
- **One promise.** The receiver of a loan or a favor is never judged on it, and the giver's trust in
  the receiver moves as if they had no deal. Breaking one is never excused as payback.
- **Revenge.** A rival that speaks after you've broken a loan or a favor to it gives you 1 point in
  that contest. How it gives its other marks is only tested.
- **The show.** Each total starts at 0 and rises by just what's announced. Within a year no points
  are taken back, and no deal is dropped.
- **Trust.** When a jury betrays anyone, everyone's trust in it falls, unless it's 0 already. An
  announcement changes no trust in any other country, and a deal or a new year changes none at all.
- **Apologies.** One is taken exactly when you're in the green room with a meeting left, betrayed
  that rival in the contest just before, haven't yet apologized for it, and would win some trust
  back. It uses one meeting, always raises that rival's trust in you, as described above, and
  changes nothing else. Rivals make none.
- **All else equal.** A ballot that breaks the same promises as another, and more, never leaves
  anyone trusting its jury more. That's still so if you apologize wherever you can. But a betrayal
  and an apology can leave more trust than payback would, or than promising nothing.
- **Later years.** Starting a year with less of a rival's trust never leaves you with more of it,
  given the same deals, verdicts and apologies. This doesn't cover a whole season, since a betrayal
  can change the deals and verdicts that follow.
- **Bargaining.** When a rival judges a proposed swap, the only trust that counts is its own in that
  partner, and less of it never turns a refusal into a deal. It refuses for distrust exactly when it
  would pay first and that trust is under 25%, and then it opens with no offer either.
- **Offers.** While you have a meeting left, terms that are at least as good for a rival as its
  offer on the table become a deal. It judges any other terms afresh, and counters only with terms
  that it would agree to at that moment.
- **Who's still to speak.** When your jury is called, the juries picked for the table are exactly
  the rivals that haven't spoken. The partners picked for a rival, there and in the green room, are
  exactly the other rivals that it has a deal with. Printing them, and their order, is only tested.
- **Your name.** You start with no deals or favors. You get a deal only by `offer`, `lend` or
  `borrow`, on those terms, by `accept`, on the terms of that rival's one offer, or when a favor
  falls due. Your jury speaks only on `announce`, which reads out your draft as it stands, and no
  other command but `apologize` changes the trust in you.
- **Your temperament.** You're dealt one too, but given the rivals', the game is the very same
  whichever it is. You start as loyal, and each rival as what the seed dealt it.
- **Mistakes.** A line that can't be read or carried out changes nothing, and nor does `look`,
  `season` or `help`.
- **Crowns.** They're earned when the last jury has spoken, in the amounts above. More points in a
  contest earn more crowns, and level points earn the same. A country is first in the season exactly
  when none has more crowns. That the last lines name it is only tested.

Two things that these rules rely on are only tested. One is that the game never crashes. The other
is that a line you type reaches the right rule: reading it as a command, and passing a loan, an
`accept` or an offer of other terms on to the rival.

Checked as it runs: that the drawn order has each country once, that a jury speaks only on its turn,
and that a deal is made before the show, by two countries that have none. Given those checks, it's
proved that juries speak once each in the drawn order, that two countries have one deal at most, and
that no deal is added once a jury has spoken.

Only tested:
- What's printed. An independent reader takes whole seasons of text, and works out from the
  announcements what the verdicts, scoreboards, drafts, trust in you, season tables, blocs and last
  lines should say. It also checks the green room's speaking order, both halves of your deals, the
  table of those still to speak, and that every deal between rivals is shown before you vote. It
  keeps its own books of favors, and checks where they're listed, earned, lost and brought due. It
  checks who takes each apology, and the figure that's printed.
- The order of the mistakes for a loan or an apology, and which excuse for refusing a loan is given
  by a rival that trusts you.
- That the lines printed in play, `--help` and the refusals of a command line fit 80 columns.
- Counting whether a country has a mark to spare, or has promised more than it owns.
- The amounts by which a ballot changes trust, and that each of a jury's promises gets a printed
  verdict.
- How rivals choose partners, pick among counteroffers and vote, that they deal at all, and that
  only the sly oversell.
- Which promises your first draft keeps, and what `give` and `rank` do to it.
- That the order is drawn fairly, and again each year.
- The balance between honest play and cheating, in seasons without loans or apologies.

# Notes

## Open questions about the spec
None.

## Rules that must always hold
1. Each jury gives every point value exactly once, and none to itself.
2. A promise is marked broken only when the announced points contradict it, and then it always is.
   A promise is a floor, so giving more keeps it.
3. All else equal, a rival never trusts me more after a betrayal. That compares breaking a promise
   with keeping it, and not with promising nothing or with payback. It holds fixed the season so
   far, and every promise that I'd have broken anyway. It reaches into later years only while the
   deals and their outcomes are the same, so a cheat can earn trust back. It holds after an apology
   too, which is why one needn't give the full 20.
4. Juries speak once each, in the drawn order, and the scoreboard adds up just what they announced.
5. Nobody makes a promise or announces points in my name, and a line that I mistype costs me nothing.
   A favor that I owe is my own promise, since I asked for the loan.
6. When I vote, every deal between two rivals has been shown, by a verdict or in the table of those
   still to speak, and that table shows no deal that wasn't made.
7. While I have a meeting left, no rival refuses terms that are at least as good for it as its offer
   on the table. A loan never counts as such terms.
8. A favor comes only from a kept loan that I asked for. Unless its lender betrays the debtor first,
   it falls due exactly once, for the points promised, before the season ends.
9. The receiver of a loan or favor is never judged on a promise that it didn't make.
10. I can apologize for a betrayal only once, and only in the year after it.
11. An apology changes nothing but my meetings left and that one rival's trust in me.
12. A rival that speaks after I've broken a loan or a favor to it gives me 1 point in that contest.
13. Given the rivals' temperaments, mine changes nothing.
14. An apology that uses a meeting always raises that rival's trust in me.

## Other rules
- The speaking order is drawn by lot each year, before any dealing.
- Countries that are level share the higher place and its crowns, in a contest and in the season.
- "On top" names three countries even when more are level, and takes level ones alphabetically.
- Trust runs from 0 to 100, starts at 50, and changes only when the trusted country's jury speaks,
  or when you apologize.
- Payback is breaking your half of a deal after your partner has broken theirs. It's a broken
  promise, but no betrayal.
- A betrayal costs 30 with its victim and 5 with everyone else, and cancels that ballot's gains.
  Payback costs 10 with its target.
- A ballot with no betrayal gains 12 with each partner who was paid, and mends up to 10 with those
  who had no deal, as far as 50.
- An apology gains 20, even past 50, but stops at the trust that you'd have if that promise had been
  kept and the ballot's other verdicts were the same, even if you had oversold. One that would gain
  nothing is a mistake, so it costs nothing and doesn't count as made.
- After the mistakes that `accept` has for words, country and moment, those of `apologize` come in
  order: no betrayal of that rival last year, an apology already made, nothing to win back, and no
  meeting left.
- A rival whose trust in you is under 25 swaps points only if you speak before it.
- Rivals each seek one partner before your meetings, and one more after them. They open only with
  terms that a loyal rival in your place would take, so no opening offer would by itself leave you
  oversold, and one that has cheated you is less likely to call. You may still choose to oversell.
- A rival that you've cheated over a swap nearly always hits back, but may still pay if it loves
  your song.
- A rival that you've cheated over a loan or a favor, by however little, announces the ballot that
  it likes best of those that give you 1. That gets no verdict, and binds no later year's ballot.
  Your first draft takes no such revenge.
- An offer or a counteroffer stands until the show starts, or until you spend a meeting on
  proposing a deal to that rival. An apology leaves it on the table, though that uses a meeting too.
  Proposing its own terms accepts it, for no meeting.
- Terms in which you give at least as much as a rival's offer says, and ask no more, are agreed as
  you typed them. Better terms use a meeting, so with none left there's no time, and the offer
  stands. Any other proposal is judged afresh, and uses a meeting even if it's turned down.
- `lend` and `borrow` spend a meeting and end that rival's offer, even if they're refused, and get
  no counteroffer. After the mistakes that `offer` has for words, moment and country, these come in
  order: the last year, a deal that you already have, a favor owed between you, and no meeting left.
- A rival takes your loan just when its buzz is higher than yours. It lends unless, in this order,
  it trusts you under 50, it would oversell (even if it's sly), or its buzz isn't lower than yours.
  Rivals make no loans among themselves. Lending and borrowing needn't improve your chances.
- A kept loan leaves its receiver owing the points promised, even if more were given. That favor
  falls due in the first later year when the lender's song has three stars or more, or else in the
  last year. It becomes the debtor's promise before any dealing, and is over once that jury speaks.
- Until a favor is due, the pair can make ordinary deals. A lender that betrays its debtor loses the
  favor, and one that only pays back doesn't.
- A loan or a due favor is the pair's one deal for the year, and bargaining rivals count it as a
  deal of both. A rival with a due favor still seeks a partner in each round.
- A loan or a favor holds one promise, which counts like any other. Breaking it is always a
  betrayal, and a rival weighs it like a promise to a partner who has paid. The giver's trust in the
  receiver moves as if they had no deal.
- Favors not yet due are listed, alphabetically by rival, above your deals when the green room
  opens, above your draft when you're called, on `look` in both places, and above the voting blocs.
  A favor that's earned or lost is reported under the verdict that causes it.
- Two loyal, three shrewd and three sly temperaments are dealt, and the one that you get is unused.
- Only a sly rival promises more than it owns, by one promise at most, and only when the new
  partner speaks before it.
- When your jury is called, and on `look` until you announce, a table above the draft has a row for
  each jury after yours, in speaking order. It names every rival that the jury has a deal with this
  year, from either round, whether or not that rival has spoken. The names are alphabetical, you're
  left out, and no terms are shown. If you speak last there's no table, and `give` and `rank` print
  the draft alone.
- Your first draft keeps as many of your promises as it can, dropping those to cheats first.
- Two countries are allies if each gave the other 8 or more on average over the last three contests
  (two in the second year). A bloc's members are all allies. Blocs are chosen by the most points
  traded, and a country is in one at most, so it may be shown without its closest ally, or in none.
- Payback counts as neither a promise kept nor a betrayal in the season's table. A player with no
  betrayals finishes "with clean hands" if it made any promise, even one that ended as payback.
- A country is named by its name or any beginning of it, in any case, both in play and by
  `--country`. The option refuses anything else, even an empty word, with exit code 2 and a list of
  the countries.
- A comma counts as a space, so a line of commas alone is an empty line.
- What the game prints fits an 80-column terminal, and so do `--help` and the refusals of a command
  line, unless one repeats a word of yours that's too long for a line.
- The end of the input quits the game, with exit code 0. Nothing is saved.

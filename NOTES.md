# Notes

## Open questions about the spec
None.

## Rules that must always hold
1. Each jury gives every point value exactly once, and none to itself.
2. A promise is marked broken only when the announced points contradict it, and then it always is.
   A promise is a floor, so giving more keeps it.
3. All else equal, a rival never trusts me more after a betrayal. That compares breaking a promise
   with keeping it, and not with promising nothing or with payback. It holds fixed the season so
   far, and every promise that I'd have broken anyway. It reaches into later years only while the
   deals and their outcomes are the same, so a cheat can earn trust back. It holds after an apology
   too, which is why one needn't give the full 20.
4. Juries speak once each, in the drawn order, and the scoreboard adds up just what they announced.
5. Nobody makes a promise or announces points in my name, and a line that I mistype costs me nothing.
   A favor that I owe is my own promise, since I asked for the loan.
6. When I vote, every deal between two rivals has been shown, by a verdict or in the table of those
   still to speak, and that table shows no deal that wasn't made.
7. While I have a meeting left, no rival refuses terms that are at least as good for it as its offer
   on the table. A loan never counts as such terms.
8. A favor comes only from a kept loan that I asked for. Unless its lender betrays the debtor first,
   it falls due exactly once, for the points promised, before the season ends.
9. The receiver of a loan or favor is never judged on a promise that it didn't make.
10. I can apologize for a betrayal only once, and only in the year after it. An apology that's taken
    always raises that rival's trust in me, and changes nothing else but my meetings left. One that
    would gain nothing is a mistake, so it doesn't count as made.
11. A rival that speaks after I've broken a loan or a favor to it, by however little, takes revenge
    in that contest, by announcing the ballot that it likes best of those that give me 1 point.
    Revenge gets no verdict and binds no later year's ballot, and my first draft takes none.
12. Given the rivals' temperaments, mine changes nothing.

## Other rules
SPEC.md and README.md give the rest.

### Trust
- Trust runs from 0 to 100 and starts at 50. Trust in a rival changes only when its jury speaks.
- A betrayal costs 30 with its victim and 5 with everyone else, and cancels that ballot's gains.
  Payback costs 10 with its target.
- A ballot with no betrayal gains 12 with each partner who was paid, and mends up to 10 with those
  who were promised nothing, as far as 50. That includes a country that gave the jury a loan or a
  favor.
- An apology's limit is the trust that you'd have if that promise had been kept and the ballot's
  other verdicts were the same, even if you had oversold.

### Dealing
- Two loyal, three shrewd and three sly temperaments are dealt, one of them to you.
- Rivals each seek one partner before your meetings, and one more after them, even if they have a
  due favor. They make no loans among themselves.
- Rivals open only with terms that a loyal rival in your place would take, so no opening offer would
  by itself leave you oversold, and one that has cheated you is less likely to call. One that would
  refuse you for distrust makes no offer.
- A sly rival oversells by one promise at most, and only to a new partner who speaks before it.
- An offer or a counteroffer stands until the show starts, or until you spend a meeting on proposing
  a swap or a loan to that rival. Proposing its own terms accepts it, for no meeting.
- Terms in which you give at least as much as a rival's offer says, and ask no more, are agreed as
  you typed them. Better terms use a meeting, so with none left there's no time, and the offer
  stands. Any other proposal is judged afresh.
- A proposal that's turned down still uses its meeting. A loan gets no counteroffer.
- A rival that won't lend gives the first reason that applies: it trusts you too little, it would
  oversell (even if it's sly), or its buzz isn't lower than yours.
- Until a favor is due, the pair can make swaps, but no loan.
- A loan or a due favor is the pair's one deal for the year, and bargaining rivals count it as a
  deal of both. A favor becomes a promise before any dealing, and is over once the debtor speaks.

### Voting
- A rival weighs a loan or a favor that it has promised like a promise to a partner who has paid.
- A rival that you've cheated over a swap nearly always hits back, but may still pay if it loves
  your song.
- Your first draft keeps as many of your promises as it can, dropping those to cheats first.

### What's shown
- "On top" names three countries even when more are level, and takes level ones alphabetically.
- Favors not yet due are listed, alphabetically by rival, above your deals when the green room
  opens, above your draft when you're called, on `look` in both places, and above the voting blocs.
  A favor that's earned or lost is reported under the verdict that causes it.
- The table of those still to speak is in speaking order, and `look` shows it until you announce.
  A row names partners from either round, whether or not they have spoken. The names are
  alphabetical, you're left out, and no terms are shown. If you speak last there's no table, and
  `give` and `rank` print the draft alone.
- Two countries are allies if each gave the other 8 or more on average over the last three contests
  (two in the second year). A bloc's members are all allies. Blocs are chosen by the most points
  traded, and a country is in one at most, so it may be shown without its closest ally, or in none.
- Payback counts as neither a promise kept nor a betrayal in the season's table. A player with no
  betrayals finishes "with clean hands" if it made any promise, even one that ended as payback.
- What the game prints fits an 80-column terminal, and so do `--help` and the refusals of a command
  line, unless one repeats a word of yours that's too long for a line.

### Input
- After the mistakes that `offer` has for words, moment and country, those of `lend` and `borrow`
  come in order: the last year, a deal that you already have, a favor owed between you, and no
  meeting left.
- After the mistakes that `accept` has for words, country and moment, those of `apologize` come in
  order: no betrayal of that rival last year, an apology already made, nothing to win back, and no
  meeting left.
- `--country` refuses a word that names no country, even an empty one, with exit code 2 and a list
  of the countries.
- A comma counts as a space, so a line of commas alone is an empty line.
- The end of the input quits the game, with exit code 0. Nothing is saved.

# Notes

## Open questions about the spec
- **Is a promise exact, or a floor?** Here it means "at least this many points", so giving more
  doesn't contradict it.
- **Is it a betrayal to hit back?** If your partner has already broken the deal, and you break your
  half too, your promise is still marked broken, since the points contradict it. But it's called
  payback, and only that partner holds it against you.
- **What does "all else equal" hold fixed?** Here it's the season so far, and every promise that I'd
  have broken anyway. Trading one broken promise for another isn't covered. If I pay a cheat in full
  and betray someone else, the cheat trusts me more than if I'd paid it back: 45 against 40, from
  50. That would go if payback cost 5 at most.
- **Does "all else equal" reach into later years?** Here it does only while the deals and their
  outcomes stay the same. A betrayal changes who deals with whom, so the same typed lines can end in
  more trust. In seed 1, make `offer b 12 8` in year 1, and `offer b 12 12` and `offer e 12 12` in
  year 2. In year 3 Elvany trusts me 50, but 57 if I cheated Brisland in year 1, since only then
  does it take my offer, which I honor. To rule that out, a betrayal would have to cap later trust.
- **Should a rival always take better terms than its own offer?** Here it judges new terms afresh,
  and minds the deals that I've made since. So it can turn them down, and I lose its offer too. In
  seed 19, accept H, D, E and B, and make `offer f 12 8`. Calmora still offers 12 for 12, but
  refuses `offer c 12 10`. The alternative is to agree to any terms as good as a standing offer.
- **Should I see the rivals' second round of dealing before I vote?** Here I see who met in the
  first round, and learn the terms, and the second round's deals, only as the juries speak. The
  alternative is to list who has met when the show starts.

## Rules that must always hold
1. Each jury gives every point value exactly once, and none to itself.
2. A promise is marked broken only when the announced points contradict it, and then it always is.
3. All else equal, a rival never trusts me more after a betrayal.
4. Juries speak once each, in the drawn order, and the scoreboard adds up just what they announced.
5. Nobody makes a promise or announces points in my name, and a line that I mistype costs me nothing.

## Other rules
- The speaking order is drawn by lot each year, before any dealing.
- Countries that are level share the higher place and its crowns, in a contest and in the season.
- Trust runs from 0 to 100, starts at 50, and changes only when the trusted country's jury speaks.
- A betrayal costs 30 with its victim and 5 with everyone else, and cancels that ballot's gains.
  Payback costs 10 with its target.
- A ballot with no betrayal gains 12 with each partner who was paid, and mends up to 10 with those
  who had no deal, as far as 50.
- A rival whose trust in you is under 25 deals only if you speak before it.
- Rivals each seek one partner before your meetings, and one more after them. They open only with
  terms that a rival in your place would take, so one that has cheated you is less likely to call.
- A rival that you've cheated nearly always hits back, but may still pay if it loves your song.
- An offer stands until the show starts, or until you propose other terms to that rival. Proposing
  its own terms accepts it. A proposal that's turned down still uses a meeting.
- Two loyal, three shrewd and three sly temperaments are dealt, and the one that you get is unused.
- Only a sly rival promises more than it owns, by one promise at most, and only when the new
  partner speaks before it.
- Your first draft keeps as many of your promises as it can, dropping those to cheats first.
- Two countries are allies if each gave the other 8 or more on average over the last three contests
  (two in the second year). A bloc's members are all allies. Blocs are chosen by the most points
  traded, and a country is in one at most, so it may be shown without its closest ally, or in none.
- Payback counts as neither a promise kept nor a betrayal in the season's table. A player with no
  betrayals finishes "with clean hands" if it made any promise, even one that ended as payback.
- A comma counts as a space, so a line of commas alone is an empty line.
- What the game prints fits an 80-column terminal.
- The end of the input quits the game, with exit code 0. Nothing is saved.

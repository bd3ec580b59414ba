# Notes

## Open questions about the spec
- **Is a promise exact, or a floor?** Here it means "at least this many points", so giving more
  doesn't contradict it.
- **Is it a betrayal to hit back?** If your partner has already broken the deal, and you break your
  half too, your promise is still marked broken, since the points contradict it. But it's called
  payback, and only that partner holds it against you.

## Rules that must always hold
1. Each jury gives every point value exactly once, and none to itself.
2. A promise is marked broken only when the announced points contradict it, and then it always is.
3. All else equal, a rival never trusts me more after a betrayal.
4. Juries speak once each, in the drawn order, and the scoreboard adds up just what they announced.
5. Nobody makes a promise or announces points in my name, and a line that I mistype costs me nothing.

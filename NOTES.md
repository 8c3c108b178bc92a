# Notes

## Open questions about the spec
None.

## Rules that must always hold
1. **The times add up.** A color's arrival time is exactly the sum of its delays along the route
   that it took.
2. **A gate only turns the colors that reach it while it's switched.** Flipping it never changes
   anything for a color that has already passed it.
3. **Every course can be won with the keys in the number of flips that it's made for, and never in
   fewer,** however the gates start and however narrow the windows. That's one flip in flight on
   courses 3 and 6, two on 4, 7 and 9, and three on 10. What a course asks for comes from a run that
   the generator has played.
4. **The photo finish is fair.** I win exactly when the colors arrive as asked. A shared place
   isn't an order, and one tick apart isn't a tie.
5. **Glass holds Violet back, and mirrors hold Red back.** Air treats all the colors alike.
6. **When my colors have all finished as asked, I have the stars,** whatever I press next. Only
   agreeing to a new game gives them up.
7. **Three stars mean a win without hints,** never slowed or held while there was something to
   steer.

## Other rules
- A tick lasts 125 ms, or 375 ms in slow motion. Once every color has passed the last gate it lasts
  45 ms, and slowing or pausing no longer costs a star. Until then, firing in slow motion costs
  it, and so does any tick that comes in slow motion.
- Violet leads every requested order, and comes last on every course if no gate is touched.
- A flip on the very tick that a color reaches a gate is too late for that color.
- A tie, and the first course, have exactly one winning way to set the gates, with no flip in
  flight.
- In the generator's run, each flip in flight has a window of at least four ticks, and those flips
  are at least four ticks apart.
- A flip before the first tick is a starting setting, even after firing, and a retry keeps it. After
  a replay, a retry keeps the generator's starting settings.
- A replay ignores the gate keys and is never a win. It counts as a hint, and a hint counts against
  that course for the rest of the game.
- A win counts on the tick that the last color finishes, and leaving sooner earns nothing. The photo
  comes ten ticks later, and shows the stars that this race earned. A hint in between counts only
  against later races.
- Any course can be skipped, and each keeps its best stars. The cup needs a win on all ten.
- Opening the rules or the scores pauses a race.
- On the scores, g starts a new game. If I have any star it asks first, and says how many I'd lose.
  Then y starts the new game, n, Enter or Escape goes back to the scores, q quits, and no other key
  does anything.
- Shrinking the terminal below 80 by 24, or Ctrl-Z, pauses a running race or replay just as Space
  does, and it then waits for Space. At any other time neither changes the game. In too small a
  terminal, the game's only key is q.
- The photo is scaled to fit, and each lead is drawn a column longer, so that the narrowest shows.

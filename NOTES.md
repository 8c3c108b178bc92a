# Notes

## Open questions about the spec
None.

## Rules that must always hold
1. **The times add up.** A color's arrival time is exactly the sum of its delays along the route
   that it took.
2. **A gate only turns the colors that reach it while it's switched.** Flipping it, or taking a
   flip back, never changes anything for a color that has already passed it.
3. **Every course can be won with the keys in the number of flips that it's made for, and never in
   fewer,** however the gates start and however narrow the windows. That's one flip in flight on
   courses 3 and 6, two on 4, 7 and 9, and three on 10. What a course asks for comes from a run that
   the generator has played.
4. **The photo finish is fair.** I win exactly when the colors arrive as asked. A shared place
   isn't an order, and one tick apart isn't a tie.
5. **Glass holds Violet back, and mirrors hold Red back.** Air treats all the colors alike.
6. **When my colors have all finished as asked, I have the stars,** whatever I press next. Only
   agreeing to forget that game gives them up.
7. **Three stars mean a win without hints,** never slowed or held while there was something to
   steer. A stop from outside, or a terminal that stops taking output, doesn't count.
8. **A star that I've been shown is mine,** however the program ends, unless I agree to forget that
   game or the screen says "not saved". The one exception is a power cut that comes before a race
   has stopped or paused. It may lose that race's win or hint, and nothing older.
9. **Quitting, being killed or changing games never wipes a saved hint, and never earns a star.**
10. **Nothing that I do in one game changes another's stars, hints or course,** except agreeing to
    forget it.
11. **Once u has taken a flip back, the race goes exactly as it would have without that flip.**
12. **u never takes back a star, a hint, a replay, or the cost of slowing or pausing.**
13. **No key is lost because another came right after it.** The one exception is an Escape
    with [, O, ] or _ right after it. The game uses none of those four, and that's how a terminal
    begins an arrow, a function key or a reply.
14. **Saving never overwrites stars or hints that this copy hasn't read.**

## Other rules
- A tick lasts 125 ms, or 375 ms in slow motion. Once every color has passed the last gate it lasts
  45 ms, and slowing or pausing no longer costs a star. Until then, firing in slow motion costs
  it, and so does any tick that comes in slow motion.
- Violet leads every requested order, and comes last on every course if no gate is touched.
- A flip on the very tick that a color reaches a gate is too late for that color.
- A tie, and the first course, have exactly one winning way to set the gates, with no flip in
  flight.
- In the generator's run, each flip in flight has a window of at least four ticks, and those flips
  are at least four ticks apart.
- A flip before the first tick is a starting setting, even after firing, and a retry keeps it. After
  a replay, a retry keeps the generator's starting settings.
- A replay ignores the gate keys and is never a win. It counts as a hint, and a hint counts against
  that course for the rest of the game.
- A win counts on the tick that the last color finishes, and leaving sooner earns nothing. The photo
  comes ten ticks later, and shows the stars that this race earned. A hint in between counts only
  against later races.
- Any course can be skipped, and each keeps its best stars. The cup needs a win on all ten.
- Opening the rules or the scores pauses a race.
- Shrinking the terminal below 80 by 24, or Ctrl-Z, pauses a running race or replay just as Space
  does, and it then waits for Space. At any other time neither changes the game. In too small a
  terminal, the game's only key is q.
- On every screen, Escape and then any of the game's keys count as those two, in order, however
  close together they come. So Alt and a key count as Escape and that key.
- The photo is scaled to fit, and each lead is drawn a column longer, so that the narrowest shows.

### Taking back a flip
- On the track, u takes back my latest flip, then the one before, and so on. There's no redo. It
  works before firing, in a race and while paused, and never moves the clock, fires, pauses, resumes
  or costs a star.
- A color has met a flip once it has reached that gate on a later tick. While the latest flip is one
  that has been met, u does nothing, and doesn't skip to an earlier one.
- After a retry, u takes back the starting settings, latest first. Those kept from a replay count as
  made from left to right. One that I've taken back is gone for the next retry too.
- Going to another course or game leaves nothing to take back. In a replay, at the photo and on
  every other screen, u does nothing.
- The row of keys offers "u undo" exactly when it would do something, and always fits 80 columns.

### My games
- A game is known by its seed, and keeps its course, each course's best stars, and which courses
  have had a hint or a replay. I return to that course before firing, with the gates at rest, no
  hints showing and slow motion off.
- The title page names the game, its course and its stars.
- On the scores, g starts a new game at once, and never picks a seed that's listed.
- A game with no star, hint or replay drops off the list when I go to another, by `--seed` too.
- The list has no limit, and has the most recently entered first. A row has the seed, the course,
  the stars out of 30 and a mark for the cup. The game that I'm in is marked, and starts
  highlighted. Up and Down stop at the ends, and Escape or Tab goes back to the scores.
- Enter on another game abandons any race. On the game that I'm in, it leaves the race as it was.
- x always asks, naming the seed and the stars that I'd lose. Then y forgets the game, and n, Enter
  or Escape keeps it. Both return to the same row of the list, or to its last. No other key but q
  works there. On the game that I'm in, x isn't offered and does nothing.

### Saving
- A win, a hint, a replay, or entering a course or a game is saved before the screen shows it, and
  being killed loses none of that. The program writes only in its folder.
- An `XDG_STATE_HOME` or `HOME` that doesn't begin with `/` counts as unset. Nothing is moved from
  where such a value once led.
- Only one copy at a time may use the saves, even while it's suspended. A second says that the game
  is already running. A copy that was killed blocks nothing.
- If at the start the folder can't be found, made or used, or a save can't be understood, it says
  why and suggests `--no-save`. It never replaces a save that it couldn't read. A save in progress
  that a power cut left blank or cut short doesn't count as one, and the save before it is used.
- Both of those print one line on standard error, leave the saves alone, and exit with 1, before
  taking over the screen. A save that links outside the folder gets an extra line.
- A start that finds both the main save and a save in progress, and understands both, keeps every
  game that either has, with each course's best stars and every hint from both. Courses and the
  order come from the save in progress. Games that only the main save has follow, in their order,
  unless they have no star, hint or replay.
- If saving fails during play, every screen says "not saved" until a save is safe from a power cut.
  A race never waits for the disk, so in one it stays at least until that stops or pauses.
- Saving is tried again at each later change to what's kept, and on quitting, by Ctrl-C or a signal
  too. If that last try fails, it says so on standard error, and exits with 1, or by the signal that
  stopped it.
- If something else has changed or removed either save or the folder, or another copy is using them,
  the running copy leaves them alone, and that's a failed save. It finds out when it next saves, or
  on quitting, even with nothing new to save.
- Saves that are byte for byte as this copy left them haven't changed, even in a copy of the folder.
  So saving goes on there, and keeps other copies out from then on.
- With `--no-save`, every screen says "not saved", games last until I quit, and q exits with 0.

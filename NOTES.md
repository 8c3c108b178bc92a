# Notes

## Open questions about the spec
None.

## Rules that must always hold
1. **The times add up.** A color's arrival time is exactly the sum of its delays along the route
   that it took.
2. **A gate only turns the colors that reach it while it's switched.** Flipping it, or taking a
   flip back, never changes anything for a color that has already passed it.
3. **Every course can be won with the keys in the number of flips that it's made for, and never in
   fewer,** however the gates start and however narrow the windows. That's one flip in flight on
   courses 3 and 6, two on 4, 7 and 9, and three on 10. What a course asks for comes from a run that
   the generator has played.
4. **The photo finish is fair.** I win exactly when the colors arrive as asked. A shared place
   isn't an order, and one tick apart isn't a tie.
5. **Glass holds Violet back, and mirrors hold Red back.** Air treats all the colors alike.
6. **Once my colors have all finished as asked, the stars are mine,** whatever I press next. Only
   agreeing to forget that game gives them up. They last however the program ends, unless the screen
   says "not saved". The one exception is a power cut that comes before a race has stopped or
   paused. It may lose that race's win or hint, and nothing older.
7. **Three stars mean a win without hints,** never slowed or held while there was something to
   steer. A stop from outside, or a terminal that stops taking output, doesn't count.
8. **Quitting, being killed or changing games never wipes a saved hint, and never earns a star.**
9. **Nothing that I do in one game changes another's stars, hints or course,** except agreeing to
   forget it.
10. **Once u has taken a flip back, the race goes exactly as it would have without that flip.** It
    never takes back a star, a hint, a replay, or the cost of slowing or pausing.
11. **No key is lost because another came right after it.** On every screen, Escape and then any of
    the game's keys count as those two, in order, and so Alt and a key do too. The one exception is
    an Escape with [, O, ] or _ right after it.
12. **Saving never overwrites stars or hints that this copy hasn't read.** Nor does it replace a
    save that it couldn't understand.

## Other rules
These are the ones that neither SPEC.md nor README.md gives.

### Courses
- Violet leads every requested order, and comes last on every course if no gate is touched.
- A tie, and the first course, have exactly one winning way to set the gates, with no flip in
  flight.
- In the generator's run, each flip in flight has a window of at least four ticks, and those flips
  are at least four ticks apart.
- Any course can be skipped, and each keeps its best stars. The cup needs a win on all ten.

### Races
- A tick lasts 125 ms, or 375 ms in slow motion. Once every color has passed the last gate it lasts
  45 ms, and slowing no longer costs a star. Until then, firing in slow motion costs it, and so does
  any tick that comes in slow motion.
- A flip on the very tick that a color reaches a gate is too late for that color.
- A flip before the first tick is a starting setting, even after firing, and a retry keeps it. After
  a replay, a retry keeps the generator's starting settings.
- A replay ignores the gate keys and is never a win. It counts as a hint, and a hint counts against
  that course for the rest of the game.
- Leaving a race before its last color finishes earns nothing. The photo comes ten ticks after that
  finish, and shows the stars that this race earned. A hint in between counts only against later
  races.
- The photo is scaled to fit, and each lead is drawn a column longer, so that the narrowest shows.
- Opening the rules or the scores pauses a race.
- Shrinking the terminal or Ctrl-Z pauses a replay as it does a race, and either then waits for
  Space. At any other time neither changes the game. In too small a terminal, the only key is q.

### Taking back a flip
- u works before firing, in a race and while paused, and never moves the clock, fires, pauses or
  resumes. In a replay, at the photo and on every other screen, it does nothing. There's no redo.
- Starting settings that were kept from a replay count as made from left to right. A setting that
  I've taken back is gone for the next retry too.
- Going to another course or game leaves nothing to take back.
- The row of keys offers "u undo" exactly when it would do something, and always fits 80 columns.

### My games
- I return to a game's course before firing, with the gates at rest, no hints showing and slow
  motion off. Starting another game by `--seed` counts as leaving the last one.
- The title page names the game, its course and its stars.
- g starts a new game without asking, and never picks a seed that's listed.
- The list has no limit, and has the most recently entered first. A row has the seed, the course,
  the stars out of 30 and a mark for the cup. The game that I'm in is marked, and starts
  highlighted. Up and Down stop at the ends, and Escape or Tab goes back to the scores.
- Enter on another game abandons any race. On the game that I'm in, it leaves the race as it was.
- x always asks, naming the seed and the stars that I'd lose. Then y forgets the game, and n, Enter
  or Escape keeps it. Both return to the same row of the list, or to its last. No other key but q
  works there. On the game that I'm in, x isn't offered and does nothing.

### Saving
- A win, a hint, a replay, or entering a course or a game is saved before the screen shows it. The
  program writes only in its folder.
- A second copy says that the game is already running, even if the first is suspended. A copy that
  was killed blocks nothing.
- If at the start the folder can't be found, made or used, or a save can't be understood, it says
  why and suggests `--no-save`.
- Both of those refusals print one line on standard error, leave the saves alone, and exit with 1,
  before taking over the screen.
- A save in progress that a power cut left blank or cut short is passed over, and the main save is
  used.
- When a start merges the two saves, the courses and the order come from the save in progress. Games
  that only the main save has follow, in their order, unless they have no star, hint or replay.
- A failed save is tried again at each later change to what's kept, and on quitting, by Ctrl-C or a
  signal too. If that last try fails, it says so on standard error, and exits with 1, or by the
  signal that stopped it.
- Removing either save or the folder counts as changing the saves. A running copy finds out about a
  change when it next saves, or on quitting, even with nothing new to save.
- Saves that are byte for byte as this copy left them haven't changed, even in a copy of the folder.
  So saving goes on there, and keeps other copies out from then on.
- With `--no-save`, every screen says "not saved", and q exits with 0.

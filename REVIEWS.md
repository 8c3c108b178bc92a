# Reviews

## 2027-01-09, at a5a3c72
Three bugs, all in saving. None was found in the races, the courses, the stars or undo.

### Bugs, worst first
1. **If the save folder is replaced or deleted during play, two copies run, and one wipes the
   other's stars without a warning.**
   - Input: start `--seed 1`, win course 1 (Enter, 1, Space), and leave it at the photo. Put a copy
     of the folder in its place, as restoring a backup might: `mv let-violet-win old; cp -r old
     let-violet-win`. In another terminal, start `--seed 2`, win course 1, and quit. Press Enter in
     the first copy, quit, and start `--seed 2` again.
   - Right: game 2 has its three stars, or else the second copy was refused. NOTES.md says that only
     one copy at a time may use the saves, and that a star that I've been shown is mine (rule 8).
   - Seen: the second copy ran and saved its stars. Neither said "not saved", and both exited with
     0. Game 2 then had "0 of 30 stars". Deleting the folder ends the same way: the first copy says
     "not saved", the second makes a new folder, and q in the first wipes the second's game.
2. **After a failed save, "not saved" can go away while a power cut would still lose older wins.**
   - Input: start `--seed 1`, let the disk fill up, win course 1, and press Enter. The screen says
     "not saved". Free the disk and press w. The warning goes. Cut the power two seconds into the
     replay, and start again.
   - Right: course 1 has its three stars, or else the warning stayed. Rule 8 and README.md say that
     a power cut in a race may lose that race's win or hint, "and nothing older".
   - Seen, on the simulated machine of src/restarts.tests: "Course 1, with 0 of 30 stars". In the
     built program too, the older win was only in games.new.json once the warning had gone.
3. **A games.json that links to a file outside the folder is refused with advice for a programmer.**
   This one is small, and loses nothing.
   - Input: move games.json out of the folder, leave a symbolic link to it, and start.
   - Right: one line on standard error that says why, as NOTES.md has it under "Saving".
   - Seen: two lines. The first tells the player to edit package.stet or use `Path.any_links`, and
     the second says "access is denied". Linking the whole folder works.

### For the owner to decide
- **u does nothing once a color has met the latest flip,** which is the open question in NOTES.md.
  On course 1, press 1 and Space, and u a second later: nothing happens. So a slip of the finger,
  which is what the ticket is about, can be taken back only until the next color reaches that gate.
- **A stop from outside is a free pause,** as README.md says. I held course 1 for two seconds with
  `kill -STOP` before the flash reached its gate, and earned three stars, despite rule 7.
- **A games.json that's restored while the game is open is overwritten** at the next change, with no
  warning, and the restored games are gone.
- **A damaged games.new.json can be taken for a torn one, and replaced.** One that was stored again
  as UTF-16 was, and so was one with a comma missing and no last newline. Their stars were lost
  without a word. It takes editing the file by hand after a kill.

### Also tried, with nothing wrong
- All ten courses of four seeds (1, -7, 999999 and the largest), in real time in the built program,
  against a separate model that read the delays off the screen. Each course needed just its stated
  flips, and gave three stars for them. In a race of random flips and undos on each, the forecast,
  the offer of u and the photo's totals all agreed with the model.
- Slow motion switched off just before each tick, Ctrl-Z and `fg`, a second copy while the first is
  suspended, and a tiny terminal.
- Five signals and a closed terminal between the finish and the photo. Each kept the win and hint.
- Saves that were cut short, empty, doubled, misspelled or had a key twice. Odd seeds, odd values of
  XDG_STATE_HOME and HOME, and the program piped into itself.
- Scrolling, forgetting and changing games on a list of 100,000.

## 2027-01-09, a second review, at e1e45b9
The code hasn't changed, so all of the above still stands. This review looked elsewhere, and found
one more bug. Everything here was tried in the built program, apart from the sweep of courses.

### Bug
4. **Escape is lost, along with the next key, if that key arrives within 50 ms. So y can forget the
   very game that I chose to keep.** It takes keys that arrive together, as they can on a connection
   that lags, or while the game waits for a slow disk.
   - Input: press h in `--seed 2`, and quit. Win course 1 in `--seed 1`, and quit. Start `--seed 3`,
     and press Enter, Tab, l, Down and x, which asks about game 1. Press Escape, and Down 40 ms
     later. Then press x and y.
   - Right: game 1 is kept and game 2 is forgotten, since NOTES.md says that "n, Enter or Escape
     keeps it". That's what happens with 70 ms between the two keys, or with n and no gap at all.
   - Seen: the question about game 1 stayed up, so y forgot game 1 and its three stars. Game 2 was
     kept. A player who reads the screen again before pressing y would notice.
   - Escape is lost in the same way on the rules and the list, and Escape then q doesn't quit. With
     each sync of the disk taking 150 ms, an Escape and an Enter that were 200 ms apart, just after
     a y, were both lost.

### For the owner to decide
- **A games.new.json always replaces games.json at the start, even if it's the older one,** with no
  warning, and nothing is kept of the other. So restoring a backup can lose stars even while the
  game is closed.
  - In `--seed 1`, press Enter, n and w, and back up the folder during the replay. Press p, win
    course 1, and quit. Bring the backup's files back with `cp -n`, which overwrites nothing. The
    next start has "0 of 30 stars", and the three are gone for good.
  - Forget a game, and `kill -9` during a course's first replay. Put back yesterday's games.json to
    get that game back. The next start overwrites it, and the game is still gone.
- **A terminal that stops taking output slows a race for free,** despite rule 7. README.md excepts
  only a stop from outside. On course 3 of `--seed 1`, I held the output eight times, for 600 ms
  each. The flip came at 7.7 seconds and not at 5.1, and still earned three stars.

### Also tried, with nothing wrong
- All ten courses of seeds 0 to 49,999, against a separate model: the generator's run wins, has its
  stated flips with windows of four ticks, and flips the gate that the advice names. Each tie has
  just one winning setting. The slowest course took 47 ms to make.
- 580 runs, each set to meet a kill, a hangup, a full disk or another error at a chosen system call
  while starting or saving. None lost a star, a hint or a course that was shown without "not saved".
  A signal during a very slow save kept the win too.
- 7,300 random steps through the courses, the scores, the list and its question, with 280 quits,
  signals and kills among them. The screens and the saves always agreed with a separate model.
- Ctrl-Z followed by `bg`, `kill`, leaving the shell or a resize. Starting in the background, from a
  script, or with a standard stream closed.
- Function keys, pastes, Ctrl-S, terminals' replies, six kinds of TERM, and NO_COLOR. A held key, a
  terminal of 400 by 120 and 10,000 starting flips each left the race's pace as it was.
- A linked HOME, .local or state folder. A save that's a folder, a pipe or a loop of links, or has a
  byte-order mark, CR LF or a million nested lists. Limits on file size and on open files.

## Since those reviews
The ticket "Five ways to lose my stars" fixed bugs 1, 2 and 4, and both ways that restoring a save
lost stars. The owner kept u as it is. The other findings stay, and README.md gives them as limits.

// The pages that cover the track: the rules, which are also the title page, the scores, the list
// of games, and the question before one is forgotten.
import extra/tui { Frame, Style }
import ./game { Game }
import ./level { Level }
import ./light { Color }
import ./palette { bright, faint, filled, gold, ink, plain }
import ./progress { Progress }
import ./score { Score, max_total }

const story = [
  "Violet is a little slower than Red in glass, and is tired of finishing last.",
  "Air treats all colors alike. Mirrors send Red on the longest detour.",
  "",
  "A gate sends each color up or down as it gets there. Flip it between two",
  "colors to divide the procession, and bring them home in the wanted order.",
]

const controls = [
  ("1-4", "flip a gate, at any time"),
  ("u", "undo a flip no color has met"),
  ("Space", "fire the flash, or pause"),
  ("r", "retry"),
  ("n p", "next or previous course"),
  ("s", "slow motion"),
  ("h", "hint"),
  ("w", "watch a winning run"),
  ("Tab", "scores"),
]

// The list of games shows this many at a time, from this row of the screen.
const list_height = 17
const list_row = 4

pub fn draw_rules(edit frame: Frame, game: Game) {
  // A rainbow that leans toward Violet, for once.
  for color in Color.all {
    frame.put(4, 1 + Int(color), "┄┄┄───" + "━".repeat(6 + 4 * Int(color)), ink(color))
    frame.append(" {color.letter} ", filled(ink(color)))
  }

  frame.put(46, 3, "L E T   ", bright)
  frame.append("V I O L E T", Style { ..ink(:violet), bold: true })
  frame.append("   W I N", bright)
  frame.put(46, 5, "Game {game.seed}", plain)
  frame.put(46, 6, "Course {Int(game.level) + 1}, with {total_text(game.score)}", gold)

  for at, line in story { frame.put(2, 9 + at, line, plain) }
  for at, (key, action) in controls {
    frame.put(6 + 40 * (at / 5), 15 + at % 5, key.pad_end(7), bright)
    frame.append(action, plain)
  }

  stars = "★ for a win, ★ more without hints, and ★ more without slowing or pausing."
  palette.put_centered(edit frame, 21, stars, gold)
  palette.put_keys(edit frame, [("Enter", "play"), ("q", "quit")])
}

pub fn draw_scores(edit frame: Frame, game: Game) {
  palette.put_centered(edit frame, 2, headline(game), Style { ..ink(:violet), bold: true })
  for at, level in Level.all {
    stars = game.score.stars(level)
    name = "{at + 1}".pad_start(2) + "  " + level.title.pad_end(22)
    frame.put(25, 5 + at, name, if stars > 0 { plain } else { faint })
    frame.append(score.star_text(stars), gold)
  }

  palette.put_centered(edit frame, 17, total_text(game.score), gold)
  palette.put_centered(edit frame, 19, "To race these courses again: --seed {game.seed}", faint)
  palette.put_keys(edit frame, [
    ("Enter", "back to the track"),
    ("g", "new game"),
    ("l", "my games"),
    ("q", "quit"),
  ])
}

// The first game is the one that the player is in.
pub fn draw_games(edit frame: Frame, games: [Progress], highlighted: Size) {
  palette.put_centered(edit frame, 2, "My games", Style { ..ink(:violet), bold: true })

  // The list scrolls to keep the highlight in the middle, as far as its ends allow.
  first = (highlighted - list_height / 2).clamp(0, max(games.size - list_height, 0))
  end = min(first + list_height, games.size)
  for at in first..end {
    pointer = if at == highlighted { "›" } else { " " }
    style = if at == highlighted { filled(plain) } else { plain }
    frame.put(
      3,
      list_row + at - first,
      "{pointer} {game_text(games[at], is_current: at == 0)} ",
      style,
    )
  }

  if first > 0 { frame.put(5, list_row - 1, "↑ {first} more", faint) }
  if end < games.size {
    frame.put(5, list_row + list_height, "↓ {games.size - end} more", faint)
  }

  var keys: List<(Text, Str)> = [("↑↓", "move"), ("Enter", "play")]
  if highlighted > 0 { keys.push(("x", "forget")) }
  palette.put_keys(edit frame, keys + [("Esc", "back to the scores"), ("q", "quit")])
}

pub fn draw_question(edit frame: Frame, game: Progress) {
  palette.put_centered(edit frame, 10, "Forget game {game.seed} for good?", bright)
  stars = game.score.total().with_noun("star", "stars")
  palette.put_centered(edit frame, 12, "You would lose {stars}.", gold)
  palette.put_keys(edit frame, [("y", "forget it"), ("n", "keep it"), ("q", "quit")])
}

fn game_text(game: Progress, is_current: Bool) -> Text {
  columns = [
    "Game {game.seed}".pad_end("Game {Int.min_value()}".size),
    "course {Int(game.level) + 1}".pad_end(9),
    total_text(game.score).pad_start(14),
    if game.score.has_cup() { "★ cup" } else { "     " },
    if is_current { "◂ playing" } else { "         " },
  ]

  columns.join("  ")
}

fn total_text(score: Score) -> Text { "{score.total()} of {max_total} stars" }

fn headline(game: Game) -> Text {
  if game.score.total() == max_total { return "Violet is ultra." }
  if game.score.has_cup() { return "Violet takes the Spectrum Cup!" }
  left = Level.all.count(level => game.score.stars(level) == 0)
  "{left.with_noun("course", "courses")} to go for the Spectrum Cup"
}

// The pages that cover the track: the rules, which are also the title page, the scores, and the
// question before a new game.
import extra/tui { Frame, Style }
import ./game { Game }
import ./level { Level }
import ./light { Color }
import ./palette { bright, faint, filled, gold, ink, plain }
import ./score { max_stars }

const story = [
  "Violet is a little slower than Red in glass, and is tired of finishing last.",
  "Air treats all colors alike. Mirrors send Red on the longest detour.",
  "",
  "A gate sends each color up or down as it gets there. Flip it between two",
  "colors to divide the procession, and bring them home in the wanted order.",
]

const controls = [
  ("1-4", "flip a gate, at any time"),
  ("Space", "fire the flash, or pause"),
  ("r", "retry"),
  ("n p", "next or previous course"),
  ("s", "slow motion"),
  ("h", "hint"),
  ("w", "watch a winning run"),
  ("Tab", "scores"),
]

pub fn draw_rules(edit frame: Frame) {
  // A rainbow that leans toward Violet, for once.
  for color in Color.all {
    frame.put(4, 1 + Int(color), "┄┄┄───" + "━".repeat(6 + 4 * Int(color)), ink(color))
    frame.append(" {color.letter} ", filled(ink(color)))
  }

  frame.put(46, 3, "L E T   ", bright)
  frame.append("V I O L E T", Style { ..ink(:violet), bold: true })
  frame.append("   W I N", bright)

  for at, line in story { frame.put(2, 9 + at, line, plain) }
  for at, (key, action) in controls {
    frame.put(6 + 40 * (at / 4), 15 + at % 4, key.pad_end(7), bright)
    frame.append(action, plain)
  }

  stars = "★ for a win, ★ more without hints, and ★ more without slowing or pausing."
  palette.put_centered(edit frame, 20, stars, gold)
  palette.put_keys(edit frame, [("Enter", "play"), ("q", "quit")])
}

pub fn draw_scores(edit frame: Frame, game: Game) {
  palette.put_centered(edit frame, 2, headline(game), Style { ..ink(:violet), bold: true })
  for at, level in Level.all {
    stars = game.score.stars(level)
    name = "{at + 1}".pad_start(2) + "  " + level.title.pad_end(22)
    frame.put(25, 5 + at, name, if stars > 0 { plain } else { faint })
    frame.append(score.star_text(stars), gold)
  }

  total = "{game.score.total()} of {max_stars * Level.all.size} stars"
  palette.put_centered(edit frame, 17, total, gold)
  palette.put_centered(edit frame, 19, "To race these courses again: --seed {game.seed}", faint)
  palette.put_keys(edit frame, [("Enter", "back to the track"), ("g", "new game"), ("q", "quit")])
}

pub fn draw_question(edit frame: Frame, game: Game) {
  palette.put_centered(edit frame, 10, "Start a new game?", bright)
  stars = game.score.total().with_noun("star", "stars")
  palette.put_centered(edit frame, 12, "You would lose {stars}.", gold)
  palette.put_keys(edit frame, [("y", "start over"), ("n", "back to the scores"), ("q", "quit")])
}

fn headline(game: Game) -> Text {
  if game.score.total() == max_stars * Level.all.size { return "Violet is ultra." }
  left = Level.all.count(level => game.score.stars(level) == 0)
  if left == 0 { return "Violet takes the Spectrum Cup!" }
  "{left.with_noun("course", "courses")} to go for the Spectrum Cup"
}

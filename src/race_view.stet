// The screen for a race: what's wanted, where the colors are heading, the track and the keys.
import extra/tui { Frame, Style }
import ./game { Game }
import ./goal
import ./level { Level }
import ./light { Color }
import ./palette { bright, faint, filled, gold, ink, plain }
import ./race { Arrivals }
import ./score
import ./track_view

const chips_column = 14
pub const message_row = 22

pub fn draw(edit frame: Frame, game: Game) {
  draw_header(edit frame, game)
  frame.put(1, 2, "Heading for", faint)
  draw_finish(edit frame, 2, game.arrivals())
  if game.course.goal.is_met_by(game.arrivals()) { frame.append("  ✓ on course", gold) }

  track_view.draw(edit frame, game)
  palette.put_centered(edit frame, message_row, message(game), plain)
  palette.put_keys(edit frame, keys(game))
}

// Draws the title and the goal.
pub fn draw_header(edit frame: Frame, game: Game) {
  frame.put(1, 0, "LET VIOLET WIN", Style { ..ink(:violet), bold: true })
  frame.append("   Course {Int(game.level) + 1} of {Level.all.size}: ", faint)
  frame.append(game.level.title, bright)
  frame.append("  {score.star_text(game.score.stars(game.level))}", gold)
  if game.is_slow_motion { frame.put(frame.columns - 12, 0, "slow motion", bright) }

  frame.put(1, 1, "Wanted", plain)
  match game.course.goal {
    :order(colors) => draw_chips(edit frame, 1, colors.map(color => ("›", color)))
    :tie => {
      draw_chips(edit frame, 1, Color.all.map(color => ("=", color)))
      frame.append("  a perfect tie", plain)
    }
  }
}

// Draws the colors in their order of arrival, to be compared with the goal above.
pub fn draw_finish(edit frame: Frame, row: Int, times: Arrivals) {
  draw_chips(edit frame, row, finish_chips(times))
}

fn finish_chips(times: Arrivals) -> List<(Str, Color)> {
  // Every color is listed, and each sign is true: "›" for a lead, and "=" for a shared place.
  claim result.size == 7 and every color: Color {
    any chip in result { chip.1 == color }
  }

  claim every at in 1..7 {
    (result[at].0 == "›" and times[Int(result[at - 1].1)] < times[Int(result[at].1)])
      or (result[at].0 == "=" and times[Int(result[at - 1].1)] == times[Int(result[at].1)])
  }

  order = goal.standings(times)
  List.filled_by(order.size, at => {
    is_tied = at > 0 and times[Int(order[at])] == times[Int(order[at - 1])]
    (if is_tied { "=" } else { "›" }, order[at])
  })
}

// Each color comes with the sign that joins it to the one before.
fn draw_chips(edit frame: Frame, row: Int, chips: [(Str, Color)]) {
  frame.put(chips_column, row, "", plain)
  for at, (sign, color) in chips {
    if at > 0 { frame.append(" {sign} ", plain) }
    frame.append(" {color.letter} ", filled(ink(color)))
  }
}

fn message(game: Game) -> Text {
  match game.phase {
    :paused if game.is_replay => "Paused. Press Space to watch the rest, or r to take over."
    _ if game.is_replay => "This is the run that the course was made from. Press r to take over."
    :setting_up if game.is_fully_hinted() =>
      "» marks the lanes of a winning run. Press h to hide them, or w to watch."
    :setting_up if game.hinted_gates > 0 =>
      "» marks the lanes of a winning run. Press h for the next gate, or w to watch."
    :setting_up => level.advice(game.level)
    :paused => "Paused. The gates still work."
    :racing | :photo => ""
  }
}

fn keys(game: Game) -> List<(Text, Str)> {
  gates = game.course.track.size
  space = if game.phase is :setting_up {
    "fire"
  } else if game.phase is :paused {
    "go"
  } else {
    "pause"
  }

  var offers = List<(Text, Str)>()
  if not game.is_replay {
    offers.push((if gates == 1 { "1" } else { "1-{gates}" }, "flip"))
  }

  if game.can_undo() { offers.push(("u", "undo")) }

  offers + [
    ("Space", space),
    ("r", "retry"),
    ("s", if game.is_slow_motion { "fast" } else { "slow" }),
    hint_key(game),
    ("?", "help"),
    ("q", "quit"),
  ]
}

pub fn hint_key(game: Game) -> (Text, Str) {
  ("h", if game.is_fully_hinted() { "hide hints" } else { "hint" })
}

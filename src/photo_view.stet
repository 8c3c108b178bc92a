// The photo finish: a picture taken as the winner crosses the line, the sum behind each color's
// time, and the verdict.
import extra/tui { Frame, Style }
import ./game { Game }
import ./goal
import ./light { Color }
import ./palette { bright, faint, filled, gold, ink, plain }
import ./race { Arrivals, run_up }
import ./race_view
import ./score
import ./track_view { ordinal }

const photo_row = 5
const line_column = 70
const results_row = 14

// How far left of the line the last color may be drawn.
const photo_span = 60

// Each of the six leads that a finish can have gets a column of its own, so that the narrowest
// still shows. The rest of the span is to scale, with at most this many columns for a tick.
const scaled_span = photo_span - 6
const max_columns_per_tick = 3

const streak = "┄┄┄───━━━━"

pub fn draw(edit frame: Frame, game: Game) {
  times = game.arrivals()
  race_view.draw_header(edit frame, game)
  frame.put(1, 2, "Finished", plain)
  race_view.draw_finish(edit frame, 2, times)

  if game.is_won() { frame.append("  {score.star_text(game.earned)}", gold) }

  draw_photo(edit frame, times)
  for at, color in goal.standings(times) { draw_result(edit frame, results_row + at, game, color) }

  style = if game.is_won() { gold } else { bright }
  message = if game.is_replay {
    "That's how it's done. Now it's your turn."
  } else {
    verdict(game.course.goal, times)
  }

  palette.put_centered(edit frame, race_view.message_row, message, style)
  palette.put_keys(edit frame, keys(game))
}

fn draw_photo(edit frame: Frame, times: Arrivals) {
  for row in [photo_row - 1, photo_row + Color.all.size] {
    frame.put(1, row, "■ ".repeat(39), faint)
  }

  palette.put_centered(edit frame, photo_row - 1, " PHOTO FINISH ", bright)

  spots = photo_spots(times)
  for color in Color.all {
    row = photo_row + Int(color)
    Spot { gap, nose } = spots[Int(color)]
    frame.put(line_column, row, "▚", bright)
    if spots.all(spot => spot.gap == 0) {
      // In a perfect tie, the colors add up to white light again.
      frame.put(4, row, streak + "━".repeat(10), ink(color))
      frame.append("░░░▒▒▒▓▓▓" + "█".repeat(37), bright)
    } else {
      frame.put(nose - 3 - streak.char_count(), row, streak, ink(color))
    }

    frame.put(nose - 3, row, " {color.letter} ", filled(ink(color)))
    if gap > 0 { frame.put(line_column + 2, row, "+{gap}", ink(color)) }
  }
}

// Where the photo catches a color: the ticks that it's behind the winner, and the column that it
// has reached.
data Spot { gap: Int, nose: Int }

// Each color's spot, from Red to Violet.
fn photo_spots(times: Arrivals) -> List<Spot> {
  claim result.size == 7
  claim every at, spot in result { times.min() == times[at] - spot.gap }

  // Only a winner touches the line, nobody is out of the picture, and a color is shown ahead of
  // another exactly if it beat it.
  claim every spot in result {
    (spot.nose == line_column) == (spot.gap == 0)
      and line_column - photo_span <= spot.nose <= line_column
  }

  claim every a in 0..7 {
    every b in 0..7 { (result[a].nose > result[b].nose) == (times[a] < times[b]) }
  }

  order = goal.standings(times)
  best = times[Int(order[0])]
  spread = times[Int(order[order.size - 1])] - best
  scaled = times.map(time => columns_behind(time - best, spread))
  prove every a in 0..7 {
    every b in 0..7 {
      if times[a] <= times[b] { scaled[a] <= scaled[b] }
    }
  }

  leads = leads_ahead(times)
  List.filled_by(times.size, at => Spot {
    gap: times[at] - best,
    nose: line_column - scaled[at] - leads[at],
  })
}

// A gap drawn to scale, rounded up.
fn columns_behind(gap: Int, spread: Int) -> Int {
  claim if 0 <= gap <= spread { 0 <= result <= scaled_span and (result == 0) == (gap == 0) }

  (gap * scaled_span).ceil_div(max(spread, scaled_span / max_columns_per_tick))
}

// For each color, how many different times are better than its own.
fn leads_ahead(times: Arrivals) -> List<Int> {
  claim result.size == 7
  claim every a in 0..7 {
    0 <= result[a] <= 6 and (result[a] == 0) == (times.min() == times[a])
  }

  claim every a in 0..7 {
    every b in 0..7 { (result[a] < result[b]) == (times[a] < times[b]) }
  }

  different = Set.of(times).keys()
  times.map(time => different.count(other => other < time))
}

fn draw_result(edit frame: Frame, row: Int, game: Game, color: Color) {
  journey = game.journey(color)
  terms = journey.legs.map(leg => " + {leg.delay} {leg.lane.material().pad_end(7)}")
  place = ordinal(goal.place(game.arrivals(), color))
  name = "{place} {color.title.pad_end(6)}  "
  sum = "{run_up}{terms.join("")} = "
  total = "{journey.arrival}".pad_start(3)

  frame.put((frame.columns - name.size - sum.size - total.size) / 2, row, name, ink(color))
  frame.append(sum, plain)
  frame.append(total, Style { ..ink(color), bold: true })
}

fn verdict(wanted: goal.Goal, times: Arrivals) -> Text {
  match wanted {
    :order(colors) => {
      (ahead, behind) =
        goal.first_upset(colors, times) else return "Violet wins, and every color is in its place!"

      gap = times[Int(ahead)] - times[Int(behind)]
      outcome = if gap == 0 { "they tied" } else { "was {gap} ticks behind" }
      "Not this time. {ahead.title} had to beat {behind.title}, but {outcome}."
    }
    :tie => {
      if wanted.is_met_by(times) {
        return "A perfect tie! The seven colors are white light again."
      }

      order = goal.standings(times)
      (first, last) = (order[0], order[order.size - 1])
      gap = times[Int(last)] - times[Int(first)]
      "Not a tie. {first.title} was {gap} ticks ahead of {last.title}."
    }
  }
}

fn keys(game: Game) -> List<(Text, Str)> {
  if game.is_won() {
    return [("Enter", "carry on"), ("r", "race again"), ("q", "quit")]
  }

  [("Enter", "try again"), race_view.hint_key(game), ("w", "watch a winning run"), ("q", "quit")]
}

// Draws the track and the light on it. Each color has its own row in a lane, so the flash starts as
// an upright rainbow, and leans over as the colors string out.
import extra/tui { Frame, Style }
import ./game { Game }
import ./goal
import ./light { Color, Lane, lane_length }
import ./palette { bright, faint, filled, ink, plain }
import ./race { Leg, Side, run_up }

// The gates' numbers are on this row, between the top lanes and the bottom ones.
const middle_row = 12

// The step of a lane at which the left mirrors stand.
const first_mirror = 3

// The ticks for which a color's turn into the other row of lanes stays lit.
const afterglow = 2

// `zoom` is the columns for each step that light takes.
data Layout { lamp: Int, zoom: Int }

fn Layout.new(gates: Int) -> Layout {
  zoom = if gates <= 2 { 2 } else { 1 }
  width = (run_up + gates * lane_length) * zoom + "▚ 1st".char_count()
  Layout { lamp: (palette.columns - width) / 2, zoom }
}

// The finish line is where one more gate would be.
fn Layout.gate_column(self, gate: Int) -> Int { @lamp + (run_up + gate * lane_length) * @zoom }

fn row_of(side: Side, color: Color) -> Int {
  match side {
    :top => middle_row - Color.all.size + Int(color)
    :bottom => middle_row + 1 + Int(color)
  }
}

table tint(lane: Lane) -> tui.Color {
  :air        => :numbered(233)
  :glass(_)   => :numbered(234)
  :mirrors(_) => :numbered(236)
}

fn in_lane(lane: Lane, style: Style) -> Style { Style { ..style, background: tint(lane) } }

fn lane_name(lane: Lane) -> Text {
  match lane {
    :air => lane.material()
    :glass(strength) | :mirrors(strength) => "{lane.material()} ×{strength}"
  }
}

// The 1st to the 7th.
pub fn ordinal(place: Int) -> Text {
  suffix = match place {
    1 => "st"
    2 => "nd"
    3 => "rd"
    else => "th"
  }

  "{place}{suffix}"
}

pub fn draw(edit frame: Frame, game: Game) {
  layout = Layout.new(game.course.track.size)
  for gate in 0..game.course.track.size {
    for side in Side.all { draw_lane(edit frame, layout, game, gate, side) }
  }

  for color in Color.all { draw_trail(edit frame, layout, game, color) }
  for gate in 0..game.course.track.size {
    for side in Side.all { draw_delays(edit frame, layout, game, gate, side) }
    draw_gate(edit frame, layout, game, gate)
  }

  draw_hints(edit frame, layout, game)
  draw_ends(edit frame, layout, game)
  for color in Color.all { draw_color(edit frame, layout, game, color) }
}

fn draw_lane(edit frame: Frame, layout: Layout, game: Game, gate: Int, side: Side) {
  lane = game.course.track[gate].lane(side)
  left = layout.gate_column(gate)
  name_row = if side is :top { row_of(side, :red) - 1 } else { row_of(side, :violet) + 1 }
  name_style = if game.open_side(gate) == side { bright } else { faint }
  frame.put(left + 2, name_row, lane_name(lane), name_style)

  texture = (if lane is :glass(_) { "░" } else { " " }).repeat(lane_length * layout.zoom)
  for color in Color.all {
    frame.put(left, row_of(side, color), texture, in_lane(lane, Style { color: :numbered(31) }))
    frame.put(left, row_of(side, color), "┊", in_lane(lane, faint))
  }
}

// Draws what shows through a trail: each color's delay, and its pair of mirrors.
fn draw_delays(edit frame: Frame, layout: Layout, game: Game, gate: Int, side: Side) {
  lane = game.course.track[gate].lane(side)
  left = layout.gate_column(gate)
  for color in Color.all {
    row = row_of(side, color)
    frame.put(
      layout.gate_column(gate + 1) - 4,
      row,
      "{lane.delay(color)}",
      in_lane(lane, ink(color)),
    )
    if lane is :mirrors(_) {
      silver = in_lane(lane, plain)
      frame.put(left + first_mirror * layout.zoom - 1, row, "(", silver)
      frame.put(left + (first_mirror + color.detour()) * layout.zoom + 1, row, ")", silver)
    }
  }
}

// A gate is a shutter across the lane that's closed, with its key beside it.
fn draw_gate(edit frame: Frame, layout: Layout, game: Game, gate: Int) {
  // The shutter is never across the lane that the next color will take, and the arrow points there.
  claim before Frame.put(_, _, row, text, _) {
    (if text == "█" { (row > middle_row) == (game.open_side(gate) is :top) })
      and (if text == "▲" { game.open_side(gate) is :top })
      and (if text == "▼" { game.open_side(gate) is :bottom })
  }

  column = layout.gate_column(gate)
  (closed, arrow) = if game.open_side(gate) is :top { (Side.bottom, "▲") } else { (Side.top, "▼") }
  for color in Color.all { frame.put(column, row_of(closed, color), "█", plain) }
  frame.put(column - 1, middle_row, " {gate + 1} ", filled(bright))
  frame.put(column + 3, middle_row, arrow, bright)
}

// Marks the lane that each color took in the generator's run.
fn draw_hints(edit frame: Frame, layout: Layout, game: Game) {
  for color in Color.all {
    journey = race.journey(game.course.track, game.course.solution, color)
    for gate, leg in journey.legs[..game.hinted_gates] {
      style = in_lane(leg.lane, Style { ..ink(color), bold: true })
      frame.put(layout.gate_column(gate) + 1, row_of(leg.side, color), "»", style)
    }
  }
}

// Draws the lamp, with the white flash until it reaches the first gate, and the finish line.
fn draw_ends(edit frame: Frame, layout: Layout, game: Game) {
  frame.put(layout.lamp, middle_row, "─".repeat(run_up * layout.zoom - 1), faint)
  frame.put(layout.lamp, middle_row, "☼", bright)
  if 0 < game.clock < run_up {
    frame.put(layout.lamp + game.clock * layout.zoom, middle_row, "█", bright)
  }

  for row in row_of(:top, :red)..=row_of(:bottom, :violet) {
    frame.put(layout.gate_column(game.course.track.size), row, "▚", bright)
  }
}

// How many columns into its lane a color is, some ticks after it entered.
fn distance(lane: Lane, color: Color, ticks: Int, zoom: Int) -> Int {
  :mirrors(strength) = lane else return ticks * lane_length * zoom / lane.delay(color)

  // It runs to the right mirror, makes its round trips to the left one, and then goes on.
  gap = color.detour()
  bouncing = ticks - (first_mirror + gap)
  if bouncing <= 0 { return ticks * zoom }
  if bouncing >= 2 * gap * strength { return (ticks - 2 * gap * strength) * zoom }
  (first_mirror + (bouncing % (2 * gap) - gap).abs()) * zoom
}

fn leg_distance(leg: Leg, color: Color, clock: Int, zoom: Int) -> Int {
  distance(leg.lane, color, min(clock - leg.start, leg.delay), zoom)
}

fn draw_trail(edit frame: Frame, layout: Layout, game: Game, color: Color) {
  var came_from = middle_row
  for gate, leg in game.journey(color).legs {
    if leg.start > game.clock { return }
    (left, row) = (layout.gate_column(gate), row_of(leg.side, color))
    trail = "─".repeat(leg_distance(leg, color, game.clock, layout.zoom))
    frame.put(left, row, trail, in_lane(leg.lane, ink(color)))
    if game.clock - leg.start < afterglow and row != came_from {
      for between in min(row, came_from)..=max(row, came_from) {
        frame.put(left - 1, between, "┃", if gate == 0 { bright } else { ink(color) })
      }
    }

    came_from = row
  }
}

// Draws the color's letter where it is now, or its place once it has finished.
fn draw_color(edit frame: Frame, layout: Layout, game: Game, color: Color) {
  journey = game.journey(color)
  gate = journey.legs.find_last_where(leg => leg.start <= game.clock) else return
  leg = journey.legs[gate]
  column = layout.gate_column(gate) + leg_distance(leg, color, game.clock, layout.zoom)
  row = row_of(leg.side, color)
  frame.put(column, row, color.letter, filled(ink(color)))
  if journey.arrival <= game.clock {
    frame.put(column + 2, row, ordinal(goal.place(game.arrivals(), color)), ink(color))
  }
}

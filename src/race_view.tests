import ./races { Steps, finish_race, race_after }
import ./screens { finish_text, letters, place_text, squeezed }

fn screen_of(game: Game) -> List<Text> {
  var frame = Frame.new((80, 24))
  draw(edit frame, game)
  screens.rows_of(frame)
}

// The column of each gate, going by its key on the middle row, and then that of the finish line.
fn posts(rows: [Text]) -> List<Int> {
  cells = rows[12].char_list()
  ['1', '2', '3', '4', '▚'].filter_map(mark => cells.find(mark))
}

// A color has one row in the top lanes, and one in the bottom lanes.
fn lane_row(side: race.Side, color: Int) -> Int {
  color + if side is :top { 5 } else { 13 }
}

fn other(side: race.Side) -> race.Side {
  if side is :top { :bottom } else { :top }
}

// Reads a gate's arrow, and checks that its shutter agrees.
fn shown_side(rows: [Text], gate: Int) -> race.Side {
  column = posts(rows)[gate]
  arrow = rows[12].char_list()[column + 3]
  expect arrow is '▲' | '▼'
  side: race.Side = if arrow == '▲' { :top } else { :bottom }
  for color in 0..7 {
    expect rows[lane_row(side, color)].char_list()[column] != '█'

    // A color that has just got in is drawn over the shutter.
    expect ['█', letters[color]].has(rows[lane_row(other(side), color)].char_list()[column])
  }

  side
}

// Checks that every color which reaches a gate on the next tick is then drawn in the lane that the
// screen showed open.
fn tick_and_watch_the_gates(edit game: Game) {
  var entering = List<(Int, Int)>()
  for color in Color.all {
    gate = game.journey(color).legs.find_where(leg => leg.start == game.clock + 1) else continue
    entering.push((Int(color), gate))
  }

  if entering.is_empty() { return game.tick() }
  earlier = screen_of(game)
  game.tick()
  later = screen_of(game)
  for (color, gate) in entering {
    side = shown_side(earlier, gate)
    expect later[lane_row(side, color)].char_list()[posts(later)[gate]] == letters[color]
    expect not later[lane_row(other(side), color)].char_list().has(letters[color])
  }
}

test "each color takes the lane that the screen showed open" (
  seed: Int,
  level: Level,
  steps: Steps,
) {
  var game = race_after(seed, level, [])
  for (wait, gate) in steps {
    for _ in 0..wait { tick_and_watch_the_gates(edit game) }
    game.flip(gate)
  }

  while game.phase is :racing { tick_and_watch_the_gates(edit game) }
  expect game.phase is :photo
}

test "so it does in a replay" {
  var game = race_after(1, each(Level.flip_back, :final), [])
  game.watch()
  while game.phase is :racing { tick_and_watch_the_gates(edit game) }
  expect game.flips == game.course.solution
}

test "each lane shows the delays that it adds" (seed: Int, level: Level) {
  game = race_after(seed, level, [])
  rows = screen_of(game)
  columns = posts(rows)
  for gate, stage in game.course.track {
    for (side, lane) in [(race.Side.top, stage.top), (race.Side.bottom, stage.bottom)] {
      for color in Color.all {
        cells = rows[lane_row(side, Int(color))].char_list()[columns[gate]..columns[gate + 1]]
        expect cells.filter(cell => cell.is_digit()).map(cell => "{cell}").join("")
          == "{lane.delay(color)}"
      }
    }
  }
}

test "the forecast is how the race then ends" (seed: Int, level: Level, steps: Steps) {
  var game = race_after(seed, level, steps)
  forecast = squeezed(screen_of(game)[2])
  finish_race(edit game)
  finish = finish_text(game.arrivals())
  expect forecast == "Heading for {finish}" + if game.is_won() { " ✓ on course" } else { "" }
}

// What's written beyond the finish line for each color, in either of its rows.
fn shown_places(game: Game) -> List<Text> {
  rows = screen_of(game)
  line = posts(rows)[game.course.track.size]
  List.filled_by(7, color => {
    cells = race.Side.all.flat_map(side => rows[lane_row(side, color)].char_list()[line + 1..])
    squeezed(cells.map(cell => "{cell}").join(""))
  })
}

test "a color gets its final place as it finishes, and no sooner" (
  seed: Int,
  level: Level,
  steps: Steps,
) {
  var game = race_after(seed, level, steps)
  times = game.arrivals()
  while game.phase is :racing {
    if times.has(game.clock) or times.has(game.clock + 1) {
      for color, shown in shown_places(game) {
        expect shown == if times[color] <= game.clock { place_text(times, color) } else { "" }
      }
    }

    game.tick()
  }
}

test "a shared place is shown as one, in the forecast and at the line" {
  var game = race_after(2, :first_split, [(33, 1)])
  expect squeezed(screen_of(game)[2]) == "Heading for R › O = Y › G › B › I › V"
  while game.clock < 85 { game.tick() }
  expect shown_places(game) == ["1st", "2nd", "2nd", "4th", "", "", ""]
}

test "a color and its trail are only in the lanes that it took" (
  seed: Int,
  level: Level,
  steps: Steps,
) {
  game = race_after(seed, level, steps)
  rows = screen_of(game)
  columns = posts(rows)
  for color in Color.all {
    for gate, leg in game.journey(color).legs {
      for side in race.Side.all {
        cells = rows[lane_row(side, Int(color))].char_list()[columns[gate]..columns[gate + 1]]
        has_entered = side == leg.side and leg.start <= game.clock
        has_left = has_entered and leg.start + leg.delay <= game.clock
        expect cells.has(letters[Int(color)]) == (has_entered and not has_left)
        if has_left or not has_entered { expect cells.has('─') == has_left }
      }
    }
  }
}

test "each letter is in its own color, and the open lane's name is lit" {
  var frame = Frame.new((80, 24))
  draw(edit frame, race_after(1, :first_split, [(0, 1), (36, 3)]))
  rows = frame.runs()
  for color in Color.all {
    // It's in the goal, in the forecast and on the track.
    runs = rows.flat_map(row => row.filter(run => run.text.trim() == color.letter))
    expect runs.map(run => run.style.color) == List.filled(3, palette.hue(color))
  }

  lit = [4, 20].map(row => rows[row].filter(run => run.style == bright).map(run => run.text))
  expect lit == [["mirrors ×2"], ["air"]]
}

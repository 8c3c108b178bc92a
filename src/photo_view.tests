import ./level { Level }
import ./races { Steps, finish_race, race_after }
import ./screens { finish_text, letters, names, place_text, squeezed }
import ./winnable

const reversed = goal.Goal.order([:violet, :indigo, :blue, :green, :yellow, :orange, :red])

test "the verdict says what went wrong" {
  expect verdict(reversed, [70, 60, 50, 40, 30, 20, 10])
    == "Violet wins, and every color is in its place!"
  expect verdict(reversed, [70, 60, 50, 40, 44, 20, 10])
    == "Not this time. Blue had to beat Green, but was 4 ticks behind."
  expect verdict(reversed, [70, 60, 50, 40, 30, 20, 20])
    == "Not this time. Violet had to beat Indigo, but they tied."
  expect verdict(:tie, [40, 40, 34, 40, 40, 42, 40])
    == "Not a tie. Yellow was 8 ticks ahead of Indigo."
  expect verdict(:tie, [40, 40, 40, 40, 40, 40, 40]).starts_with("A perfect tie!")
}

test "only a winner touches the line, and nobody is out of the picture" (gap: u8, more: u8) {
  behind = columns_behind(gap, Int(gap) + more)
  expect (behind == 0) == (gap == 0) and behind <= 60
}

fn photo_of(take game: Game) -> List<Text> {
  finish_race(edit game)
  var frame = Frame.new((80, 24))
  draw(edit frame, game)
  screens.rows_of(frame)
}

test "the picture shows who was ahead, and by how much" (seed: Int, level: Level, steps: Steps) {
  game = race_after(seed, level, steps)
  (times, rows) = (game.arrivals(), photo_of(game))
  best = times.min() else panic("there are seven")
  var columns = List<Int>()
  for color, time in times {
    cells = rows[5 + color].char_list()
    line = cells.find('▚') else panic("there's no finish line")
    column = cells.find(letters[color]) else panic("{names[color]} is out of the picture")
    expect line == 70 and column <= 68 and (column == 68) == (time == best)
    expect squeezed(rows[5 + color].cut_text("▚").1 else "")
      == if time == best { "" } else { "+{time - best}" }
    expect cells.has('█') == times.all(other => other == best)
    columns.push(column)
  }

  for a in 0..7 {
    for b in 0..7 {
      if times[a] == times[b] { expect columns[a] == columns[b] }
      if times[a] < times[b] { expect columns[a] > columns[b] }
    }
  }
}

test "the results give each color's place, route and time" (seed: Int, level: Level, steps: Steps) {
  game = race_after(seed, level, steps)
  (times, rows) = (game.arrivals(), photo_of(game))
  for at, color in Color.all.sorted_by(color => (times[Int(color)], Int(color))) {
    terms = game.journey(color).legs.map(leg => match leg.lane {
      :air => "{leg.delay} air"
      :glass(_) => "{leg.delay} glass"
      :mirrors(_) => "{leg.delay} mirrors"
    })

    index = Int(color)
    expect squeezed(rows[14 + at])
      == "{place_text(times, index)} {names[index]} 5 + {terms.join(" + ")} = {times[index]}"
  }
}

test "the photo cheers exactly if the finish reads as the goal does" (
  seed: Int,
  level: Level,
  steps: Steps,
  is_copied: Bool,
) {
  var game = race_after(seed, level, if is_copied { [] } else { steps })
  if is_copied {
    game.retry()
    winnable.copy_the_generator(edit game)
  }

  (finish, rows) = (finish_text(game.arrivals()), photo_of(game))
  wanted = squeezed(rows[1]).trim_prefix("Wanted ").trim_suffix(" a perfect tie")
  is_win = wanted == finish
  expect is_win or not is_copied
  expect squeezed(rows[2]) == if is_win { "Finished {finish} ★★★" } else { "Finished {finish}" }
  expect (rows[22].contains("Violet wins") or rows[22].contains("A perfect tie!")) == is_win
  expect rows[23].contains("carry on") == is_win
}

test "colors that tie are level in the photo, and share a place" {
  rows = photo_of(race_after(2, :first_split, [(33, 1)]))
  expect squeezed(rows[2]) == "Finished R › O = Y › G › B › I › V"
  expect [5, 6, 7, 8, 11].map(row => rows[row].trim_end()) == [
    "                                                         ┄┄┄───━━━━ R ▚",
    "                                                     ┄┄┄───━━━━ O     ▚ +2",
    "                                                     ┄┄┄───━━━━ Y     ▚ +2",
    "                                       ┄┄┄───━━━━ G                   ▚ +14",
    "┄───━━━━ V                                                            ▚ +50",
  ]

  expect rows[14..18].map(row => row.words().list()[..2].join(" "))
    == ["1st Red", "2nd Orange", "2nd Yellow", "4th Green"]
}

test "a perfect tie is white light, with all seven first" {
  var game = race_after(1, :first_tie, [])
  game.retry()
  winnable.copy_the_generator(edit game)
  rows = photo_of(game)
  expect squeezed(rows[2]) == "Finished R = O = Y = G = B = I = V ★★★"
  for color in 0..7 {
    expect rows[5 + color].trim_end().ends_with("██ {letters[color]} ▚")
    expect squeezed(rows[14 + color]).starts_with("1st {names[color]} ")
  }
}

test "a narrow lead shows in a field that's strung far out" {
  var game = race_after(278, :final, [(0, 1), (0, 2)])
  for time in [143, 161] {
    while game.clock < time { game.tick() }
    game.flip(3)
  }

  expect game.arrivals() == [223, 177, 179, 157, 135, 113, 91]

  rows = photo_of(game)
  orange = rows[6].char_list().find('O') else panic("Orange is out of the picture")
  yellow = rows[7].char_list().find('Y') else panic("Yellow is out of the picture")
  expect orange > yellow
}

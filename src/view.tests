// What each screen shows.
import ./player { Move, Player }
import ./screens { squeezed }
import ./level { Level }

test "the forecast follows the gates" {
  var player = Player.new(1, :first_win)
  expect player.screen()
    .contains("Wanted        V  ›  I  ›  B  ›  G  ›  Y  ›  O  ›  R                  not saved\n")
  expect player.screen().contains("Heading for   R  ›  O  ›  Y  ›  G  ›  B  ›  I  ›  V\n")
  expect not player.screen().contains("on course")
  player.press("1")
  expect player.screen()
    .contains("Heading for   V  ›  I  ›  B  ›  G  ›  Y  ›  O  ›  R   ✓ on course")
}

test "each level's advice fits on the screen" {
  chosen = each(Level.all)
  expect Player.new(1, chosen).screen().contains(level.advice(chosen))
}

test "the white flash runs from the lamp to the first gate" {
  var player = Player.after(:first_split, " ")
  for tick, column in [none, some(2), some(4), some(6), some(8), none] {
    player.wait_until(tick)
    cells = player.screen().lines()[12].char_list()
    expect cells[0] == '☼' and cells.find('█') == column and cells.count(cell => cell == '█') <= 1
  }
}

test "the photo finish shows each color's route and sum" {
  var player = Player.new(1, :first_split)
  player.play_solution()
  screen = player.screen()
  expect screen.contains("PHOTO FINISH") and screen.contains("Violet wins")
  expect screen.contains("1st Violet  5 + 20 mirrors + 16 air     =  41")
  expect screen.contains("7th Yellow  5 + 36 mirrors + 34 glass   =  75")
}

test "every sum in a photo finish adds up" (seed: Int, level: Level) {
  var player = Player.new(seed, level)
  for flip in copy player.game.course.solution {
    if flip.time == 0 { player.press("{flip.gate + 1}") }
  }

  player.press(" ")
  player.skip_to_photo()

  screen = player.screen()
  for line in screen.lines()[14..21] {
    numbers = line.words().filter_map(word => word.to_int())
    expect numbers.size == level.gates + 2
    expect numbers[..numbers.size - 1].sum() == numbers.last()
  }
}

test "each hint marks one more gate, and another course starts with none" {
  var player = Player.new(1, :first_split)
  for marks in [7, 14, 0, 7] {
    player.press("h")
    expect player.screen().lines()[5..20].sum(line => line.count("»")) == marks
  }

  player.press("p")
  expect not player.screen().contains("»")
}

test "the hints show where the procession divides" {
  var player = Player.after(:first_split, "hh")
  screen = player.screen()
  top_lanes = screen.lines()[5..12]
  expect top_lanes.map(line => line.count("»")) == [2, 2, 2, 1, 1, 1, 1]
}

test "the title page names the game, its course and its stars" {
  seed = each(1, Int.min_value())
  var player = Player.new(seed, :first_win)
  for _ in Level.all {
    player.make(:win)
    player.press("\r")
  }

  player.press("\r?")
  screen = player.screen()
  expect screen.contains("Game {seed}\n") and screen.contains("Course 10, with 30 of 30 stars\n")
}

test "with no saves, every screen says so, and the warning covers nothing" {
  var player = Player.new(Int.min_value(), each(Level.all))
  player.press("hs")
  moves = each(List<Move>(), [:space], [:finish], [:win], [:rules], [:scores], [:scores, :games])
  for move in moves { player.make(move) }
  screen = player.screen()
  expect screen.lines()[1].ends_with("  not saved") and screen.count("not saved") == 1
  if player.game.sheet is none and player.game.course.goal is :tie {
    expect screen.contains("a perfect tie")
  }

  player.session.resize(each((79, 24), (80, 1), (9, 5)))
  expect player.screen().contains("not saved")
}

test "the row of keys fits, with all of its longest labels" {
  var player = Player.after(:final, "hhhhs4 ")
  expect player.screen().lines()[23].trim()
    == "1-4 flip  u undo  Space pause  r retry  s fast  h hide hints  ? help  q quit"
}

test "the rules list u, among the other keys" {
  screen = Player.after(:first_win, "?").screen()
  expect screen.lines()[15..22].map(line => squeezed(line)) == [
    "1-4 flip a gate, at any time s slow motion",
    "u undo a flip no color has met h hint",
    "Space fire the flash, or pause w watch a winning run",
    "r retry Tab scores",
    "n p next or previous course",
    "",
    "★ for a win, ★ more without hints, and ★ more without slowing or pausing.",
  ]
}

test "in a larger terminal, the same screen is centered" {
  (columns, rows, right, lower) = each((100, 30, 10, 3), (83, 27, 1, 1))
  var player = Player.new(1, :first_win)
  screen = player.screen()
  moved = screen.lines().map(line => if line == "" { "" } else { " ".repeat(right) + line })
  player.resize(columns, rows)
  expect player.screen().trim_end() == "\n".repeat(lower) + moved.join("\n")
}

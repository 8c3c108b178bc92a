// Taking back a flip with u, as the player sees it. game.tests has the rule itself.
import ./level { Level }
import ./player { Moves, Player }
import ./races
import ./screens { down, squeezed }

const violet_first = "V › I › B › G › Y › O › R"
const red_first = "R › O › Y › G › B › I › V"
const all_tied = "R = O = Y = G = B = I = V"

// The way that each gate points on the screen, from left to right.
fn Player.arrows(edit self) -> Text {
  @screen().lines()[12].chars.filter(cell => cell is '▲' | '▼').map(cell => "{cell}").join("")
}

fn Player.forecast(edit self) -> Text {
  squeezed(@screen().lines()[2]).trim_prefix("Heading for ").trim_suffix(" ✓ on course")
}

fn Player.offers_undo(edit self) -> Bool { @screen().lines()[23].contains("u undo") }

fn Player.ignores_undo(edit self) -> Bool {
  (was, screen) = (copy @game, @screen())
  @press("u")
  @game == was and @screen() == screen and not screen.contains("u undo")
}

test "u takes back a flip, and is offered until there's none left" {
  var player = Player.new(1, :first_win)
  expect not player.offers_undo()
  player.press("1")
  expect player.offers_undo() and player.forecast() == violet_first
  player.press("u")
  expect player.arrows() == "▲" and player.forecast() == red_first and player.ignores_undo()
}

test "each u takes back an earlier flip, with Caps Lock or without" {
  var player = Player.after(:first_tie, "212")
  expect player.forecast() == all_tied
  for (key, arrows) in [("u", "▼▼"), ("U", "▲▼"), ("u", "▲▲")] {
    player.press(key)
    expect player.arrows() == arrows
  }
}

test "u in a race neither holds it up nor costs a star" {
  var player = Player.after(:first_tie, "1 ")
  player.wait_until(10)
  player.press("2")
  expect player.forecast() == violet_first
  player.wait_until(15)
  player.session.advance(100ms)
  player.press("u")
  expect player.forecast() == all_tied and player.game.phase is :racing and player.game.clock == 15
  expect player.wait() == 25ms

  player.wait_for_photo()
  expect player.game.arrivals() == List.filled(7, 69) and player.stars_in_photo() == 3
}

test "u leaves a race paused, and the pause still costs its star" {
  var player = Player.after(:first_tie, "1 ")
  player.wait_until(10)
  player.press(" 2u")
  expect player.screen().contains("Paused") and player.game.clock == 10
  expect player.forecast() == all_tied
  player.press(" ")
  player.wait_for_photo()
  expect player.stars_in_photo() == 2
}

test "a starting setting that's taken back in the race is gone for the next try too" {
  var player = Player.after(:first_split, "2 ")
  player.wait_until(10)
  player.press("u")
  expect player.arrows() == "▲▲"
  player.wait_for_photo()
  times = player.game.arrivals()
  expect times[0] == 71 and times[6] == 83 and times[1..6].all(time => 71 < time < 83)
  player.press("\r")
  expect player.arrows() == "▲▲" and player.ignores_undo()
}

test "u does nothing at the photo, and after a retry takes back a setting but no star" {
  var player = Player.after(:first_split, "2 ")
  player.wait_until(38)
  player.press("2")
  player.wait_for_photo()
  expect squeezed(player.screen().lines()[2]).contains("V › I › B › G › R › O › Y")
  expect player.stars_in_photo() == 3 and player.ignores_undo()
  player.press("r")
  expect player.arrows() == "▲▼"
  player.press("u")
  expect player.arrows() == "▲▲" and player.screen().lines()[0].ends_with("★★★")
}

test "u takes back neither a hint nor a replay, but does take back the settings kept from one" {
  var player = Player.after(:first_win, "h1u")
  expect player.arrows() == "▲" and player.screen().lines()[5..20].sum(line => line.count("»")) == 7
  player.press("1 ")
  player.wait_for_photo()
  expect player.stars_in_photo() == 2

  player.press("rw")
  player.wait_until(2)
  expect player.ignores_undo()
  player.wait_for_photo()
  expect player.screen().contains("1st Violet")
  player.press("r")
  expect player.arrows() == "▼"
  player.press("u")
  expect player.arrows() == "▲"
}

test "u does nothing on a sheet, or after going to another course or game" {
  var player = Player.after(:first_win, "1?u\r\tu\r")
  expect player.arrows() == "▼"
  player.press(each("np", "\tg", "h\tg\tl{down}\r"))
  expect player.arrows() == "▲" and player.ignores_undo()
}

// On this course Violet is the first to reach gate 2, on tick 25.
test "u can't call back a color that has met the flip" {
  var player = Player.after(:first_split, "2 ")
  player.wait_until(24)
  expect player.offers_undo()
  player.wait_until(25)
  if each(false, true) { player.press(" ") }
  expect player.ignores_undo() and player.arrows() == "▲▼"

  // A retry takes the colors back to the lamp.
  player.press("ru")
  expect player.arrows() == "▲▲"
}

test "u is offered exactly when it would do something" (
  level: Level,
  moves: Moves,
  gate: races.GateKey,
  ticks: races.Wait,
) {
  var player = Player.new(1, level)
  for move in moves { player.make(move) }
  player.press(each("", "{gate + 1}", "{gate + 1} "))
  player.skip_ticks(ticks)
  (was, is_offered) = (copy player.game, player.offers_undo())
  player.press("u")
  expect is_offered == (player.game != was)
}

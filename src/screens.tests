// Helpers for the tests that read a screen back, and compare what it says with the race.
import extra/tui { Frame }
import ./game { Game }
import ./level { Level }
import ./race { Arrivals }

// Each step waits for some ticks and then flips a gate, which the course may not have.
pub type Wait = Int where 0 <= it <= 40
pub type GateKey = Size where it < 4
pub type Steps = List<(Wait, GateKey)> where it.size <= 10

// The colors' letters and names, from Red to Violet.
pub const letters = ['R', 'O', 'Y', 'G', 'B', 'I', 'V']
pub const names = ["Red", "Orange", "Yellow", "Green", "Blue", "Indigo", "Violet"]

// A race on which these steps have been taken.
pub fn race_after(seed: Int, level: Level, steps: Steps) -> Game {
  var game = Game.new(seed)
  game.skip(Int(level))
  game.fire_or_pause()
  for (wait, gate) in steps {
    for _ in 0..wait { game.tick() }
    game.flip(gate)
  }

  game
}

// Every row of the frame, at its full width.
pub fn rows_of(frame: Frame) -> List<Text> {
  text = frame.text()
  lines = text.lines()
  List.filled_by(frame.rows, row => (lines.get(row) else "").pad_end(frame.columns))
}

// A row's words, with one space between them.
pub fn squeezed(row: Str) -> Text { row.words().list().join(" ") }

pub fn place_text(times: Arrivals, color: Int) -> Str {
  ["1st", "2nd", "3rd", "4th", "5th", "6th", "7th"][times.count(time => time < times[color])]
}

// A finish as it should be spelled, such as "V › B = I › G › R = O = Y".
pub fn finish_text(times: Arrivals) -> Text {
  groups = Set.of(times).keys().sorted().map(time => {
    [0, 1, 2, 3, 4, 5, 6]
      .filter(color => times[color] == time)
      .map(color => "{letters[color]}")
      .join(" = ")
  })

  groups.join(" › ")
}

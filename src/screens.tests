// Helpers for the tests that type at a screen and read it back.
import extra/tui { Frame }
import ./race { Arrivals }

// What a terminal sends for these keys.
pub const escape = "\x1b"
pub const up = "\x1b[A"
pub const down = "\x1b[B"

// The colors' letters and names, from Red to Violet.
pub const letters = ['R', 'O', 'Y', 'G', 'B', 'I', 'V']
pub const names = ["Red", "Orange", "Yellow", "Green", "Blue", "Indigo", "Violet"]

// What a terminal of 80 by 24 shows after all of this output.
pub fn shown_after(output: [u8]) -> Text {
  var pane = tui.Pane.new(80, 24, 0)
  _ = pane.push(output)
  pane.frame(0).text()
}

// Every row of the frame, at its full width.
pub fn rows_of(frame: Frame) -> List<Text> {
  text = frame.text()
  lines = text.lines()
  List.filled_by(frame.rows, row => (lines.get(row) else "").pad_end(frame.columns))
}

// A row's words, with one space between them.
pub fn squeezed(row: Str) -> Text { row.words().list().join(" ") }

// The rows of the list of games that are in view.
pub fn listed_games(screen: Str) -> List<Text> {
  screen.lines().filter(line => line.contains("Game ")).map(line => squeezed(line))
}

pub fn stars_in_photo(screen: Str) -> Int { screen.lines()[2].count("★") }

pub fn place_text(times: Arrivals, color: Int) -> Str {
  ["1st", "2nd", "3rd", "4th", "5th", "6th", "7th"][times.count(time => time < times[color])]
}

// A finish as it should be spelled, such as "V › B = I › G › R = O = Y".
pub fn finish_text(times: Arrivals) -> Text {
  groups = Set.of(times).keys().sorted().map(time => {
    [0, 1, 2, 3, 4, 5, 6]
      .filter(color => times[color] == time)
      .map(color => "{letters[color]}")
      .join(" = ")
  })

  groups.join(" › ")
}

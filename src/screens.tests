// Helpers for the tests that read a screen back, and compare what it says with the race.
import extra/tui { Frame }
import ./race { Arrivals }

// The colors' letters and names, from Red to Violet.
pub const letters = ['R', 'O', 'Y', 'G', 'B', 'I', 'V']
pub const names = ["Red", "Orange", "Yellow", "Green", "Blue", "Indigo", "Violet"]

// Every row of the frame, at its full width.
pub fn rows_of(frame: Frame) -> List<Text> {
  text = frame.text()
  lines = text.lines()
  List.filled_by(frame.rows, row => (lines.get(row) else "").pad_end(frame.columns))
}

// A row's words, with one space between them.
pub fn squeezed(row: Str) -> Text { row.words().list().join(" ") }

pub fn place_text(times: Arrivals, color: Int) -> Str {
  ["1st", "2nd", "3rd", "4th", "5th", "6th", "7th"][times.count(time => time < times[color])]
}

// A finish as it should be spelled, such as "V › B = I › G › R = O = Y".
pub fn finish_text(times: Arrivals) -> Text {
  groups = Set.of(times).keys().sorted().map(time => {
    [0, 1, 2, 3, 4, 5, 6]
      .filter(color => times[color] == time)
      .map(color => "{letters[color]}")
      .join(" = ")
  })

  groups.join(" › ")
}

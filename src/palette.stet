// The styles that the screens share. The game paints its own dark background, so that the seven
// colors look the same in any terminal theme. Nothing is told by color alone.
import extra/tui { Frame, Style }
import ./light { Color }

// Every screen is laid out for this size, and centered in a larger terminal.
pub const columns = 80
pub const rows = 24

const night = tui.Color.numbered(16)

pub const plain = Style { color: :numbered(252), background: night }
pub const faint = Style { color: :numbered(244), background: night }
pub const bright = Style { color: :numbered(231), background: night, bold: true }
pub const gold = Style { color: :numbered(220), background: night, bold: true }

pub table hue(color: Color) -> tui.Color {
  :red    => :numbered(196)
  :orange => :numbered(208)
  :yellow => :numbered(226)
  :green  => :numbered(46)
  :blue   => :numbered(39)
  :indigo => :numbered(105)
  :violet => :numbered(207)
}

pub fn ink(color: Color) -> Style { Style { ..plain, color: hue(color) } }

// Turns colored text into a block of that color, with dark text on it.
pub fn filled(style: Style) -> Style { Style { ..style, bold: true, reverse: true } }

pub fn clear(edit frame: Frame) {
  for row in 0..frame.rows { frame.put(0, row, " ".repeat(frame.columns), plain) }
}

pub fn put_centered(edit frame: Frame, row: Int, text: Str, style: Style) {
  frame.put((frame.columns - text.char_count()) / 2, row, text, style)
}

// Lists keys and what they do, on the last row.
pub fn put_keys(edit frame: Frame, keys: [(Text, Str)]) {
  width = keys.sum(((key, action)) => "{key} {action}  ".char_count()) - 2
  frame.put((frame.columns - width) / 2, frame.rows - 1, "", plain)
  for (key, action) in keys {
    frame.append(key, bright)
    frame.append(" {action}  ", faint)
  }
}

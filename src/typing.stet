// Keeps the game's keys from being taken for a terminal's reply.
import screen_io { ScreenIo }

// Some replies begin with Escape, P and a digit. With Caps Lock on those are three of the game's
// keys, and they'd be swallowed, along with whatever came next. So this passes P on as p, which
// the game treats alike, unless it came with the end of a reply.
pub data ReplyGuard {}

const end_of_reply = "\x1b\\"

pub ReplyGuard is ScreenIo {
  forward size, palette, is_full_screen, hold, release, draw, write, wait_for_resize, suspend

  fn read(self, max_bytes: Size) -> ScreenIo.read {
    match ScreenIo.read(max_bytes) {
      :bytes(typed) if not typed.contains(end_of_reply) => :bytes(typed.replace("P", "p"))
      other => other
    }
  }
}

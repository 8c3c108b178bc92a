// The ten courses of a game, from the lessons to the final.
import json { Json }
import random
import ./course { Challenge, Course, GateCount }

pub table Level | title: Str           | gates: GateCount | challenge: Challenge {
  first_win     | "Violet's turn"      | 1                | :splits(0)
  first_tie     | "Dead heat"          | 2                | :tie
  first_split   | "Cut the line"       | 2                | :splits(1)
  flip_back     | "There and back"     | 2                | :splits(2)
  middle_tie    | "White again"        | 3                | :tie
  middle_split  | "The long way round" | 3                | :splits(1)
  two_splits    | "Shuffle"            | 3                | :splits(2)
  long_tie      | "Balancing act"      | 4                | :tie
  long_splits   | "Hall of mirrors"    | 4                | :splits(2)
  final         | "The Spectrum Cup"   | 4                | :splits(3)
}

pub Level is Json

// What the player is told before firing.
pub table advice(level: Level) -> Str {
  :first_win    => "Glass slows Violet, and mirrors delay Red. Press 1 to flip the gate, and fire."
  :first_tie    => "Glass and mirrors of the same strength cancel out. Bring all seven in as one."
  :first_split  => "String the colors out, then press 2 just as the right one nears that gate."
  :flip_back    => "Flip gate 2 and flip it back, to pick colors out of the middle of the line."
  :middle_tie   => "The numbers are each color's delay in that lane. Make all seven sums equal."
  :middle_split => "One flip at the right moment will do, if the gates start out right."
  :two_splits   => "Two flips in flight will do. Look for the places where the rainbow breaks."
  :long_tie     => "Just one way of setting these four gates gives white light at the finish."
  :long_splits  => "Two flips in flight will do, but at which gates?"
  :final        => "Three flips in flight. Violet has waited a long time for this."
}

// A seed always gives the same course, whichever others were played first.
pub fn Level.course(self, seed: Int) -> Course {
  var rng = random.stream(seed, Int(self))
  Course.generate(edit rng, @gates, @challenge)
}

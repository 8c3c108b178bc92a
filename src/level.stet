// The ten courses of a game, from the lessons to the final.
import random
import ./course { Challenge, Course, GateCount }

pub table Level | title: Str           | gates: GateCount | challenge: Challenge {
  first_win     | "Violet's turn"      | 1                | :splits(0)
  first_tie     | "Dead heat"          | 2                | :tie
  first_split   | "Cut the line"       | 2                | :splits(1)
  flip_back     | "There and back"     | 2                | :splits(2)
  middle_tie    | "White again"        | 3                | :tie
  middle_split  | "The long way round" | 3                | :splits(1)
  two_splits    | "Shuffle"            | 3                | :splits(2)
  long_tie      | "Balancing act"      | 4                | :tie
  long_splits   | "Hall of mirrors"    | 4                | :splits(2)
  final         | "The Spectrum Cup"   | 4                | :splits(3)
}

// A seed always gives the same course, whichever others were played first.
pub fn Level.course(self, seed: Int) -> Course {
  var rng = random.stream(seed, Int(self))
  Course.generate(edit rng, @gates, @challenge)
}

// Helpers that set up a game and run its race directly, with no screen or keys.
import ./game { Game }
import ./level { Level }

pub type Wait = Int where 0 <= it <= 40

// A gate to flip, which the course may not have. No course has the last of these.
pub type GateKey = Size where it <= 4

// Each step waits for some ticks and then flips a gate.
pub type Steps = List<(Wait, GateKey)> where it.size <= 10

pub fn game_at(seed: Int, level: Level) -> Game {
  var game = Game.new(seed)
  game.skip(Int(level))
  game
}

// A race on which these steps have been taken.
pub fn race_after(seed: Int, level: Level, steps: Steps) -> Game {
  var game = game_at(seed, level)
  game.fire_or_pause()
  for (wait, gate) in steps {
    for _ in 0..wait { game.tick() }
    game.flip(gate)
  }

  game
}

// Takes a running race to its photo.
pub fn finish_race(edit game: Game) {
  while game.phase is :racing { game.tick() }
}

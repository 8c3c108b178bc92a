// The seven colors, and how long each takes to cross a lane. Time is counted in whole ticks, so
// that sums and ties are exact.

pub table Color | letter: Str | title: Str {
  red           | "R"         | "Red"
  orange        | "O"         | "Orange"
  yellow        | "Y"         | "Yellow"
  green         | "G"         | "Green"
  blue          | "B"         | "Blue"
  indigo        | "I"         | "Indigo"
  violet        | "V"         | "Violet"
}

// A lane is this many steps long, and light takes one step a tick in air.
pub const lane_length = 16

// The most ticks that any color spends in one lane.
pub const longest_delay = 58

// How dense a lane's glass is, or how many times its mirrors send each color back.
pub type Strength = Int where 1 <= it <= 3

pub type Lane = air | glass(Strength) | mirrors(Strength)

pub fn Lane.material(self) -> Str {
  match self {
    :air => "air"
    :glass(_) => "glass"
    :mirrors(_) => "mirrors"
  }
}

// The steps between the two mirrors that this color bounces between. Red's are the furthest apart.
pub fn Color.detour(self) -> Int { 7 - Int(self) }

// The ticks that this color takes to cross the lane. Glass and mirrors of one strength cancel out:
// together they delay every color alike, which is what makes a tie possible.
pub fn Lane.delay(self, color: Color) -> Int {
  claim lane_length <= result <= longest_delay

  match self {
    :air => lane_length
    :glass(strength) => lane_length + 2 * strength * (Int(color) + 1)
    :mirrors(strength) => lane_length + 2 * strength * color.detour()
  }
}

pub proof fn glass_holds_violet_back_and_mirrors_red(
  redder: Color,
  bluer: Color,
  strength: Strength,
) {
  require Int(redder) < Int(bluer)

  claim Lane.glass(strength).delay(redder) < Lane.glass(strength).delay(bluer)
  claim Lane.mirrors(strength).delay(redder) > Lane.mirrors(strength).delay(bluer)
  claim Lane.air.delay(redder) == Lane.air.delay(bluer)
}

// What a course asks for, and how a finish is judged.
import ./light { Color }
import ./race { Arrivals }

// The colors from first to last.
pub type Order = List<Color> where it.size == 7

pub type Goal = order(Order) | tie

pub fn Goal.is_met_by(self, times: Arrivals) -> Bool {
  // An order needs each color strictly ahead of all that it lists later, and a tie needs all seven
  // on one tick.
  claim result == match self {
    :order(colors) => every later in 0..7 {
      every earlier in 0..later { times[Int(colors[earlier])] < times[Int(colors[later])] }
    }
    :tie => every a: Color {
      every b: Color { times[Int(a)] == times[Int(b)] }
    }
  }

  match self {
    :order(colors) => first_upset(colors, times) is none
    :tie => times.all(time => time == times[0])
  }
}

// The first color that fails to beat the one after it in this order, and that other color.
pub fn first_upset(order: Order, times: Arrivals) -> (Color, Color)? {
  for at in 1..order.size {
    (ahead, behind) = (order[at - 1], order[at])
    if times[Int(ahead)] >= times[Int(behind)] { return (ahead, behind) }
  }

  none
}

// The colors in the order that they finish. Those that tie are listed from Red to Violet.
pub fn standings(times: Arrivals) -> Order {
  claim every color: Color { result.has(color) }
  claim every later in 0..7 {
    every earlier in 0..later { times[Int(result[earlier])] <= times[Int(result[later])] }
  }

  Color.all.sorted_by(color => times[Int(color)])
}

// Colors that tie share a place.
pub fn place(times: Arrivals, color: Color) -> Int {
  claim 1 <= result <= 7
  claim (result == 1) == every other: Color { times[Int(color)] <= times[Int(other)] }

  1 + times.count(time => time < times[Int(color)])
}

// No color is placed ahead of one that it didn't beat, or level with one that it did.
pub proof fn places_follow_the_times(times: Arrivals, a: Color, b: Color) {
  claim (place(times, a) < place(times, b)) == (times[Int(a)] < times[Int(b)])
  claim (place(times, a) == place(times, b)) == (times[Int(a)] == times[Int(b)])
}

// The goal that describes this finish. There's none if some colors tie and others don't.
pub fn Goal.from_finish(times: Arrivals) -> Goal? {
  claim if result is some(goal) { goal.is_met_by(times) }

  if Goal.tie.is_met_by(times) { return Goal.tie }
  order = Goal.order(standings(times))
  if order.is_met_by(times) { order } else { none }
}

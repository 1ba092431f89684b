// The eight points that the wind blows from, and that a mill can face.
import json { Json }

pub table Point | short: Str | label: Str {
  north         | "N"        | "north"
  northeast     | "NE"       | "northeast"
  east          | "E"        | "east"
  southeast     | "SE"       | "southeast"
  south         | "S"        | "south"
  southwest     | "SW"       | "southwest"
  west          | "W"        | "west"
  northwest     | "NW"       | "northwest"
}

pub Point is Json

pub fn Point.degrees(self) -> Int { Int(self) * 45 }

// Positive steps go clockwise.
pub fn Point.turned(self, steps: Int) -> Point { Point.all[(Int(self) + steps).floor_mod(8)] }

// Counts the steps to another point, the short way round.
pub fn Point.steps_to(self, other: Point) -> Int {
  claim 0 <= result <= 4
  claim (result == 0) == (self == other)

  apart = (Int(other) - Int(self)).abs()
  min(apart, 8 - apart)
}

pub fn Point.step_toward(self, goal: Point) -> Point {
  claim result.steps_to(goal) == max(0, @steps_to(goal) - 1)
  claim @steps_to(result) <= 1

  if self == goal { return goal }
  clockwise = @turned(1)
  if clockwise.steps_to(goal) < @steps_to(goal) { clockwise } else { @turned(-1) }
}

expect Point.northwest.steps_to(:northeast) == 2
expect Point.north.step_toward(:west) == :northwest
expect Point.west.degrees() == 270

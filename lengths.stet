// Measures and compares lengths along a line, so that rounding doesn't settle an exact tie.

import ./graph { Branch, Point }

// How many steps of each kind a way takes. Add these, and not their lengths, since rounding could
// then make one of two equal ways the longer.
internal data Steps { straight: Int = 0, diagonal: Int = 0 }

// The step between two neighboring points.
internal fn Steps.between(from: Point, to: Point) -> Steps {
  diagonal = Int(from.x != to.x and from.y != to.y)
  Steps { straight: 1 - diagonal, diagonal }
}

// The steps of a branch that still has a point for each cell.
internal fn Steps.along(branch: Branch) -> Steps {
  points = branch.points
  var diagonal = 0
  for i in 1..points.size { diagonal += Steps.between(points[i - 1], points[i]).diagonal }

  Steps { straight: points.size - 1 - diagonal, diagonal }
}

internal fn Steps.plus(self, other: Steps) -> Steps {
  Steps { straight: @straight + other.straight, diagonal: @diagonal + other.diagonal }
}

internal fn Steps.minus(self, other: Steps) -> Steps {
  Steps { straight: @straight - other.straight, diagonal: @diagonal - other.diagonal }
}

internal fn Steps.length(self) -> F64 { F64(@straight) + F64(@diagonal) * 2.0.sqrt() }

// Whether a length is less than so many widths. This divides, because a quotient of exactly 2.2
// rounds just as a caller's 2.2 did, where their 2.2 times 25 is over 55.
internal fn is_under(length: F64, ratio: F64, width: F64) -> Bool { length / width < ratio }

// Finds the nearest point of one face of a cell, without Newton's method.
//
// That method's steps take a face to be a flat parallelogram. So it crawls along a thin face that
// narrows to a point, and from far off it's misled by even a slight twist. But every face is swept
// out by a straight rung that slides along two opposite edges, the rails. A rung's nearest point
// has a formula, which leaves only the rung to search for.

import ./segment
import ./shape { Face, Point }

// A face in space. Its corners go around it, and are measured from the query point. Its first rung
// joins the first two corners, and its last rung the other two.
pub data SweptFace { corners: [Point; 4] }

// A point of a face, which is a share `a` of the way along the rung that's a share `b` of the way
// along the rails. `offset` runs to it from the query point.
pub data Spot { a: F64, b: F64, offset: Point }

// A triangle's rung has no direction at its tip, so the search keeps this far from the rails' ends.
const inset = 0.5 * F64.epsilon()

// The rails are searched in stretches of at least one in this many parts. Where the distance turns
// twice in so short a stretch, it hardly changes.
const parts = 4096

// Half of these are halvings, which is enough to close in on a rung to within rounding.
const max_steps = 106

// A search ends when the distance could only fall by this much more, in a face of size 1.
const last_gain = 0.25 * F64.epsilon()

// What rounding may add to a term of the slope, as a share of the lengths that it's made from.
const rounding_share = 64.0 * F64.epsilon()

// Picks out a face's corners, and scales them by `zoom`.
pub fn SweptFace.of(corners: [Point], face: Face, zoom: F64 = 1.0) -> SweptFace {
  proved require every corner in face.corners { 0 <= corner < corners.size }

  [a, b, c, d] = face.corners
  SweptFace {
    corners: [corners[a] * zoom, corners[b] * zoom, corners[c] * zoom, corners[d] * zoom],
  }
}

pub fn SweptFace.position_at(self, a: F64, b: F64) -> Point {
  @corners[0].mix(@corners[3], b).mix(@corners[1].mix(@corners[2], b), a)
}

// The face should have a size of about 1, since this multiplies up to six lengths together.
pub fn SweptFace.nearest(self) -> Spot {
  // Rungs that fan out from a triangle's tip could all be nearest there, with no slope to follow.
  turned = SweptFace { corners: [@corners[0], @corners[3], @corners[2], @corners[1]] }
  if @shortest_rung() <= turned.shortest_rung() { return @sweep() }
  Spot { a, b, offset } = turned.sweep()
  Spot { a: b, b: a, offset }
}

fn SweptFace.shortest_rung(self) -> F64 {
  min(@rung(0.0).length_squared(), @rung(1.0).length_squared())
}

// Tries the four edges, and then each dip in the rungs' distance.
fn SweptFace.sweep(self) -> Spot {
  var nearest = nearer(@on_rung(0.0), @on_rung(1.0))
  nearest = nearer(nearest, nearer(@on_rail(0.0), @on_rail(1.0)))

  var from = 0, low = @on_rung(inset)
  while from < parts {
    decreases parts - from

    var to = parts
    while to - from > 1 and @may_turn_twice(F64(from) / F64(parts), F64(to) / F64(parts)) {
      decreases to - from

      to = (from + to) / 2
    }

    // A dip may be at the very end of a stretch, where its slope could round either way.
    high = @on_rung(min(F64(to) / F64(parts), 1.0 - inset))
    if to < parts { nearest = nearer(nearest, high) }
    if @slope(low) < 0.0 <= @slope(high) { nearest = nearer(nearest, @dip_between(low, high)) }
    from = to
    low = high
  }

  nearest
}

// Closes in on the rung where the distance stops falling. Taking the slope to be straight usually
// gets there in a few steps. But in a thin face one side of the dip is far steeper than the other,
// so every other step just halves what's left.
fn SweptFace.dip_between(self, start: Spot, end: Spot) -> Spot {
  var low = start, high = end
  for step in 0..max_steps {
    (fall, rise, width) = (-@slope(low), @slope(high), high.b - low.b)
    if fall * width <= last_gain * low.offset.length() { return low }
    if rise * width <= last_gain * high.offset.length() { return high }

    share = if step % 2 == 0 { fall / (fall + rise) } else { 0.5 }
    next = @on_rung(low.b + width * share)
    if @slope(next) < 0.0 { low = next } else { high = next }
  }

  nearer(low, high)
}

// Returns how fast half the square of a rung's distance grows with b, given its nearest point.
fn SweptFace.slope(self, spot: Spot) -> F64 { spot.offset.dot(@rail(spot.a)) }

// Says whether the distance may turn more than once between two rungs, which could hide a dip.
//
// The rungs are taken to be endless here, since their ends are on the rails, which are tried
// anyway. The square of the distance is then start² - along² / length, where `along` is the dot
// product of start and rung, and `length` is rung². Its slope times length² is a polynomial of
// degree five, which has no more roots than its terms have changes of sign.
fn SweptFace.may_turn_twice(self, from: F64, to: F64) -> Bool {
  (rail, twist) = (@rail(0.0), @rail(1.0) - @rail(0.0))
  (p, q, u, v) = (@start(from), @start(to), @rung(from), @rung(to))
  length = [u.dot(u), 2.0 * u.dot(v), v.dot(v)]
  along = [p.dot(u), p.dot(v) + q.dot(u), q.dot(v)]
  first = product(length, length, [p.dot(rail), q.dot(rail)])
  second = product(length, along, [p.dot(twist) + u.dot(rail), q.dot(twist) + v.dot(rail)])
  third = product(along, along, [u.dot(twist), v.dot(twist)])

  longest = length[0] + length[2]
  size = longest * longest * (p.abs() + q.abs()).max_abs_component()
    * (rail.abs() + twist.abs()).max_abs_component()
  var changes = 0, last = 0.0, turns_at_an_end = false
  for power in 0..6 {
    term = first[power] - second[power] + third[power]
    if term.abs() > rounding_share * size {
      if last != 0.0 and (term < 0.0) != (last < 0.0) { changes += 1 }
      last = term
    } else if power is 0 | 5 {
      turns_at_an_end = true
    }
  }

  changes > 1 or (changes == 1 and turns_at_an_end)
}

// Multiplies polynomials in x, which runs from 0 to 1 over a stretch of the rails. Of degree n,
// each lists its terms in (1 - x)ⁿ, (1 - x)ⁿ⁻¹ x, and so on up to xⁿ.
fn product(first: [F64; 3], second: [F64; 3], third: [F64; 2]) -> [F64; 6] {
  var terms = [0.0; 6]
  for i in 0..3 {
    for j in 0..3 {
      for k in 0..2 { terms[i + j + k] += first[i] * second[j] * third[k] }
    }
  }

  terms
}

fn SweptFace.on_rung(self, b: F64) -> Spot {
  (a, gap) = segment.nearest(@rung(b), -@start(b))
  Spot { a, b, offset: -gap }
}

fn SweptFace.on_rail(self, a: F64) -> Spot {
  (b, gap) = segment.nearest(@rail(a), -between(@corners[0], @corners[1], a))
  Spot { a, b, offset: -gap }
}

// Returns where a rung starts.
fn SweptFace.start(self, b: F64) -> Point { between(@corners[0], @corners[3], b) }

// These two return the way from one end of a rung or a rail to the other.
fn SweptFace.rung(self, b: F64) -> Point {
  between(@corners[1] - @corners[0], @corners[2] - @corners[3], b)
}

fn SweptFace.rail(self, a: F64) -> Point {
  between(@corners[3] - @corners[0], @corners[2] - @corners[1], a)
}

// Unlike `mix`, this keeps the direction of a rung that's shrinking to nothing.
fn between(from: Point, to: Point, share: F64) -> Point { from * (1.0 - share) + to * share }

fn nearer(one: Spot, other: Spot) -> Spot {
  if other.offset.length_squared() < one.offset.length_squared() { other } else { one }
}

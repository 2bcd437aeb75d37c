// What a hunter is told: the nearest marks, and how far they can go before that could change.
import ./atlas { Atlas, Mark }
import ./journal { MarkNumber }
import ./space { Point, SquaredLength, squared_distance }

// How many marks after the set are looked at one by one. More would seldom widen the radius.
const runners_up = 8

// Rounding moves a point by less than a centimeter, at each end of a walk.
const rounding_allowance = 2

// This radius is in meters, and is longer than a straight line between any two places.
const anywhere = 20_000_000

pub type SetSize = Int where 1 <= it <= 10
pub type Radius = Int where 0 <= it <= anywhere

const unlimited = 100 * anywhere + rounding_allowance
type Centimeters = Int where 0 <= it <= unlimited

pub data View {
  from: Point,
  marks: List<Mark>,  // nearest first
  radius: Radius,
  horizon: SquaredLength?,  // No mark beyond this was looked at.
}

pub fn survey(
  atlas: Atlas,
  from: Point,
  size: SetSize,
  is_eligible: pure fn(MarkNumber) -> Bool uses nothing,
) -> View {
  shortlist = atlas.nearest(from, size + runners_up, is_eligible)
  marks = copy shortlist.first_items(size)
  horizon = if shortlist.size < size + runners_up {
    none
  } else {
    some(squared_distance(from, shortlist[shortlist.size - 1].point))
  }

  leeway = leeway_of(from, marks, shortlist[marks.size..], horizon)
  View { from, marks, radius: max(leeway - rounding_allowance, 0) / 100, horizon }
}

pub fn View.has(self, number: MarkNumber) -> Bool { @marks.any(mark => mark.number == number) }

// Whether a new mark at this point could change the set, here or anywhere within the radius.
pub fn View.reaches(self, point: Point) -> Bool {
  horizon = @horizon else return true
  squared_distance(@from, point) <= horizon
}

// How far one can go before a rival, or a mark beyond the horizon, could pass one of `marks`.
fn leeway_of(from: Point, marks: [Mark], rivals: [Mark], horizon: SquaredLength?) -> Centimeters {
  var leeway: Centimeters = unlimited
  for mark in marks {
    for rival in rivals {
      leeway = min(leeway, leeway_against(from, mark.point, rival.point))
    }

    if horizon is some(limit) { leeway = min(leeway, leeway_within(from, mark.point, limit)) }
  }

  leeway
}

// The distance to the plane that's halfway between the two points, less a little. Marks that share
// a point never change places.
fn leeway_against(from: Point, near: Point, far: Point) -> Centimeters {
  if near == far { return unlimited }
  lead = squared_distance(from, far) - squared_distance(from, near)
  if lead <= 0 { return 0 }
  min((lead - 1) / (2 * (squared_distance(near, far).isqrt() + 1)), unlimited)
}

// At worst, each step leads straight away from `near`, and straight toward a mark on the horizon.
fn leeway_within(from: Point, near: Point, horizon: SquaredLength) -> Centimeters {
  lead = horizon.isqrt() - (squared_distance(from, near).isqrt() + 1)
  max(lead, 0) / 2
}

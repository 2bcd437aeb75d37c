// What a hunter is told: the nearest marks, and how far they can go before that could change.
part proofs/view

import ./atlas { accounts_for, Atlas, is_nearer, is_ranking, Mark, precedes }
import ./journal { MarkNumber }
import ./space { is_within, Point, separation, SquaredLength, squared_distance }

// How many marks after the set are looked at one by one. More would seldom widen the radius.
const runners_up = 8

// Rounding moves a point by less than a centimeter, at each end of a walk.
const rounding_allowance = 2

// This radius is in meters, and is longer than a straight line between any two places.
const anywhere = 20_000_000

pub type SetSize = Int where 1 <= it <= 10
pub type Range = Int where 1 <= it <= 20_000_000  // how many meters a hunter is willing to go
pub type Radius = Int where 0 <= it <= anywhere

const unlimited = 100 * anywhere + rounding_allowance
type Centimeters = Int where 0 <= it <= unlimited

pub data View {
  from: Point,
  range: Range?,
  marks: List<Mark>,  // nearest first
  radius: Radius,
  horizon: SquaredLength?,  // No mark beyond this was looked at.
}

// A distance is shown to the nearest meter, so a mark is in range until it's half a meter beyond.
pub spec fn is_in_range(from: Point, point: Point, range: Range?) -> Bool {
  meters = range else return true
  separation(from, point) < (100 * meters + 50) * (100 * meters + 50)
}

// Whether a walk to `to` stays within the radius. It allows 2 cm for rounding.
pub spec fn View.covers(self, to: Point) -> Bool {
  to == @from or (@radius > 0 and is_within(@from, to, 100 * @radius + 2))
}

// No mark of the set is out of range, here or anywhere within the radius.
pub spec fn View.stays_in_range(self) -> Bool {
  every to: Point {
    every mark in @marks {
      if @covers(to) { is_in_range(to, mark.point, @range) }
    }
  }
}

// Seen from `to`, the mark is out of range, or in the set, or comes before none of a full set.
pub spec fn View.is_fair_to(self, mark: Mark, to: Point, size: SetSize) -> Bool {
  not is_in_range(to, mark.point, @range) or accounts_for(@marks, to, size, mark)
}

// A mark that's listed beyond the horizon can't enter the set, anywhere within the radius.
pub spec fn View.has_safe_horizon(self, size: SetSize) -> Bool {
  horizon = @horizon else return true
  every to: Point {
    every mark: Mark {
      if @covers(to) and separation(@from, mark.point) > horizon { @is_fair_to(mark, to, size) }
    }
  }
}

// All that can be said of a right view without knowing which marks there are.
pub spec fn View.is_sound(self, size: SetSize) -> Bool {
  is_ranking(@marks, @from, size) and @stays_in_range() and @has_safe_horizon(size)
}

pub fn survey(
  atlas: Atlas,
  from: Point,
  range: Range?,
  size: SetSize,
  is_eligible: pure fn(MarkNumber) -> Bool uses nothing,
) -> View {
  // The set is exactly the nearest eligible marks in range, in order.
  claim result.from == from and result.range == range and is_ranking(result.marks, from, size)
  claim every mark in result.marks { atlas.has(mark) and is_eligible(mark.number) }
  claim result.stays_in_range()

  // No other eligible mark belongs in the set, here or anywhere within the radius.
  claim every to: Point {
    every mark: Mark {
      if result.covers(to) and atlas.has(mark) and is_eligible(mark.number) {
        result.is_fair_to(mark, to, size)
      }
    }
  }

  claim result.has_safe_horizon(size)

  // The search ignores the range, since the radius depends on the marks beyond it too.
  shortlist = atlas.nearest(from, size + runners_up, is_eligible)
  marks = copy shortlist[..count_in_range(from, shortlist.first_items(size), range)]
  horizon = if shortlist.size < size + runners_up {
    none
  } else {
    some(squared_distance(from, shortlist[shortlist.size - 1].point))
  }

  rivals = shortlist[marks.size..]
  leeway =
    min(leeway_of(from, marks, rivals, horizon), leeway_of_range(from, marks, rivals, range, size))
  view = View { from, range, marks, radius: radius_for(leeway), horizon }
  prove every to: Point {
    every mark in view.marks {
      if view.covers(to) { is_in_range(to, mark.point, range) }
    }
  } by {
    member_stays_in_range(view, rivals, size, to, mark)
  }

  prove every to: Point {
    every mark: Mark {
      if view.covers(to) and accounts_for(shortlist, from, size + runners_up, mark) {
        view.is_fair_to(mark, to, size)
      }
    }
  } by {
    if view.marks.size == size {
      set_is_kept(view, shortlist, size, leeway_of(from, view.marks, rivals, horizon), to, mark)
    } else {
      short_set_is_kept(view, shortlist, size, to, mark)
    }
  }

  view
}

fn radius_for(leeway: Centimeters) -> Radius { max(leeway - rounding_allowance, 0) / 100 }

fn shows_in_range(from: Point, mark: Mark, range: Range?) -> Bool {
  claim result == is_in_range(from, mark.point, range)

  meters = range else return true
  space.meters_between(from, mark.point) <= meters
}

// How many of the marks, which are nearest first, come before the first that's out of range.
fn count_in_range(from: Point, marks: [Mark], range: Range?) -> Size {
  claim result <= marks.size
  claim every mark in marks[..result] { is_in_range(from, mark.point, range) }
  claim result == marks.size or not is_in_range(from, marks[result].point, range)

  marks.find_where(mark => not shows_in_range(from, mark, range)) else marks.size
}

pub fn View.has(self, number: MarkNumber) -> Bool {
  // The claims about who gets a copy rest on this.
  claim result == any mark in @marks { mark.number == number }

  @marks.any(mark => mark.number == number)
}

// Where one more mark goes. If it stays out of the set, `radius` is what's left of the view's.
pub type Placing = joins_set | stays_out(radius: Radius)

// This needs no search, which can take milliseconds from far away.
pub fn View.placing_of(self, mark: Mark, size: SetSize) -> Placing {
  claim if result is :stays_out(radius) { radius <= @radius }
  claim if result is :stays_out(radius) and @is_sound(size) {
    every to: Point {
      if View { ..self, radius }.covers(to) { @is_fair_to(mark, to, size) }
    }
  }

  if not @reaches(mark.point) { return :stays_out(@radius) }
  if shows_in_range(@from, mark, @range)
      and (@marks.size < size or is_nearer(@from, mark, @marks[size - 1])) {
    return :joins_set
  }

  leeway = min(
    leeway_of(@from, @marks, [mark], none),
    leeway_of_range(@from, @marks, [mark], @range, size),
  )
  radius = min(@radius, radius_for(leeway))
  prove every to: Point {
    if @is_sound(size) and View { ..self, radius }.covers(to) { @is_fair_to(mark, to, size) }
  } by {
    newcomer_stays_out(View { ..self, radius }, size, to, mark)
  }

  :stays_out(radius)
}

// Whether a new mark at this point could change the set, here or anywhere within the radius.
fn View.reaches(self, point: Point) -> Bool {
  horizon = @horizon else return true
  squared_distance(@from, point) <= horizon
}

// How far one can go before a rival, or a mark beyond the horizon, could pass one of `marks`.
fn leeway_of(from: Point, marks: [Mark], rivals: [Mark], horizon: SquaredLength?) -> Centimeters {
  claim every mark in marks {
    every rival in rivals { result <= leeway_against(from, mark.point, rival.point) }
  }

  claim if horizon is some(limit) {
    every mark in marks { result <= leeway_within(from, mark.point, limit) }
  }

  var leeway: Centimeters = unlimited
  for mark in marks {
    for rival in rivals {
      leeway = min(leeway, leeway_against(from, mark.point, rival.point))
    }

    if horizon is some(limit) { leeway = min(leeway, leeway_within(from, mark.point, limit)) }
  }

  leeway
}

// A distance is seldom a whole number of centimeters. Each is rounded whichever way makes a leeway
// smaller.
fn length_rounded_down(squared: SquaredLength) -> Int { squared.isqrt() }

// This is 1 too many for a whole number, which is safe.
fn length_rounded_up(squared: SquaredLength) -> Int { squared.isqrt() + 1 }

// The longest walk that leaves a gap open, if each centimeter of it closes the gap by `rate`. At
// least 1 has to be left, since a set can change at a tie, or on the very edge of a range.
fn leeway_in(gap: Int, rate: Int) -> Centimeters {
  if gap <= 0 { 0 } else { min((gap - 1) / rate, unlimited) }
}

// The distance to the plane that's halfway between the two points. Their squared distances differ
// by `lead`, and a step straight toward that plane takes twice the length between them off it.
// Marks that share a point never change places.
fn leeway_against(from: Point, near: Point, far: Point) -> Centimeters {
  claim stays_ahead(from, result, near, far)

  if near == far { return unlimited }
  lead = squared_distance(from, far) - squared_distance(from, near)
  if lead <= 0 { return 0 }
  apart = length_rounded_up(squared_distance(near, far))
  leeway = leeway_in(lead, rate: 2 * apart)
  prove every to: Point {
    if is_within(from, to, leeway) { separation(to, near) < separation(to, far) }
  } by {
    space.lead_after_walk(from, to, near, far, leeway, apart)
  }

  leeway
}

// At worst, each step leads straight away from `near`, and straight toward a mark on the horizon,
// so it counts twice.
fn leeway_within(from: Point, near: Point, horizon: SquaredLength) -> Centimeters {
  claim stays_ahead_of_horizon(from, result, near, horizon)

  to_near = length_rounded_up(squared_distance(from, near))
  to_horizon = length_rounded_down(horizon)
  if to_horizon <= to_near { return 0 }
  leeway = leeway_in(to_horizon - to_near, rate: 2)
  prove every to: Point {
    every far: Point {
      if is_within(from, to, leeway) and separation(from, far) >= horizon {
        separation(to, near) < separation(to, far)
      }
    }
  } by {
    horizon_is_safe(from, to, near, far, leeway, to_near, to_horizon)
  }

  leeway
}

// How far one can go before one of `marks` could go out of range, or a rival could come into range
// and find room in the set. Both lists are nearest first.
fn leeway_of_range(
  from: Point,
  marks: [Mark],
  rivals: [Mark],
  range: Range?,
  size: SetSize,
) -> Centimeters {
  meters = range else return unlimited
  edge = 100 * meters + 50  // From here on, a distance is shown as more than the range.
  var leeway: Centimeters = unlimited
  if marks.last() is some(furthest) {
    to_furthest = length_rounded_up(squared_distance(from, furthest.point))
    leeway = leeway_in(edge - to_furthest, rate: 1)
  }

  if marks.size < size and rivals.first() is some(next) {
    to_next = length_rounded_down(squared_distance(from, next.point))
    leeway = min(leeway, leeway_in(to_next - edge, rate: 1))
  }

  leeway
}

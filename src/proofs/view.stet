// Why a set stays the same within its radius.
part of view

spec fn stays_ahead(from: Point, leeway: Int, near: Point, far: Point) -> Bool {
  leeway == 0 or near == far or every to: Point {
    if is_within(from, to, leeway) { separation(to, near) < separation(to, far) }
  }
}

spec fn stays_ahead_of_horizon(from: Point, leeway: Int, near: Point, horizon: Int) -> Bool {
  leeway == 0 or every to: Point {
    every far: Point {
      if is_within(from, to, leeway) and separation(from, far) >= horizon {
        separation(to, near) < separation(to, far)
      }
    }
  }
}

proof fn horizon_is_safe(
  from: Point,
  to: Point,
  near: Point,
  far: Point,
  walk: Int,
  to_near: Int,
  to_far: Int,
) {
  require is_within(from, to, walk), is_within(from, near, to_near)
  require separation(from, far) >= to_far * to_far, to_near + 2 * walk < to_far
  claim separation(to, near) < separation(to, far)

  space.triangle_inequality(to, from, near, walk, to_near)
  if is_within(to, far, walk + to_near) {
    space.triangle_inequality(from, to, far, walk, walk + to_near)
  }
}

proof fn shorter_walk(from: Point, to: Point, short: Int, long: Int) {
  require is_within(from, to, short), short <= long
  claim is_within(from, to, long)
}

proof fn rival_stays_behind(from: Point, to: Point, walk: Int, mark: Mark, rival: Mark) {
  require walk > 0, is_within(from, to, walk), walk <= leeway_against(from, mark.point, rival.point)
  require not precedes(from, rival, mark)
  claim not precedes(to, rival, mark)

  shorter_walk(from, to, walk, leeway_against(from, mark.point, rival.point))
}

proof fn outsider_stays_behind(
  from: Point,
  to: Point,
  walk: Int,
  mark: Mark,
  outsider: Mark,
  horizon: SquaredLength,
) {
  require walk > 0, is_within(from, to, walk), walk <= leeway_within(from, mark.point, horizon)
  require separation(from, outsider.point) >= horizon
  claim not precedes(to, outsider, mark)
}

proof fn set_is_kept(
  view: View,
  shortlist: [Mark],
  size: SetSize,
  leeway: Centimeters,
  to: Point,
  other: Mark,
) {
  require is_ranking(shortlist, view.from, size + runners_up)
  require view.marks == shortlist.first_items(size)
  require if shortlist.size == size + runners_up {
    view.horizon is some(horizon)
      and horizon == separation(view.from, shortlist[shortlist.size - 1].point)
  }

  require leeway == leeway_of(view.from, view.marks, shortlist[view.marks.size..], view.horizon)
  require view.radius == 0 or 100 * view.radius + 2 <= leeway
  require view.covers(to), accounts_for(shortlist, view.from, size + runners_up, other)
  claim accounts_for(view.marks, to, size, other)

  if view.marks.has(other) { return }
  if to == view.from { return }
  walk = 100 * view.radius + 2
  if shortlist.has(other) {
    prove every mark in view.marks { not precedes(to, other, mark) } by {
      rival_stays_behind(view.from, to, walk, mark, other)
    }
  } else if view.horizon is some(horizon) {
    prove every mark in view.marks { not precedes(to, other, mark) } by {
      outsider_stays_behind(view.from, to, walk, mark, other, horizon)
    }
  }
}

// A mark is in range just if the meters that it's shown with are no more than the range.
pub proof fn range_goes_by_meters_shown(from: Point, point: Point, range: Range) {
  claim is_in_range(from, point, range) == (space.meters_between(from, point) <= range)
}

proof fn member_stays_in_range(view: View, rivals: [Mark], size: SetSize, to: Point, mark: Mark) {
  require is_ranking(view.marks, view.from, size), view.marks.has(mark), view.covers(to)
  require is_in_range(view.from, mark.point, view.range)
  require view.radius == 0
    or 100 * view.radius + 2 <= leeway_of_range(view.from, view.marks, rivals, view.range, size)
  claim is_in_range(to, mark.point, view.range)

  meters = view.range else return
  if to == view.from { return }
  furthest = view.marks[view.marks.size - 1]
  (walk, to_furthest) =
    (100 * view.radius + 2, squared_distance(view.from, furthest.point).isqrt() + 1)
  space.triangle_inequality(to, view.from, mark.point, walk, to_furthest)
  prove walk + to_furthest < 100 * meters + 50
}

proof fn stays_out_of_range(
  from: Point,
  to: Point,
  far: Point,
  walk: Int,
  to_far: Int,
  range: Range,
) {
  require is_within(from, to, walk), separation(from, far) >= to_far * to_far
  require walk + 100 * range + 50 < to_far
  claim not is_in_range(to, far, range)

  if is_in_range(to, far, range) {
    space.triangle_inequality(from, to, far, walk, 100 * range + 50)
  }
}

// A set that has room left out only marks that are out of range, and they stay out.
proof fn short_set_is_kept(view: View, shortlist: [Mark], size: SetSize, to: Point, other: Mark) {
  require is_ranking(shortlist, view.from, size + runners_up)
  require view.marks.size < size, view.marks == shortlist.first_items(view.marks.size)
  require view.marks.size == shortlist.size
    or not is_in_range(view.from, shortlist[view.marks.size].point, view.range)
  require view.radius == 0
    or 100 * view.radius + 2
      <= leeway_of_range(view.from, view.marks, shortlist[view.marks.size..], view.range, size)
  require view.covers(to), accounts_for(shortlist, view.from, size + runners_up, other)
  claim view.marks.has(other) or not is_in_range(to, other.point, view.range)

  if view.marks.has(other) { return }
  next = shortlist[view.marks.size]

  // The radius only looks at the first mark that was left out, since no other is nearer.
  prove separation(view.from, next.point) <= separation(view.from, other.point)
  meters = view.range else return
  if to == view.from { return }
  to_next = squared_distance(view.from, next.point).isqrt()
  stays_out_of_range(view.from, to, other.point, 100 * view.radius + 2, to_next, meters)
}

// A mark that doesn't belong in a set stays out of it, within a radius that allows for that mark.
proof fn newcomer_stays_out(view: View, size: SetSize, to: Point, other: Mark) {
  require is_ranking(view.marks, view.from, size), view.covers(to)
  require every mark in view.marks { is_in_range(view.from, mark.point, view.range) }
  require not is_in_range(view.from, other.point, view.range)
    or (view.marks.size == size and not precedes(view.from, other, view.marks[size - 1]))
  require view.radius == 0
    or 100 * view.radius + 2 <= min(
      leeway_of(view.from, view.marks, [other], none),
      leeway_of_range(view.from, view.marks, [other], view.range, size),
    )
  claim view.is_fair_to(other, to, size)

  if to == view.from { return }
  walk = 100 * view.radius + 2
  if view.marks.size == size {
    prove every mark in view.marks { not precedes(to, other, mark) } by {
      rival_stays_behind(view.from, to, walk, mark, other)
    }
  } else if view.range is some(meters) {
    to_other = squared_distance(view.from, other.point).isqrt()
    stays_out_of_range(view.from, to, other.point, walk, to_other, meters)
  }
}

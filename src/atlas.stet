// Finds the marks that are nearest to a point, in a tree of nested boxes.
import ./journal { MarkNumber }
import ./place { Place }
import ./space { Bounds, Point, separation, squared_distance }

const max_leaf_size = 16
const coordinate_bits = 31
const max_depth = 3 * coordinate_bits + 32

pub data Mark { number: MarkNumber, place: Place, point: Point }

pub fn Mark.new(number: MarkNumber, place: Place) -> Mark {
  Mark { number, place, point: space.point_at(place) }
}

// The spec's order: the nearer mark comes first, and a tie goes to the lower number.
pub spec fn precedes(from: Point, a: Mark, b: Mark) -> Bool {
  if separation(from, a.point) == separation(from, b.point) {
    a.number < b.number
  } else {
    separation(from, a.point) < separation(from, b.point)
  }
}

// Marks are ordered by their squared distance, and then by their number.
fn rank(from: Point, mark: Mark) -> (Int, MarkNumber) {
  (squared_distance(from, mark.point), mark.number)
}

pub fn is_nearer(from: Point, a: Mark, b: Mark) -> Bool {
  claim result == precedes(from, a, b)

  rank(from, a) < rank(from, b)
}

// The halves are shared between copies, so a draft of the broker's state copies almost nothing.
type Content = leaf(List<Mark>) | fork(depth: ForkDepth, low: Frozen<Atlas>, high: Frozen<Atlas>)

type Depth = Int where 0 <= it <= max_depth
type ForkDepth = Int where 0 <= it < max_depth

pub type Atlas { bounds: Bounds, lowest: MarkNumber, content: Content }
  claim every mark: Mark {
    if holds(@content, mark) { @bounds.contains(mark.point) and @lowest <= mark.number }
  }
  // There's just one path to a mark, so it can be removed without a search.
  claim if @content is :fork(depth, low, high) { is_divided(depth, low.content, high.content) }

spec fn holds(content: Content, mark: Mark) -> Bool {
  match content {
    :leaf(marks) => marks.has(mark)
    :fork(_, low, high) => holds(low.content, mark) or holds(high.content, mark)
  }
}

spec fn is_divided(depth: ForkDepth, low: Content, high: Content) -> Bool {
  every mark: Mark {
    not holds(if goes_high(mark, depth) { low } else { high }, mark)
  }
}

pub spec fn Atlas.has(self, mark: Mark) -> Bool { holds(@content, mark) }

pub fn Atlas.new() -> Atlas {
  claim every mark: Mark { not result.has(mark) }

  leaf([])
}

fn leaf(take marks: List<Mark>) -> Atlas {
  claim every mark: Mark { result.has(mark) == marks.has(mark) }

  var bounds = space.empty_bounds, lowest = MarkNumber.max_value()
  for mark in marks {
    bounds = bounds.including(mark.point)
    lowest = min(lowest, mark.number)
  }

  Atlas { bounds, lowest, content: :leaf(marks) }
}

fn fork(depth: ForkDepth, take low: Frozen<Atlas>, take high: Frozen<Atlas>) -> Atlas {
  proved require is_divided(depth, low.content, high.content)
  claim every mark: Mark { result.has(mark) == (low.has(mark) or high.has(mark)) }

  Atlas {
    bounds: low.bounds.joined(high.bounds),
    lowest: min(low.lowest, high.lowest),
    content: :fork(depth, low, high),
  }
}

// Each level halves space along the next axis, so the depth doesn't depend on the order in which
// marks are listed. The last levels divide marks that share a point, by their numbers.
fn goes_high(mark: Mark, depth: ForkDepth) -> Bool {
  if depth >= 3 * coordinate_bits {
    return ((mark.number >> (depth - 3 * coordinate_bits)) & 1) == 1
  }

  coordinate = [mark.point.x, mark.point.y, mark.point.z][depth % 3]
  unsigned = coordinate + (1 << (coordinate_bits - 1))
  ((unsigned >> (coordinate_bits - 1 - depth / 3)) & 1) == 1
}

pub fn Atlas.add(edit self, mark: Mark) {
  claim every other: Mark { @has(other) == (other == mark or (old self).has(other)) }

  self = @with_mark(mark, 0)
}

fn Atlas.with_mark(self, mark: Mark, depth: Depth) -> Atlas {
  claim every other: Mark { result.has(other) == (other == mark or @has(other)) }

  match @content {
    :leaf(marks) => leaf_or_fork((copy marks) + [mark], depth)
    :fork(at, low, high) => if goes_high(mark, at) {
      fork(at, low, Frozen.of(high.with_mark(mark, at + 1)))
    } else {
      fork(at, Frozen.of(low.with_mark(mark, at + 1)), high)
    }
  }
}

// If a half is still too large, the next mark that's added to it divides it again.
fn leaf_or_fork(take marks: List<Mark>, depth: Depth) -> Atlas {
  claim every mark: Mark { result.has(mark) == marks.has(mark) }

  if marks.size <= max_leaf_size or depth == max_depth { return leaf(marks) }
  fork(
    depth,
    Frozen.of(leaf(marks.filter(mark => not goes_high(mark, depth)))),
    Frozen.of(leaf(marks.filter(mark => goes_high(mark, depth)))),
  )
}

pub fn Atlas.remove(edit self, mark: Mark) {
  claim every other: Mark { @has(other) == (other != mark and (old self).has(other)) }

  self = @without_mark(mark)
}

fn Atlas.without_mark(self, mark: Mark) -> Atlas {
  claim every other: Mark { result.has(other) == (other != mark and @has(other)) }

  match @content {
    :leaf(marks) => leaf(marks.filter(other => other != mark))
    :fork(depth, low, high) => if goes_high(mark, depth) {
      fork(depth, low, Frozen.of(high.without_mark(mark))).merged_if_small()
    } else {
      fork(depth, Frozen.of(low.without_mark(mark)), high).merged_if_small()
    }
  }
}

// Without this, a search would have to go through the empty branches that removals left.
fn Atlas.merged_if_small(take self) -> Atlas {
  claim every mark: Mark { result.has(mark) == @has(mark) }

  if @content is :fork(_, low, high)
      and low.content is :leaf(first)
      and high.content is :leaf(second)
      and first.size + second.size <= max_leaf_size {
    return leaf((copy first) + second)
  }

  self
}

pub type Limit = Size where it >= 1

// The list has at most `limit` marks, nearest first, and none twice.
pub spec fn is_ranking(best: [Mark], from: Point, limit: Int) -> Bool {
  best.size <= limit and every i in 0..best.size {
    every j in i + 1..best.size { best[i] != best[j] and not precedes(from, best[j], best[i]) }
  }
}

// The mark is in the list, or else the list is full and the mark comes before none of it.
pub spec fn accounts_for(best: [Mark], from: Point, limit: Int, mark: Mark) -> Bool {
  best.has(mark) or (best.size == limit and every other in best { not precedes(from, mark, other) })
}

// Returns the nearest `limit` eligible marks, or all of them if there are fewer, nearest first.
pub fn Atlas.nearest(
  self,
  from: Point,
  limit: Limit,
  is_eligible: pure fn(MarkNumber) -> Bool uses nothing,
) -> List<Mark> {
  claim is_ranking(result, from, limit)
  claim every mark in result { @has(mark) and is_eligible(mark.number) }
  claim every mark: Mark {
    if @has(mark) and is_eligible(mark.number) { accounts_for(result, from, limit, mark) }
  }

  var best = List<Mark>()
  @search(edit best, from, limit, is_eligible)
  best
}

// None of its marks ranks before this. The number lets a search pass over most of the marks that
// share a point.
fn Atlas.best_rank(self, from: Point) -> (Int, MarkNumber) {
  (@bounds.squared_distance(from), @lowest)
}

fn Atlas.search(
  self,
  edit best: List<Mark>,
  from: Point,
  limit: Limit,
  is_eligible: pure fn(MarkNumber) -> Bool uses nothing,
) {
  proved require is_ranking(best, from, limit)
  claim is_ranking(best, from, limit)
  claim every mark in best {
    (old best).has(mark) or (@has(mark) and is_eligible(mark.number))
  }

  claim every mark: Mark {
    if accounts_for(old best, from, limit, mark) or (@has(mark) and is_eligible(mark.number)) {
      accounts_for(best, from, limit, mark)
    }
  }

  if best.size == limit and @best_rank(from) > rank(from, best[limit - 1]) { return }

  match @content {
    :leaf(marks) => {
      for i, mark in marks {
        invariant is_ranking(best, from, limit)

        invariant every other: Mark {
          if accounts_for(old best, from, limit, other)
              or (marks[..i].has(other) and is_eligible(other.number)) {
            accounts_for(best, from, limit, other)
          }
        }

        if best.size == limit and not is_nearer(from, mark, best[limit - 1]) { continue }
        if is_eligible(mark.number) { admit(edit best, from, limit, mark) }
      }
    }
    :fork(_, low, high) => {
      if low.best_rank(from) <= high.best_rank(from) {
        low.search(edit best, from, limit, is_eligible)
        high.search(edit best, from, limit, is_eligible)
      } else {
        high.search(edit best, from, limit, is_eligible)
        low.search(edit best, from, limit, is_eligible)
      }
    }
  }
}

// Puts a mark in its place among the best, and drops the last if there are then too many.
fn admit(edit best: List<Mark>, from: Point, limit: Limit, mark: Mark) {
  proved require is_ranking(best, from, limit)
  claim is_ranking(best, from, limit)
  claim every other in best { other == mark or (old best).has(other) }
  claim every other: Mark {
    if other == mark or accounts_for(old best, from, limit, other) {
      accounts_for(best, from, limit, other)
    }
  }

  if best.has(mark) { return }
  best.insert(best.find_where(other => is_nearer(from, mark, other)) else best.size, mark)
  best.truncate(limit)
}

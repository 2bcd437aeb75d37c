import random
import ./effort { steps_of }

// The search goes by points alone, so these marks needn't be on the ground.
fn mark_at(number: Int, point: Point) -> Mark {
  Mark { number: MarkNumber(number), place: Place { latitude: 0, longitude: 0 }, point }
}

fn random_point(edit rng: random.Rng, spread: Int) -> Point {
  Point {
    x: rng.below(2 * spread + 1) - spread,
    y: rng.below(2 * spread + 1) - spread,
    z: rng.below(2 * spread + 1) - spread,
  }
}

fn plain_nearest(marks: [Mark], from: Point, limit: Limit) -> List<Mark> {
  in_order = marks.sorted_by(mark => {
    Point { x, y, z } = mark.point
    ((x - from.x).pow(2) + (y - from.y).pow(2) + (z - from.z).pow(2), mark.number)
  })

  copy in_order.first_items(limit)
}

// With a small spread, most marks tie, and many share a point.
test "a search agrees with sorting every mark" (seed: u32, count: u8) {
  var rng = random.new(seed), atlas = Atlas()
  spread = rng.choice([0, 1, 4, 1_000, 640_000_000]) else panic("there are choices")
  var marks = List.filled_by(2 * Int(count), i => mark_at(i, random_point(edit rng, spread)))
  rng.shuffle(edit marks)
  for mark in marks { atlas.add(mark) }

  // It's searched with all of its marks, then with some, and then with none.
  rng.shuffle(edit marks)
  for kept in [marks.size, rng.below(marks.size + 1), 0] {
    for mark in marks.split_off(kept) { atlas.remove(mark) }
    eligible = marks.filter(mark => mark.number % 3 != 0)
    for limit in [1, 5, 18] {
      from = random_point(edit rng, spread)
      expect atlas.nearest(from, limit, number => number % 3 != 0)
        == plain_nearest(eligible, from, limit)
    }
  }

  expect atlas == Atlas()  // No empty branches are left.
}

fn Atlas.largest_leaf(self) -> Int {
  match @content {
    :leaf(marks) => marks.size
    :fork(_, low, high) => max(low.largest_leaf(), high.largest_leaf())
  }
}

test "leaves stay small when marks come in a row, or all at one point" {
  step = each(0, 100)
  var atlas = Atlas()
  for i in 0..2_000 { atlas.add(mark_at(i, Point { x: i * step, y: 0, z: 0 })) }
  expect atlas.largest_leaf() <= max_leaf_size + max_depth
}

// ## What a search costs

fn atlas_with(marks: [Mark], removed: [Mark] = []) -> Atlas {
  var atlas = Atlas()
  for mark in marks { atlas.add(mark) }
  for mark in removed { atlas.remove(mark) }
  atlas
}

fn steps_to_search(atlas: Atlas, from: [Point]) -> Int {
  steps_of(() => {
    for point in from { _ = atlas.nearest(point, 13, _ => true) }
  })
}

// slow/hard_catalogs.py times the same catalogs in the built program, at a larger size.
test "marks that are destroyed, or that share a spot, don't slow a search down" {
  var rng = random.new(1)
  count = 8_000
  scattered = List.filled_by(count, i => mark_at(i, random_point(edit rng, 1_000_000)))
  from = List.filled_by(10, _ => random_point(edit rng, 1_000_000))
  far_away = List.filled_by(20, i => mark_at(count + i, Point { x: 600_000_000, y: i, z: 0 }))
  var piles = List.filled_by(count, i => mark_at(i << 15, scattered[rng.below(2)].point))
  lowest = copy piles[..count / 2]
  rng.shuffle(edit piles)

  usual = steps_to_search(atlas_with(scattered), from)
  for atlas in [
    atlas_with(scattered, removed: scattered),
    atlas_with(scattered, removed: scattered[5..]),
    atlas_with(scattered + far_away, removed: scattered),
  ] {
    expect steps_to_search(atlas, from) < usual
  }

  // The path to a shared spot is long, so these are allowed what the script allows.
  for atlas in [
    atlas_with(List.filled_by(count, i => mark_at(i, scattered[0].point))),
    atlas_with(piles),
    atlas_with(piles, removed: lowest),
  ] {
    expect steps_to_search(atlas, from) < 8 * usual
  }
}

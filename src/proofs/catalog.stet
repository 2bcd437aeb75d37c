// Why there's only one right set for a place, and when a view outlasts a report.
part of catalog

proof fn sets_agree(first: [Mark], second: [Mark], at: Point, size: Int, mark: Mark) {
  require first.size <= size, second.all_distinct(each => each)
  require every a in first { accounts_for(second, at, size, a) }
  require every b in second { accounts_for(first, at, size, b) }
  require every a in first {
    every b in second { a == b or a.number != b.number }
  }

  require first.has(mark)
  claim second.has(mark)

  if not second.has(mark) { pigeonhole(second, each => each, first) }
}

proof fn rankings_agree(first: [Mark], second: [Mark], at: Point, size: Int) {
  require is_ranking(first, at, size), is_ranking(second, at, size)
  require every a in first { accounts_for(second, at, size, a) }
  require every b in second { accounts_for(first, at, size, b) }
  require every a in first + second {
    every b in first + second { a == b or a.number != b.number }
  }

  claim first == second

  prove every mark in first { second.has(mark) } by { sets_agree(first, second, at, size, mark) }
  prove every mark in second { first.has(mark) } by { sets_agree(second, first, at, size, mark) }

  same_members_sorted(first, second, (a, b) => precedes(at, a, b))
}

// If a report's mark is in neither the old set nor the new one, then they're the same, so the old
// view will do unless the radius has narrowed.
pub proof fn view_outlasts_report(
  before: Catalog,
  after: Catalog,
  hunter: Text,
  subject: MarkNumber,
  stale: View,
  fresh: View,
  size: SetSize,
) {
  require before.bears_out(hunter, stale, size), after.bears_out(hunter, fresh, size)
  require every mark: Mark {
    mark.number == subject or after.offers(hunter, mark) == before.offers(hunter, mark)
  }

  require stale.from == fresh.from, stale.range == fresh.range
  claim if not stale.has(subject) and not fresh.has(subject) {
    stale.marks == fresh.marks
      and (stale.radius > fresh.radius or after.bears_out(hunter, stale, size))
  }

  if stale.has(subject) or fresh.has(subject) { return }

  rankings_agree(stale.marks, fresh.marks, stale.from, size)
}

// Two right views with one range have the same set if one is from within the other's radius, and
// have it in the same order if they're from one point.
pub proof fn views_agree(
  catalog: Catalog,
  hunter: Text,
  first: View,
  second: View,
  size: SetSize,
  mark: Mark,
) {
  require catalog.bears_out(hunter, first, size), catalog.bears_out(hunter, second, size)
  require first.range == second.range
  claim if first.from == second.from { first.marks == second.marks }
  claim if first.covers(second.from) { first.marks.has(mark) == second.marks.has(mark) }

  if not first.covers(second.from) { return }
  if first.from == second.from { rankings_agree(first.marks, second.marks, first.from, size) }
  if first.marks.has(mark) {
    sets_agree(first.marks, second.marks, second.from, size, mark)
  }

  if second.marks.has(mark) {
    sets_agree(second.marks, first.marks, second.from, size, mark)
  }
}

// Where no search is called for, the old set and the radius that's left make a right view.
pub proof fn view_outlasts_news(
  before: Catalog,
  after: Catalog,
  news: News,
  hunter: Text,
  view: View,
  size: SetSize,
) {
  require before.bears_out(hunter, view, size), after.follows(before, news.entry)
  claim if after.effect_of(news, hunter, view, size) is :keeps_set(radius) {
    not view.has(news.entry.report.mark) and after.bears_out(hunter, View { ..view, radius }, size)
  }

  :keeps_set(radius) = after.effect_of(news, hunter, view, size) else return
  narrowed = View { ..view, radius }
  prove every to: Point {
    if narrowed.covers(to) { view.covers(to) }
  }

  prove narrowed.is_sound(size)
}

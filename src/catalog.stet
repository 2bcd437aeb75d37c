// What the reports add up to: which marks there are, and which of them each hunter may follow.
part proofs/catalog

import shared_state { Table, Visitor }
import ./atlas { accounts_for, Atlas, is_ranking, Mark, precedes }
import ./journal { Entry, MarkNumber, Report }
import ./place { Place }
import ./space { Point }
import ./view { Radius, Range, SetSize, View }

pub type Catalog {
  atlas: Atlas,                      // the marks that are still standing
  listed: Table<MarkNumber, Place>,  // every mark that there has been, at its latest place
  found: Table<(Text, MarkNumber), ()>,
}
  // No two marks have one number, so a number settles every tie.
  claim every a: Mark {
    every b: Mark {
      if @atlas.has(a) and @atlas.has(b) and a.number == b.number { a == b }
    }
  }
  claim every mark: Mark {
    if @atlas.has(mark) {
      @listed.get(mark.number) is some(place) and mark == Mark(mark.number, place)
    }
  }

pub fn Catalog.new() -> Catalog {
  claim every hunter: Text {
    every mark: Mark { not result.offers(hunter, mark) }
  }

  Catalog { atlas: Atlas(), listed: Table(), found: Table() }
}

pub fn Catalog.visit_tables(edit self, edit visitor: Visitor) {
  @listed.visit(edit visitor)
  @found.visit(edit visitor)
}

// The mark has been listed and not destroyed, and the hunter hasn't found it.
pub spec fn Catalog.offers(self, hunter: Text, mark: Mark) -> Bool {
  @atlas.has(mark) and @found.get((hunter, mark.number)) is none
}

// A listing adds just that mark. A destroyed mark is lost to everyone, and a recovered one only to
// its finder, who gets it back by a retraction if it's still standing. A corrected mark is at its
// new place and no other, for all who haven't found it.
pub spec fn Catalog.has_applied(self, before: Catalog, entry: Entry) -> Bool {
  every hunter: Text {
    every other: Mark {
      was_offered = before.offers(hunter, other)
      is_subject = other.number == entry.report.mark
      match entry.report.event {
        :listed(place) => @offers(hunter, other)
          == (was_offered
            or (other == Mark(entry.report.mark, place)
              and before.found.get((hunter, other.number)) is none))
        :recovered =>
          @offers(hunter, other) == (was_offered and not (is_subject and hunter == entry.hunter))
        :retracted => @offers(hunter, other)
          == (was_offered or (is_subject and hunter == entry.hunter and before.atlas.has(other)))
        :destroyed => @offers(hunter, other) == (was_offered and not is_subject)
        :corrected(place) => @offers(hunter, other)
          == if is_subject {
            other == Mark(entry.report.mark, place)
              and before.found.get((hunter, other.number)) is none
          } else {
            was_offered
          }
      }
    }
  }
}

pub spec fn Catalog.has_found(self, hunter: Text, mark: MarkNumber) -> Bool {
  @found.get((hunter, mark)) is not none
}

// Only a hunter's own report changes whether they've found a mark, even one that's destroyed.
pub spec fn Catalog.has_applied_to_finds(self, before: Catalog, entry: Entry) -> Bool {
  every hunter: Text {
    every mark: MarkNumber {
      is_own = hunter == entry.hunter and mark == entry.report.mark
      @has_found(hunter, mark) == match entry.report.event {
        :recovered if is_own => true
        :retracted if is_own => false
        else => before.has_found(hunter, mark)
      }
    }
  }
}

// It's `before` with just that entry applied, and if that's a listing, its number was new.
pub spec fn Catalog.follows(self, before: Catalog, entry: Entry) -> Bool {
  @has_applied(before, entry) and @has_applied_to_finds(before, entry) and every other: Mark {
    if entry.report.event is :listed(_) and before.atlas.has(other) {
      other.number != entry.report.mark
    }
  }
}

pub fn Catalog.apply(edit self, entry: Entry) {
  claim @follows(old self, entry)

  // A number is only ever listed once, so only a correction moves a mark or brings it back.
  claim if entry.report.event is :listed(_) { (old self).listed.get(entry.report.mark) is none }

  claim every number: MarkNumber {
    if (old self).listed.get(number) is some(place) {
      @listed.get(number) == place
        or (number == entry.report.mark and entry.report.event is :corrected(_))
    }
  }

  mark = entry.report.mark
  match entry.report.event {
    :listed(place) => {
      // A proof can't follow an entry through the disk, so this is checked again here.
      if @listed.has(mark) { panic("the journal never lists a number twice") }
      @listed.put(mark, place)
      @atlas.add(Mark(mark, place))
    }
    :recovered => @found.put((entry.hunter, mark), ())
    :retracted => @found.remove((entry.hunter, mark))
    :destroyed => @atlas.remove(Mark(mark, @listed.at(mark)))
    :corrected(place) => {
      @atlas.remove(Mark(mark, @listed.at(mark)))  // It isn't there if it was destroyed.
      @listed.put(mark, place)
      @atlas.add(Mark(mark, place))
    }
  }
}

// The view's set is exactly the hunter's nearest marks in range, in order. Anywhere within its
// radius, they're still in range, and no other mark belongs among them.
pub spec fn Catalog.bears_out(self, hunter: Text, view: View, size: SetSize) -> Bool {
  view.is_sound(size) and (every mark in view.marks { @offers(hunter, mark) }) and every to: Point {
    every mark: Mark {
      if view.covers(to) and @offers(hunter, mark) { view.is_fair_to(mark, to, size) }
    }
  }
}

pub fn Catalog.view_for(self, hunter: Text, from: Point, range: Range?, size: SetSize) -> View {
  claim result.from == from and result.range == range and @bears_out(hunter, result, size)

  view.survey(@atlas, from, range, size, mark => not @found.has((hunter, mark)))
}

// An entry, with any mark that it lists or moves, whose point is worked out once for everyone.
pub type News { pub readonly entry: Entry, arrival: Mark? }
  claim match @entry.report.event {
    :listed(place) | :corrected(place) =>
      Mark(@entry.report.mark, place) returns _ and @arrival == Mark(@entry.report.mark, place)
    else => @arrival is none
  }

pub fn News.new(take entry: Entry) -> News {
  claim result.entry == entry

  arrival: Mark? = match entry.report.event {
    :listed(place) | :corrected(place) => Mark(entry.report.mark, place)
    else => none
  }

  News { entry, arrival }
}

// What the news does to a view from just before it. If the set is kept, `radius` is what's left of
// the view's.
pub type Effect = needs_search | keeps_set(radius: Radius)

// A search is only needed if the news touches the set, or is its hunter's own retraction. Losing a
// mark from outside a set can only make its radius safer. This is inline because every report asks
// it of every subscriber.
pub inline fn Catalog.effect_of(
  self,
  news: News,
  hunter: Text,
  view: View,
  size: SetSize,
) -> Effect {
  Report { mark, event, .. } = news.entry.report
  if event is not :listed(_) and view.has(mark) { return :needs_search }
  if event is :retracted and hunter == news.entry.hunter { return :needs_search }
  unchanged = Effect.keeps_set(view.radius)
  effect: Effect = match view.placing_of(news.arrival else return unchanged, size) {
    :joins_set => :needs_search
    :stays_out(radius) => :keeps_set(radius)
  }

  // A mark that the hunter has found makes no difference, but few are worth looking up.
  if effect != unchanged and @found.has((hunter, mark)) { unchanged } else { effect }
}

pub fn Catalog.leaves_alone(self, news: News, hunter: Text, view: View, size: SetSize) -> Bool {
  @effect_of(news, hunter, view, size) == :keeps_set(view.radius)
}

pub fn Catalog.view_after(self, news: News, hunter: Text, view: View, size: SetSize) -> View {
  match @effect_of(news, hunter, view, size) {
    :needs_search => @view_for(hunter, view.from, view.range, size)
    :keeps_set(radius) => View { ..view, radius }
  }
}

// A hunter who checks in from anywhere within their radius, with the same range, is given the same
// marks.
pub proof fn walking_keeps_the_set(
  catalog: Catalog,
  hunter: Text,
  from: Point,
  to: Point,
  range: Range?,
  size: SetSize,
  mark: Mark,
) {
  require catalog.view_for(hunter, from, range, size).covers(to)
  claim catalog.view_for(hunter, from, range, size).marks.has(mark)
    == catalog.view_for(hunter, to, range, size).marks.has(mark)

  before = catalog.view_for(hunter, from, range, size)
  views_agree(catalog, hunter, before, catalog.view_for(hunter, to, range, size), size, mark)
}

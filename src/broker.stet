// The state that's kept in memory. It follows the journal, so it only shows what has been saved.
import shared_state { Table, Visitor }
import ./catalog { Catalog }
import ./journal { Entry }
import ./place { Place }
import ./space
import ./view { SetSize, View }

// A hunter gives each position a higher number than the last.
pub type PositionNumber = Int where it >= 0

pub type Broker {
  set_size: SetSize,
  pub readonly entries_applied: Int = 0,
  catalog: Catalog = Catalog(),
  newest_positions: Table<Text, PositionNumber> = Table(),
}

pub fn Broker.new(set_size: SetSize) -> Broker { Broker { set_size } }

pub fn Broker.visit_tables(edit self, edit visitor: Visitor) {
  @catalog.visit_tables(edit visitor)
  @newest_positions.visit(edit visitor)
}

pub data Stale { newest: PositionNumber }

pub fn Broker.check_in(edit self, hunter: Str, position: PositionNumber, place: Place) -> View
    fails Stale {
  if @newest_positions.get(hunter) is some(newest) and position <= newest { fail Stale { newest } }
  @newest_positions.put(hunter, position)
  @catalog.view_for(hunter, space.point_at(place), @set_size)
}

// Takes in the journal's next entry.
pub fn Broker.apply(edit self, entry: Entry) {
  @entries_applied += 1
  @catalog.apply(entry)
}

// What the reports add up to: which marks there are, and which of them each hunter may follow.
import shared_state { Table, Visitor }
import ./atlas { Atlas, Mark }
import ./journal { Entry, MarkNumber }
import ./space { Point }
import ./view { SetSize, View }

pub type Catalog {
  atlas: Atlas,  // every mark that was ever listed
  destroyed: Table<MarkNumber, ()>,
  found: Table<(Text, MarkNumber), ()>,
}

pub fn Catalog.new() -> Catalog {
  Catalog { atlas: Atlas(), destroyed: Table(), found: Table() }
}

pub fn Catalog.visit_tables(edit self, edit visitor: Visitor) {
  @destroyed.visit(edit visitor)
  @found.visit(edit visitor)
}

pub fn Catalog.apply(edit self, entry: Entry) {
  mark = entry.report.mark
  match entry.report.event {
    :listed(place) => @atlas.add(Mark(mark, place))
    :recovered => @found.put((entry.hunter, mark), ())
    :destroyed => @destroyed.put(mark, ())
  }
}

fn Catalog.is_eligible(self, hunter: Str, mark: MarkNumber) -> Bool {
  not @destroyed.has(mark) and not @found.has((Text(hunter), mark))
}

pub fn Catalog.view_for(self, hunter: Str, from: Point, size: SetSize) -> View {
  view.survey(@atlas, from, size, mark => @is_eligible(hunter, mark))
}

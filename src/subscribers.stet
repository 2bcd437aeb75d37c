// Everyone's subscriptions, with a count of the copies that wait in them. Only this module can edit
// them, so no other has to keep that count right.
import shared_state { Table, Visitor }
import ./subscription { Subscription }

pub type Subscribers {
  subscriptions: Table<Text, Subscription> = Table(),
  pub readonly copies_waiting: Int = 0,
}

pub fn Subscribers.new() -> Subscribers { Subscribers {} }

pub fn Subscribers.visit_tables(edit self, edit visitor: Visitor) {
  @subscriptions.visit(edit visitor)
}

pub fn Subscribers.size(self) -> Size { @subscriptions.size() }

pub fn Subscribers.get(self, hunter: Str) -> read Subscription? { @subscriptions.get(hunter) }

pub fn Subscribers.hunters_where(self, matches: pure fn(Text, Subscription) -> Bool) -> List<Text> {
  @subscriptions.keys_where(matches)
}

pub fn Subscribers.add(edit self, hunter: Str, take subscription: Subscription) {
  proved require @get(hunter) is none

  @copies_waiting += subscription.backlog()
  @subscriptions.put(hunter, subscription)
}

// Does nothing if the hunter has no subscription.
pub fn Subscribers.change(edit self, hunter: Str, apply: fn(edit Subscription)) {
  edit subscription = @subscriptions.get_to_edit(hunter) else return
  @copies_waiting -= subscription.backlog()
  apply(edit subscription)
  @copies_waiting += subscription.backlog()
}

pub fn Subscribers.remove(edit self, hunter: Str) {
  @copies_waiting -= (@subscriptions.get(hunter) else return).backlog()
  @subscriptions.remove(hunter)
}

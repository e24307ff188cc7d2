// The rooms that players have made. Each is saved under a key of its own, so that saving one can't
// change another, even from a tab that's behind.
import page
import storage
import ./rules/design { Design }
import ./rules/game { Game }
import ./rules/gift { Gift, id_for }

live my_records = storage.records<Design>("my-rooms")
live gift_records = storage.records<Gift>("friends-rooms")

pub live is_loading = @my_records.is_loading or @gift_records.is_loading
pub live my_ids = @my_records.all.keys().sorted()

pub live gift_ids = @gift_records.all.keys().sorted_by(id => (gift(id)?.number else 0, copy id))

pub fn gift(id: Str) -> Gift? { @gift_records.all.get(id) }
pub fn mine(id: Str) -> Design? { @my_records.all.get(id) }

// Returns its id, which begins with a count so that the list is in the order of making. The rest
// tells it from a room that another tab makes at the same moment.
pub fn make(draft: Design) -> Text {
  latest = @my_ids.filter_map(other => other.cut('-').0.to_int()).max() else 0
  id = "{(latest + 1).zero_pad(9)}-{page.uuid()}"
  @my_records.set(id, draft)
  id
}

// A room that another tab has deleted stays deleted.
pub fn revise(id: Str, version: Design) { @my_records.change(id, (edit it) => it = copy version) }

pub fn record_my_win(id: Str, game: Game) {
  proved require game.is_won()

  @my_records.change(id, it => it.record_win(game))
}

// Adds a friend's room unless it's there already, and returns its id. Two tabs that open a link at
// the same moment choose the same id.
pub fn receive(made: Design) -> Text {
  proved require not made.is_draft()

  id = id_for(made, @gift_records.all)
  latest = @gift_records.all.map((_, other) => other.number).max() else 0
  if gift(id) is none { @gift_records.set(id, Gift(made, latest + 1)) }
  id
}

pub fn record_gift_win(id: Str, game: Game) {
  proved require game.is_won()

  @gift_records.change(id, it => it.record_win(game))
}

// My rooms and my friends' never have the same id.
pub fn delete(id: Str) {
  if mine(id) is none { @gift_records.remove(id) } else { @my_records.remove(id) }
}

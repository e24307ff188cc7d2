// A room that came from a friend, with the best result that it has had here.
import codec
import json { Json }
import ./design { Design }
import ./game { Game }
import ./progress { stars_for }

// `number` gives its place in the list.
pub type Gift {
  pub readonly made: Design,
  pub readonly number: Int,
  pub readonly best: Int? = none,
}
  claim not @made.is_draft()

pub Gift is Json

pub fn Gift.new(take made: Design, number: Int) -> Gift {
  proved require not made.is_draft()
  claim result.made == made and result.best is none

  Gift { made, number }
}

// A friend's room is known by its names, floor, goal and par, and is saved under those.
data Identity is Json { draft: Design, par: Int }

fn identity_of(made: Design) -> Identity {
  Identity { draft: made.as_draft(), par: made.solution.size }
}

pub fn key_of(made: Design) -> Text { codec.base64_url(json.encode(identity_of(made))) }

// So opening or winning one can't touch a different one, even with the same name.
pub proof fn keys_tell_rooms_apart(a: Design, b: Design) {
  spec is_same = a.has_names_of(b)
    and a.plan == b.plan
    and a.goal == b.goal
    and a.solution.size == b.solution.size

  // The reason is that a key can be read back.
  claim read_key(key_of(a)) == identity_of(a)
    and read_key(key_of(b)) == identity_of(b)
    and (key_of(a) == key_of(b)) == is_same
}

// Where a room belongs among those that are here. Two with different keys may read the same.
pub fn id_for(made: Design, gifts: Map<Text, Gift>) -> Text {
  // A link that has been opened before finds its own result.
  claim if gifts.has(key_of(made)) { result == key_of(made) }

  // It's never listed twice, and never takes a different room's result.
  claim if any _, gift in gifts { reads_the_same(gift.made, made) } { gifts.has(result) }
  claim result == key_of(made)
    or (gifts.get(result) is some(gift) and reads_the_same(gift.made, made))

  own = key_of(made)
  if gifts.has(own) { return own }
  for id, gift in gifts {
    if reads_the_same(gift.made, made) { return id }
  }

  own
}

fn reads_the_same(a: Design, b: Design) -> Bool {
  identity_of(a.as_shown()) == identity_of(b.as_shown())
}

fn read_key(id: Str) -> Identity? {
  json.try_decode<Identity>(try (try codec.from_base64_exact(id, codec.base64_url_safe)).utf8())
}

pub fn Gift.stars(self) -> Int {
  claim (result == 0) == (@best is none)
  claim if @best is some(placements) { result == stars_for(placements, @made.solution.size) }

  @best.map(placements => stars_for(placements, @made.solution.size)) else 0
}

pub fn Gift.record_win(edit self, game: Game) {
  proved require game.is_won()
  require @made.is_played_in(game)

  spec taken = game.placements.size
  claim @best == min(taken, old @best else taken)

  // Beating the maker doesn't change their room or its par.
  claim @made == old @made

  @best = min(game.placements.size, @best else game.placements.size)
}

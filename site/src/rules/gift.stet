// A room that came from a friend, with the best result that it has had here.
import json { Json }
import ./design { Design }
import ./game { Game }
import ./link { to_fragment }
import ./progress { stars_for }

// `number` gives its place in the list.
pub type Gift {
  pub readonly made: Design,
  pub readonly number: Int,
  pub readonly best: Int? = none,
}
  claim not @made.is_draft()

pub Gift is Json

pub fn Gift.new(take made: Design, number: Int) -> Gift {
  proved require not made.is_draft()
  claim result.made == made and result.best is none

  Gift { made, number }
}

// Rooms have the same key just when they have the same names, floor, goal and par.
pub fn key_of(made: Design) -> Text { "{to_fragment(made.as_draft())}.{made.solution.size}" }

pub fn Gift.stars(self) -> Int {
  claim (result == 0) == (@best is none)
  claim if @best is some(placements) { result == stars_for(placements, @made.solution.size) }

  @best.map(placements => stars_for(placements, @made.solution.size)) else 0
}

pub fn Gift.record_win(edit self, game: Game) {
  proved require game.is_won()
  require @made.is_played_in(game)

  spec taken = game.placements.size
  claim @best == min(taken, old @best else taken)

  // Beating the maker doesn't change their room or its par.
  claim @made == old @made

  @best = min(game.placements.size, @best else game.placements.size)
}

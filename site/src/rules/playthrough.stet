// Plays a list of placements through. Every par, link and saved room is checked this way, so a
// change here could make some unreadable.
import ./game { Game, Placement }

// Whether each placement is accepted, and the game is won by the last of them.
pub fn wins(game: Game, way: [Placement]) -> Bool {
  move = way.first() else return game.is_won()
  after(game, move) is some(next) and wins(next, way[1..])
}

// The game once the balloon has been rubbed to this charge and set down, unless that's refused.
pub fn after(game: Game, move: Placement) -> Game? {
  claim if result is some(next) { next.placements == game.placements + [move] }

  var next = game
  while next.balloon_charge != move.charge {
    if not next.rub(if next.balloon_charge < move.charge { :plastic } else { :wool }) {
      return none
    }
  }

  _ = next.place(move.square) catch _ { return none }
  next
}

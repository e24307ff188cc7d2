// A hint gives the next placement of a way to win, or else leads back to the room's own solution.
import ./game { Game, Placement }
import ./things { max_charge }

pub type Hint = place(Placement) | undo(count: Int)

pub fn hint_for(game: Game, solution: [Placement]) -> Hint? {
  if game.is_won() { return none }
  made = game.placements

  // The rest of the solution may still work, as it is or with its signs swapped. If it doesn't,
  // there may be a win in one.
  rest = solution[min(made.size, solution.size)..]
  var ways: List<List<Placement>> = [
    rest,
    rest.map(move => Placement { ..move, charge: -move.charge }),
  ]
  for move in every_placement(game) { ways.push([move]) }
  if ways.first_where(way => wins(game, way)) is some(way) { return :place(way[0]) }

  for i, move in made {
    if solution.get(i) != move { return :undo(made.size - i) }
  }

  none
}

// Whether each placement is accepted, and the game is won by the last of them.
pub fn wins(game: Game, way: [Placement]) -> Bool {
  move = way.first() else return game.is_won()
  after(game, move) is some(next) and wins(next, way[1..])
}

// The game once the balloon has been rubbed to this charge and set down, unless that's refused.
pub fn after(game: Game, move: Placement) -> Game? {
  claim if result is some(next) { next.placements == game.placements + [move] }

  var next = game
  while next.balloon_charge != move.charge {
    if not next.rub(if next.balloon_charge < move.charge { :plastic } else { :wool }) {
      return none
    }
  }

  _ = next.place(move.square) catch _ { return none }
  next
}

pub fn every_placement(game: Game) -> List<Placement> {
  var moves = List<Placement>()
  for square in game.floor.rug_squares() {
    for charge in -max_charge..=max_charge { moves.push(Placement { square, charge }) }
  }

  moves
}

// A hint gives the next placement of a way to win, or else leads back to the room's own solution.
import ./game { Game, Placement }
import ./playthrough { wins }
import ./things { max_charge }

pub type Hint = place(Placement) | undo(count: Int)

pub fn hint_for(game: Game, solution: [Placement]) -> Hint? {
  if game.is_won() { return none }
  made = game.placements

  // The rest of the solution may still work, as it is or with its signs swapped. If it doesn't,
  // there may be a win in one.
  rest = solution[min(made.size, solution.size)..]
  var ways: List<List<Placement>> = [
    rest,
    rest.map(move => Placement { ..move, charge: -move.charge }),
  ]
  for move in every_placement(game) { ways.push([move]) }
  if ways.first_where(way => wins(game, way)) is some(way) { return :place(way[0]) }

  for i, move in made {
    if solution.get(i) != move { return :undo(made.size - i) }
  }

  none
}

pub fn every_placement(game: Game) -> List<Placement> {
  var moves = List<Placement>()
  for square in game.floor.rug_squares() {
    for charge in -max_charge..=max_charge { moves.push(Placement { square, charge }) }
  }

  moves
}

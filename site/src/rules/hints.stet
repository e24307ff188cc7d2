// A hint leads the player along a room's known solution, one placement at a time.
import ./game { Placement }

pub type Hint = place(Placement) | undo(count: Int)

pub fn hint_for(made: [Placement], solution: [Placement]) -> Hint? {
  for i, placement in made {
    if solution.get(i) != placement { return :undo(made.size - i) }
  }

  :place(try solution.get(made.size))
}

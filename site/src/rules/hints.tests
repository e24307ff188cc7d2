import ./grid { Square }
import ./helpers { played_on }
import ./playthrough { after }
import ./rooms { Room, placement }

fn hint_after(room: Room, move: Placement) -> Hint? {
  hint_for(played_on(room.start(), [move]), room.solution)
}

test "a player who has started as well as the solution does isn't sent back" {
  expect hint_after(rooms.all[13], placement("A5", 12)) == :place(placement("A3", 10))
  expect hint_after(rooms.all[5], placement("A2", -6)) == :place(placement("E1", -12))
}

test "after any first placement in any room, the hints lead to a win" {
  for room in rooms.all {
    for first in every_placement(room.start()) {
      var game = after(room.start(), first) else continue
      for _ in 0..=room.par() {
        match hint_for(game, room.solution) {
          some(:place(move)) => game = played_on(game, [move])
          some(:undo(count)) => {
            expect count == game.placements.size
            game = room.start()
          }
          none => break
        }
      }

      expect game.is_won()
    }
  }
}

// The search that checks each room's par would pass if these were too few.
test "every charge is tried on every square of a rug" {
  for room in rooms.all {
    moves = Set.of(every_placement(room.start()))
    for rug in room.floor.rugs {
      for i in 0..rug.width * rug.height {
        square = Square { x: rug.x + i % rug.width, y: rug.y + i / rug.width }
        for charge in -12..=12 { expect moves.has(Placement { square, charge }) }
      }
    }
  }
}

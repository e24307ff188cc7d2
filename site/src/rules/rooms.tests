import ./grid { Area }
import ./helpers { played_on }
import ./hints { every_placement }
import ./motion { is_tidy }
import ./playthrough { after }
import ./reaction { step }
import ./things { Thing, max_charge }

// Tries every charge on every square of the rug, for up to `limit` placements.
fn can_be_won_in(limit: Int, room: Room) -> Bool {
  moves = every_placement(room.start())
  var games: List<Game> = [room.start()], seen = Set<List<Thing>>()
  for _ in 0..limit {
    var next_games = List<Game>()
    for game in games {
      for move in moves {
        next = after(game, move) else continue
        if next.is_won() { return true }
        if not seen.has(next.things) {
          seen.add(next.things)
          next_games.push(next)
        }
      }
    }

    games = next_games
  }

  false
}

test "a room starts tidy and still, with one guest and a name of its own" {
  for room in all {
    floor = room.floor
    expect is_tidy(floor.things, floor.furniture)
    expect step(floor.things, floor.furniture) == floor.things
    expect floor.things.count(thing => thing.kind == :guest) == 1
    expect all.count(other => other.name == room.name) == 1
  }
}

test "the guest is across the room from every rug" {
  for room in all {
    for guest in room.floor.things.filter(thing => thing.kind == :guest) {
      expect room.floor.rugs.all(
        rug => rug.right_of(guest.area).abs() + rug.below(guest.area).abs() >= 5
      )
    }
  }
}

test "a room's solution wins it" {
  room = all[each(0..all.size)]
  expect played_on(room.start(), room.solution).is_won()
}

test "no room can be won under par" {
  set_time_limit(120s)
  expect all.filter(room => can_be_won_in(room.par() - 1, room)).map(room => room.name) == []

  // The search does find a win where there is one.
  expect can_be_won_in(2, all[4])
}

test "in the last room, a balloon that clings to the ribbon's side doesn't hold it back" {
  game = played_on(all[15].start(), [placement("I3", -11), placement("I3", 8)])

  // The player's balloon has kept 4, which pushes the ribbon until it's five squares away.
  expect game.balloon_charge == 4 and game.things[5].area == Area { x: 3, y: 3 }
  expect game.things[2].area == Area { x: 1, y: 2, width: 3 }
}

test "each room has the decor of its place in the party, and so does a copy of it" {
  for index, room in all {
    expect room.decor == index and decor_for(room.guest) == index
  }
}

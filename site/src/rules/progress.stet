// The player's best results, which are kept in their browser.
import json { Json }
import ./game { Game }
import ./rooms { Room }

pub const max_stars = 3

pub fn stars_for(placements: Int, par: Int) -> Int {
  claim (result == 3) == (placements <= par)
  claim (result == 2) == (1 <= placements - par <= 2)

  // No win goes without a star.
  claim 1 <= result <= max_stars

  if placements <= par { 3 } else if placements <= par + 2 { 2 } else { 1 }
}

// The fewest placements in which each room has been won, by the room's name.
pub type Progress { best: Map<Text, Int> = Map() }
pub Progress is Json

pub fn Progress.new() -> Progress { Progress {} }

pub fn Progress.stars(self, room: Str, par: Int) -> Int {
  claim (result == 0) == not @best.has(room)
  claim if @best.get(room) is some(placements) { result == stars_for(placements, par) }

  @best.get(room).map(placements => stars_for(placements, par)) else 0
}

pub fn Progress.record(edit self, room: Room, game: Game) {
  proved require game.is_won()
  require game.floor == room.floor and game.goal == room.goal

  spec taken = game.placements.size
  claim @best.get(room.name) == min(taken, (old @best).get(room.name) else taken)

  // Playing a room again never loses or worsens a result.
  claim every name, before in old @best { @best.get(name) is some(now) and now <= before }

  // Nor does it earn anything in another room.
  claim every name: Text {
    name == room.name or @best.get(name) == (old @best).get(name)
  }

  placements = game.placements.size
  @best[room.name] = min(placements, @best.get(room.name) else placements)
}

expect [2, 3, 4, 5].map(placements => stars_for(placements, 2)) == [3, 2, 2, 1]

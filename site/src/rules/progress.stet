// The player's best results, which are kept in their browser.
import json { Json }

pub const max_stars = 3

pub fn stars_for(placements: Int, par: Int) -> Int {
  if placements <= par { 3 } else if placements <= par + 2 { 2 } else { 1 }
}

// The fewest placements in which each room has been won, by the room's name.
pub data Progress { best: Map<Text, Int> = Map() }
pub Progress is Json

pub fn Progress.stars(self, room: Str, par: Int) -> Int {
  @best.get(room).map(placements => stars_for(placements, par)) else 0
}

pub fn Progress.record(edit self, room: Str, placements: Int) {
  claim @best.get(room) == min(placements, (old @best).get(room) else placements)

  // Playing a room again never loses or worsens a result.
  claim every name, before in old @best { @best.get(name) is some(now) and now <= before }

  @best[room] = min(placements, @best.get(room) else placements)
}

expect [2, 3, 4, 5].map(placements => stars_for(placements, 2)) == [3, 2, 2, 1]

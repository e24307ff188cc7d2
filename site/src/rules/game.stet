// One attempt at a room. The player can do two things: rub the balloon, and set it down.
import json { Json }
import ./floor { Floor }
import ./grid { Square }
import ./motion { is_tidy }
import ./reaction { drained_during, is_hair_up, react }
import ./sharing { grounded_charge, is_radiator_touched, only_a_touch_drains }
import ./things { Charge, Thing, max_charge, total_charge }

// What the balloon can be rubbed on, and the charge that one rub gives it.
pub table Cloth | label: Str | gives: Int {
  wool          | "wool"     | -1
  plastic       | "plastic"  | 1
}

pub data Placement { square: Square, charge: Charge }
pub Placement is Json

pub fn Placement.mirrored(self) -> Placement {
  claim result.square == @square.mirrored() and result.charge == @charge

  Placement { ..self, square: @square.mirrored() }
}

pub type Refusal = already_won | off_the_rug | taken | nothing_stirs

// `things` leaves out the player's balloon, which is in their hand when `balloon_square` is none.
pub type Game {
  pub readonly floor: Floor,
  pub readonly goal: Int,
  pub readonly things: List<Thing>,
  pub readonly balloon_charge: Charge = 0,
  pub readonly balloon_square: Square? = none,
  pub readonly placements: List<Placement> = [],
  pub readonly rubbed: Int = 0,
  pub readonly drained: Int = 0,
}
  // Every unit of charge is accounted for.
  claim total_charge(@things) + @balloon_charge == total_charge(@floor.things) + @rubbed - @drained
  claim if is_tidy(@floor.things, @floor.furniture) { is_tidy(@things, @floor.furniture) }
  // These hold for any method that's added later too.
  claim every method { @floor == old @floor and @goal == old @goal }
  claim every method except [rub] { @rubbed == old @rubbed }
  claim every method except [place] {
    @things == old @things and @drained == old @drained and @placements == old @placements
  }

pub fn Game.new(floor: Floor, goal: Int) -> Game {
  claim result.floor == floor and result.goal == goal and result.position() == floor.things
  claim result.placements.is_empty() and result.rubbed == 0 and result.drained == 0

  Game { floor, goal, things: floor.things }
}

pub fn Game.charge_in_room(self) -> Int {
  claim result == total_charge(@floor.things) + @rubbed - @drained

  total_charge(@things) + @balloon_charge
}

pub fn Game.is_won(self) -> Bool {
  claim result == any thing in @things { thing.kind == :guest and thing.charge.abs() >= @goal }

  is_hair_up(@things, @goal)
}

// All that's on the floor now. If that includes the player's balloon, it comes last.
pub fn Game.position(self) -> List<Thing> {
  if @balloon_square is some(square) { @with_balloon_at(square) } else { @things }
}

pub fn Game.with_balloon_at(self, square: Square) -> List<Thing> {
  claim result.size == @things.size + 1 and result[..@things.size] == @things
  claim result.last() == Thing { kind: :own_balloon, area: square.area(), charge: @balloon_charge }

  @things + [Thing { kind: :own_balloon, area: square.area(), charge: @balloon_charge }]
}

pub fn Game.is_free(self, square: Square) -> Bool {
  @things.all(thing => not thing.area.overlaps(square.area()))
}

// The player's own balloon doesn't count, since it can be set down again where it is.
pub fn Game.thing_on(self, square: Square) -> Thing? {
  claim (result is none) == every thing in @things { not thing.area.covers(square) }
  claim if result is some(thing) { @things.has(thing) and thing.area.covers(square) }

  // So looking at a thing never takes the place of a placement.
  claim if result is not none { not @can_place_at(square) }

  @things.first_where(thing => thing.area.overlaps(square.area()))
}

pub fn Game.can_place_at(self, square: Square) -> Bool {
  spec is_on_rug = any rug in @floor.rugs { rug.covers(square) }
  spec is_taken = any thing in @things { thing.area.covers(square) }
  claim result == (is_on_rug and not is_taken and not @is_won())

  not @is_won() and @floor.has_rug_at(square) and @is_free(square)
}

// Picks the balloon up and rubs it once. Returns false if it can hold no more, or the game is over.
pub fn Game.rub(edit self, cloth: Cloth) -> Bool {
  claim result == (not old @is_won() and (old @balloon_charge + cloth.gives).abs() <= max_charge)
  claim if result { @rubbed == old @rubbed + cloth.gives } else { identical(self, old self) }
  claim if result {
    @balloon_square is none
      and @balloon_charge - old @balloon_charge == if cloth == :wool { -1 } else { 1 }
  }

  if @is_won() { return false }
  @balloon_charge = Charge.of(@balloon_charge + cloth.gives) else return false
  @balloon_square = none
  @rubbed += cloth.gives
  true
}

// Sets the balloon down, and returns each position that the room goes through. If nothing would
// happen it's refused, so that it doesn't count against the player.
pub fn Game.place(edit self, square: Square) -> List<List<Thing>> {
  claim if fails { identical(self, old self) }
  claim succeeds
    == (old @can_place_at(square)
      and react(old @with_balloon_at(square), @floor.furniture, @goal).size > 1)
  claim if succeeds {
    @placements == old @placements + [Placement { square, charge: old @balloon_charge }]
  }

  // It returns the whole reaction, and the game is left in the last position of that.
  claim if succeeds {
    result == react(old @with_balloon_at(square), @floor.furniture, @goal)
  }

  claim if succeeds {
    @balloon_square == square and @position() == result[result.size - 1]
  }

  // The balloon never lands on anything, and nothing collides afterward.
  claim if succeeds and is_tidy(@floor.things, @floor.furniture) {
    every things in result { is_tidy(things, @floor.furniture) }
  }

  // What's booked as drained is just what was joined to a radiator, so it can't hide a leak.
  claim if succeeds { @drained == old @drained + drained_during(result) }

  // This is the brief's own wording, which follows from that: apart from rubbing, the total changes
  // only through touching the radiator.
  claim if succeeds and @drained != old @drained {
    any things in result { is_radiator_touched(things) }
  }

  if @is_won() { fail Refusal.already_won }
  if not @floor.has_rug_at(square) { fail Refusal.off_the_rug }
  if not @is_free(square) { fail Refusal.taken }
  start = @with_balloon_at(square)
  prove if is_tidy(@things, @floor.furniture) { is_tidy(start, @floor.furniture) }
  positions = react(start, @floor.furniture, @goal)
  if positions.size == 1 { fail Refusal.nothing_stirs }

  // This step leads from the exact claim about the total to the brief's wording.
  prove every things in positions {
    is_radiator_touched(things) or grounded_charge(things) == 0
  } by {
    only_a_touch_drains(things)
  }

  var end = positions[positions.size - 1]
  prove if is_tidy(start, @floor.furniture) { is_tidy(end, @floor.furniture) }
  @drained += total_charge(start) - total_charge(end)
  @placements.push(Placement { square, charge: @balloon_charge })
  balloon = end.pop() else panic("the balloon has gone")
  @balloon_charge = balloon.charge
  @balloon_square = square
  @things = end
  positions
}

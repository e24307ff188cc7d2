// The chain reaction that follows when the balloon is set down.
import ./furniture { Furniture }
import ./motion { is_tidy, slide }
import ./sharing { is_radiator_touched, share }
import ./things { Thing, total_charge }

// The guest's hair stands up for either sign of charge.
pub fn is_hair_up(things: [Thing], goal: Int) -> Bool {
  things.any(thing => thing.kind == :guest and thing.charge.abs() >= goal)
}

// In one step, either charge passes or things slide. Charge is quicker, so it goes first.
pub fn step(things: [Thing], furniture: [Furniture]) -> List<Thing> {
  claim result.size == things.size
  claim is_radiator_touched(things) or total_charge(result) == total_charge(things)
  claim if is_tidy(things, furniture) { is_tidy(result, furniture) }

  shared = share(things)
  if shared != things { shared } else { slide(things, furniture) }
}

// Returns each position that the room goes through, beginning with `start`. It ends when the
// guest's hair stands up, or when things have stopped or would only rock back and forth.
pub fn react(start: [Thing], furniture: [Furniture], goal: Int) -> List<List<Thing>> {
  claim result.size >= 1 and result[0] == start
  claim every i in 1..result.size { result[i] == step(result[i - 1], furniture) }
  claim is_sound(result, start, furniture)

  var positions: List<List<Thing>> = [start]
  loop {
    latest = positions[positions.size - 1]
    if is_hair_up(latest, goal) { return positions }
    next = step(latest, furniture)
    if positions.has(next) { return positions }
    positions.push(next)
  }
}

// From start to end, nothing is lost or piled up, and only a radiator changes the total charge.
spec fn is_sound(positions: [List<Thing>], start: [Thing], furniture: [Furniture]) -> Bool {
  end = positions[positions.size - 1]
  end.size == start.size
    and (total_charge(end) == total_charge(start)
      or any things in positions { is_radiator_touched(things) })
    and (not is_tidy(start, furniture) or every things in positions { is_tidy(things, furniture) })
}

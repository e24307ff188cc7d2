// The chain reaction that follows when the balloon is set down.
import ./furniture { Furniture }
import ./motion { is_tidy, slide }
import ./sharing { grounded_charge, share }
import ./things { Thing, total_charge }

// The guest's hair stands up for either sign of charge.
pub fn is_hair_up(things: [Thing], goal: Int) -> Bool {
  claim result == any thing in things {
    thing.kind == :guest and (thing.charge >= goal or thing.charge <= -goal)
  }

  things.any(thing => thing.kind == :guest and thing.charge.abs() >= goal)
}

// In one step, either charge passes or things slide. Charge is quicker, so it goes first.
pub fn step(things: [Thing], furniture: [Furniture]) -> List<Thing> {
  claim never panics
  claim terminates
  claim result.size == things.size
  claim total_charge(result) == total_charge(things) - grounded_charge(things)
  claim if is_tidy(things, furniture) { is_tidy(result, furniture) }
  claim are_the_same_things(things, result)

  // Nothing moves while there's charge to share, and nothing else holds a move up.
  claim result == if share(things) == things { slide(things, furniture) } else { share(things) }

  shared = share(things)
  if shared != things { shared } else { slide(things, furniture) }
}

// Returns each position that the room goes through, beginning with `start`. It ends when the
// guest's hair stands up, or when things have stopped or would only rock back and forth.
pub fn react(start: [Thing], furniture: [Furniture], goal: Int) -> List<List<Thing>> {
  claim result.size >= 1 and result[0] == start
  claim every i in 1..result.size { result[i] == step(result[i - 1], furniture) }
  claim if is_tidy(start, furniture) {
    every things in result { is_tidy(things, furniture) }
  }

  claim every things in result { are_the_same_things(start, things) }

  spec end = result[result.size - 1]
  claim total_charge(end) == total_charge(start) - drained_during(result)

  // It never stops early, and never runs on past a win or into a repeat.
  claim is_hair_up(end, goal) or result.has(step(end, furniture))
  claim every i in 0..result.size - 1 { not is_hair_up(result[i], goal) }
  claim every later in 0..result.size {
    every earlier in 0..later { result[earlier] != result[later] }
  }

  var positions: List<List<Thing>> = [start]
  loop {
    latest = positions[positions.size - 1]
    if is_hair_up(latest, goal) { return positions }
    next = step(latest, furniture)
    if positions.has(next) { return positions }
    positions.push(next)
  }
}

// All that was joined to a radiator as each step began.
pub spec fn drained_during(positions: [List<Thing>]) -> Int {
  require positions.size >= 1

  positions[..positions.size - 1].sum(things => grounded_charge(things))
}

// Each thing has kept its kind and its shape, and is where it was unless it's loose.
spec fn are_the_same_things(before: [Thing], after: [Thing]) -> Bool {
  after.size == before.size and every i, thing in before {
    after[i].kind == thing.kind
      and after[i].area.width == thing.area.width
      and after[i].area.height == thing.area.height
      and (thing.kind.is_loose or after[i].area == thing.area)
  }
}

// One step of movement, in which each loose thing slides by at most one square.
import ./forces { Force, force_on, net_force }
import ./furniture { Furniture, has_room_for }
import ./grid { Area, Square }
import ./right_of_way { ahead_of, has_right_of_way, is_free_to_move, push_on }
import ./things { Thing, total_charge }

// Nothing is in the furniture, or on top of anything else.
pub fn is_tidy(things: [Thing], furniture: [Furniture]) -> Bool {
  (things.all(thing => has_room_for(thing.kind, thing.area, furniture)))
    and (every i in 0..things.size {
      every j in 0..things.size { i == j or not things[i].area.overlaps(things[j].area) }
    })
}

// Where a thing is trying to go, and how hard it's being pushed there.
data Wish { to: Area, strength: Int }

// A thing follows the stronger of the forces along its row and its column, and stays if they tie.
fn wish_under(force: Force, thing: Thing, furniture: [Furniture]) -> Wish? {
  if not thing.kind.is_loose or force.x.abs() == force.y.abs() { return none }
  wish = if force.x.abs() > force.y.abs() {
    Wish { to: try thing.area.shifted(force.x.sign(), 0), strength: force.x.abs() }
  } else {
    Wish { to: try thing.area.shifted(0, force.y.sign()), strength: force.y.abs() }
  }

  if has_room_for(thing.kind, wish.to, furniture) { wish } else { none }
}

// A square has to be empty when the step starts. A thing that's blocked has no wish, so it keeps
// nothing else out of a square.
fn wish_of(thing: Thing, start: [Thing], furniture: [Furniture]) -> Wish? {
  claim (result is not none) == is_free_to_move(thing, start, furniture)
  claim if result is some(wish) {
    ahead_of(thing, start) == wish.to and wish.strength == push_on(thing, start)
  }

  wish = try wish_under(net_force(thing, start), thing, furniture)
  if start.any(other => other != thing and other.area.overlaps(wish.to)) { none } else { wish }
}

// If several things want a square, the one that's pushed hardest gets it, and in a tie none does.
fn stands_in_way(other: Thing, wish: Wish, start: [Thing], furniture: [Furniture]) -> Bool {
  if not other.area.touches(wish.to) { return false }  // It's too far off to get there.
  rival = wish_of(other, start, furniture) else return false
  rival.to.overlaps(wish.to) and rival.strength >= wish.strength
}

// The thing as it will be after a step from the position `start`.
pub fn moved(thing: Thing, start: [Thing], furniture: [Furniture]) -> Thing {
  spec force = net_force(thing, start)
  spec dx = result.area.x - thing.area.x
  spec dy = result.area.y - thing.area.y

  claim result.kind == thing.kind and result.charge == thing.charge
  claim result.area.width == thing.area.width and result.area.height == thing.area.height

  // Only a loose thing moves, by one square, and never against the force on it.
  claim if result != thing {
    thing.kind.is_loose and dx.abs() + dy.abs() == 1 and dx * force.x + dy * force.y > 0
  }

  // It moves just when it's free to and is pushed harder than each rival, and it follows the
  // stronger of its row and column.
  claim (result != thing) == has_right_of_way(thing, start, furniture)
  claim if result != thing { ahead_of(thing, start) == result.area }

  wish = wish_of(thing, start, furniture) else return thing
  is_stopped = start.any(other => other != thing and stands_in_way(other, wish, start, furniture))
  if is_stopped { thing } else { Thing { ..thing, area: wish.to } }
}

pub fn slide(start: [Thing], furniture: [Furniture]) -> List<Thing> {
  // All movements in a step are decided from the same starting position.
  claim result.size == start.size
  claim every i in 0..start.size { result[i] == moved(start[i], start, furniture) }
  claim if is_tidy(start, furniture) { is_tidy(result, furniture) }
  claim total_charge(result) == total_charge(start)

  prove every a in start {
    every b in start { a.area.overlaps(b.area) or end_apart(a, b, start, furniture) }
  } by {
    never_collide(a, b, start, furniture)
  }

  start.map(thing => moved(thing, start, furniture))
}

spec fn end_apart(a: Thing, b: Thing, start: [Thing], furniture: [Furniture]) -> Bool {
  not moved(a, start, furniture).area.overlaps(moved(b, start, furniture).area)
}

proof fn never_collide(a: Thing, b: Thing, start: [Thing], furniture: [Furniture]) {
  require start.has(a) and start.has(b)
  claim a.area.overlaps(b.area) or end_apart(a, b, start, furniture)
}

// Nothing sticks for no reason that a player could see. Whatever holds a thing back is on or beside
// a square that it's trying to enter, so clinging to a ribbon's side does nothing.
pub proof fn open_floor_is_never_refused(thing: Thing, ahead: Area, start: [Thing]) {
  require thing.kind.is_loose and ahead_of(thing, start) == ahead and start.has(thing)
  require every other in start {
    other == thing or is_out_of_the_way(other.area, thing.area, ahead)
  }

  claim moved(thing, start, []).area == ahead

  prove every other in start {
    if other != thing and wish_of(other, start, []) is some(rival) { not rival.to.overlaps(ahead) }
  } by {
    if wish_of(other, start, []) is some(rival) {
      spec square = Square { x: max(rival.to.x, ahead.x), y: max(rival.to.y, ahead.y) }.area()
      prove if rival.to.overlaps(ahead) {
        square.overlaps(ahead) and not square.overlaps(thing.area) and other.area.touches(square)
      }
    }
  }
}

spec fn is_out_of_the_way(other: Area, from: Area, to: Area) -> Bool {
  not other.overlaps(to) and every square: Square {
    if square.area().overlaps(to) and not square.area().overlaps(from) {
      not other.touches(square.area())
    }
  }
}

// Nothing gets to go first, so a thing moves the same way however the things are listed.
pub proof fn order_does_not_matter(thing: Thing, a: [Thing], b: [Thing], furniture: [Furniture]) {
  require is_permutation(a, b)
  claim moved(thing, a, furniture) == moved(thing, b, furniture)

  same_wish(thing, a, b, furniture)

  // Each rival for a square has the same wish in both lists too.
  prove every other in a {
    b.has(other) and wish_of(other, a, furniture) == wish_of(other, b, furniture)
  } by {
    same_wish(other, a, b, furniture)  // It holds for a rival as it does for the thing.
  }

  prove every other in b {
    a.has(other) and wish_of(other, a, furniture) == wish_of(other, b, furniture)
  } by {
    same_wish(other, a, b, furniture)  // And it holds the other way round.
  }
}

proof fn same_wish(thing: Thing, a: [Thing], b: [Thing], furniture: [Furniture]) {
  require is_permutation(a, b)
  claim wish_of(thing, a, furniture) == wish_of(thing, b, furniture)

  // A net force is a sum, which doesn't depend on the order of its terms.
  permutation_sum(a, b, source => force_on(thing, source).x)
  permutation_sum(a, b, source => force_on(thing, source).y)
}

import ./floor { Floor }
import ./helpers { design_with, first_spark, in_one, misses, piece, played, played_on, square, won }
import ./hints { every_placement, hint_for }
import ./link { from_fragment, to_fragment }
import ./playthrough { after, wins }
import ./rooms { placement }

fn charges(game: Game) -> List<(Text, Int)> {
  game.position().map(it => (Square { x: it.area.x, y: it.area.y }.name(), Int(it.charge)))
}

test "a win finishes a draft, and leaves what was built as it was" {
  draft = first_spark()
  expect draft.is_draft() and charges(played(draft, in_one)) == [("G3", -3), ("H3", -3), ("B3", -6)]
  room = won(draft, in_one).room()
  expect room.par() == 1 and room.floor == draft.room().floor
  expect hint_for(room.start(), room.solution) == :place(placement("B3", -12))
}

test "only a real change to the floor or the goal makes it a draft again" {
  for (change, is_draft) in [
    (Edit.name_room("Other"), false),
    (Edit.name_guest("Other"), false),
    (Edit.set_goal(2), false),
    (Edit.move(square("E3"), square("E3")), false),
    (Edit.set_goal(3), true),
    (Edit.set_goal(1), true),
    (Edit.move(square("E3"), square("D3")), true),
    (Edit.add(piece(:present, "A6")), true),
    (Edit.remove(piece(:scrap, "E3")), true),
  ] {
    finished = won(first_spark(), in_one)
    var made = copy finished
    made.apply(change)
    expect made.is_draft() == is_draft
    made.go_back_to(finished)
    expect made == finished
  }
}

test "undoing a renaming doesn't undo a win that came after it" {
  var made = first_spark()
  made.apply(:name_room("Other"))
  made = won(made, in_one)
  made.go_back_to(first_spark())
  expect made == won(first_spark(), in_one)
}

test "a copy is a draft, and its par is its maker's fewest placements" {
  in_two: List<Placement> = [placement("A2", -8), placement("F1", -12)]
  in_three: List<Placement> = [placement("A2", -12), in_two[0], in_two[1]]
  var made = copy_of(rooms.all[5])
  expect made.is_draft()
  for (way, par) in [(in_three, 3), (in_two, 2), (in_three, 2)] {
    made = won(made, way)
    expect made.room().par() == par
  }
}

test "a win in ten finishes a room, and one in eleven doesn't" {
  expect won(first_spark(), misses(9) + in_one).room().par() == 10
  expect won(first_spark(), misses(10) + in_one).is_draft()
}

test "a win on an earlier floor doesn't finish the room, though it would still work" {
  game = played(first_spark(), in_one)
  var made = first_spark()
  made.apply(:add(piece(:present, "A6")))
  if game.is_won() { made.record_win(game) }
  expect game.is_won() and made.is_draft()
}

test "two scraps side by side are two things" {
  made =
    design_with([piece(:rug, "B3"), piece(:scrap, "D3"), piece(:scrap, "E3"), piece(:guest, "H3")])
  expect charges(played(made, in_one)) == [("D3", -4), ("G3", -2), ("H3", -2), ("B3", -4)]
}

test "things that begin touching share at the first placement, in reading order" {
  made = design_with([
    piece(:guest, "F3"),
    piece(:balloon, "E3", charge: 5),
    piece(:cat, "D3"),
    piece(:rug, "I6"),
  ])
  expect charges(played(made, [])) == [("D3", 0), ("E3", 5), ("F3", 0)]
  game = played(made, [placement("I6", 0)])
  expect charges(game) == [("D3", 2), ("E3", 2), ("F3", 1), ("I6", 0)] and not game.is_won()
}

test "a room needs a guest and a rug" {
  expect Design().need() == :guest_and_rug and first_spark().need() is none
  expect design_with([piece(:rug, "A1")]).need() == :guest
  expect design_with([piece(:guest, "A1")]).need() == :rug
}

test "a name has 1 to 24 characters, however many bytes they take" {
  expect ["x", "é".repeat(24), "🎈".repeat(24)].all(name => Name.of(name) is not none)
  expect ["", "  ", "x".repeat(25)].all(name => Name.of(name) is none)
}

// Makes the picked placements, and then one that wins if there is one.
fn played_at_random(made: Design, picks: [u16]) -> Game {
  var game = made.room().start()
  moves = every_placement(game)
  for pick in picks[..min(picks.size, max_par - 1)] {
    game = after(game, moves[Int(pick) % moves.size]) else continue
  }

  if hint_for(game, []) is some(:place(last)) { game = played_on(game, [last]) }

  game
}

test "any win in any room finishes it, and then the hints lead along that win" (
  chosen: List<Piece>,
  picks: List<u16>,
) {
  var made = design_with(first_spark().plan.pieces + chosen)
  game = played_at_random(made, picks)
  if not game.is_won() { return }
  made.record_win(game)
  room = made.room()
  expect room.par() == game.placements.size
  for count, move in game.placements {
    expect hint_for(played(made, game.placements[..count]), room.solution) == :place(move)
  }
}

fn after_flip(take made: Design) -> Design {
  made.apply(:flip)
  made
}

test "a flip mirrors the win too, and going back restores the first one" {
  finished = won(first_spark(), in_one)
  var made = after_flip(finished)
  expect made.plan.pieces == [piece(:guest, "B3"), piece(:scrap, "E3"), piece(:rug, "H3")]
  expect made.solution == [placement("H3", -12)]
  expect charges(played(made, made.solution)) == [("B3", -3), ("C3", -3), ("H3", -6)]
  made.go_back_to(finished)
  expect made == finished and after_flip(first_spark()).is_draft()
}

// If the things stay in their old order, each tie goes to the same one as before the flip.
fn mirrored_win_works_with_old_ties(made: Design) -> Bool {
  things = made.plan.pieces.filter_map(it => it.mirrored().thing())
  start = Game(Floor { ..made.plan.mirrored().floor(), things }, made.goal)
  wins(start, made.solution.map(move => move.mirrored()))
}

test "each of the sixteen solutions survives a flip but the last, which hangs on a tie" {
  for room in rooms.all {
    made = won(copy_of(room), room.solution)
    expect mirrored_win_works_with_old_ties(made)
    if room.name == "Many Happy Returns" {
      expect after_flip(made).is_draft() and after_flip(after_flip(made)) == copy_of(room)
    } else {
      expect after_flip(made).room().par() == room.par() and after_flip(after_flip(made)) == made
    }
  }
}

test "a floor that's its own mirror image keeps its win on the side where it was" {
  built = design_with([piece(:rug, "D3"), piece(:guest, "E3"), piece(:rug, "F3")])
  made = won(built, [placement("D3", 4)])
  expect after_flip(made) == made
}

test "a floor whose balloons differ in charge isn't its own mirror image" {
  made = design_with([piece(:balloon, "A1", charge: 5), piece(:balloon, "I1", charge: -5)])
  expect after_flip(made).plan.pieces.map(it => Int(it.charge)) == [-5, 5]
}

// Of 5 units on E3, the odd one goes to whichever of the guest and the cat is on the left.
test "a flip makes a draft if a tie makes the mirrored win lose, or win too soon" {
  (five, twelve) = (placement("E3", 5), placement("E3", 12))
  guest_first = design_with([piece(:guest, "D3"), piece(:rug, "E3"), piece(:cat, "F3")])
  cat_first = design_with([piece(:cat, "D3"), piece(:rug, "E3"), piece(:guest, "F3")])
  expect after_flip(won(guest_first, [five])) == cat_first
  expect after_flip(won(cat_first, [five, twelve])) == guest_first

  // With 8 units there's a tie too, but the guest has enough either way.
  expect after_flip(won(guest_first, [placement("E3", 8)])).solution == [placement("E3", 8)]
}

test "any flipped room can be read back, and a tie is all that can spoil its win" (
  chosen: List<Piece>,
  picks: List<u16>,
) {
  var made = design_with(first_spark().plan.pieces + chosen)
  game = played_at_random(made, picks)
  if not game.is_won() { return }
  made.record_win(game)
  flipped = after_flip(made)
  expect json.try_decode<Design>(json.encode(flipped)) == flipped
  expect flipped.is_draft() or from_fragment(to_fragment(flipped)) == flipped
  expect mirrored_win_works_with_old_ties(made)
}

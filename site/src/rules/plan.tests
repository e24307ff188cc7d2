import ./helpers { piece, plan_with, square }
import ./rooms

test "pieces side by side stay separate, and are listed in reading order" {
  floor = plan_with([
    piece(:scrap, "E3"), piece(:guest, "A4"), piece(:scrap, "D3"), piece(:ribbon_3_down, "I2"),
  ]).floor()
  expect floor.things.map(it => (it.kind.name, it.area.x, it.area.width, it.area.height))
    == [("ribbon", 8, 1, 3), ("scrap", 3, 1, 1), ("scrap", 4, 1, 1), ("guest", 0, 1, 1)]
}

test "the order in which pieces are put down makes no difference" (chosen: List<Piece>) {
  plan = plan_with(chosen)
  expect plan_with(plan.pieces.reversed()) == plan
}

test "a piece can't leave the floor or land on another, but may slide over where it was" {
  expect piece_at(:ribbon_3_across, 7, 0) is none and piece_at(:ribbon_3_across, 6, 0) is not none
  (rug, cat) = (piece(:rug, "B3"), piece(:cat, "F4"))
  var plan = plan_with([rug, cat, piece(:party_table, "C3")])
  expect plan.add(piece(:scrap, "B3")) fails Misfit.in_the_way(rug)
  expect plan.add(piece(:balloon, "D4")) fails Misfit.in_the_way(_)
  expect plan.move(square("C3"), square("E3")) fails Misfit.in_the_way(cat)
  expect plan.move(square("D4"), square("A1")) fails Misfit.off_the_floor
  plan.move(square("D4"), square("E4"))
  expect plan.pieces == [rug, piece(:party_table, "D3"), cat]
}

test "a full room takes no more things or rug, but does take furniture, and its pieces still move" {
  things = List.filled_by(11, i => Piece { shape: :scrap, x: i % 6, y: i / 6 })
  rugs = List.filled_by(12, i => Piece { shape: :rug, x: i % 6, y: 2 + i / 6 })
  var plan = plan_with([piece(:guest, "I6")])
  expect plan.add(piece(:guest, "I1")) fails Misfit.second_guest
  for next in things + rugs { plan.add(next) }
  expect plan.add(piece(:cat, "I1")) fails Misfit.too_many_things
  expect plan.add(piece(:radiator, "H1")) fails Misfit.too_many_things
  expect plan.add(piece(:rug, "I1")) fails Misfit.too_much_rug
  plan.add(piece(:present, "I1"))
  for (from, to) in [("I6", "I5"), ("A1", "A6"), ("A3", "B6")] {
    plan.move(square(from), square(to))
  }

  expect plan.pieces.size == 25 and plan.pieces.last() == piece(:rug, "B6")
}

test "each of the sixteen rooms can be copied as it is" {
  for room in rooms.all {
    floor = plan_of(room.floor).floor()
    expect floor.things == room.floor.things and floor.furniture == room.floor.furniture
    expect floor.rug_squares() == room.floor.rug_squares()
  }
}

test "a mirror keeps each piece's row, size and charge, and lists them in reading order" {
  plan = plan_with([
    piece(:ribbon_3_across, "A1"), piece(:cat, "E1"), piece(:ribbon_2_down, "B3"),
    piece(:balloon, "D5", charge: -7), piece(:sofa_2, "G6"),
  ])
  expect plan.mirrored().pieces == [
    piece(:cat, "E1"), piece(:ribbon_3_across, "G1"), piece(:ribbon_2_down, "H3"),
    piece(:balloon, "F5", charge: -7), piece(:sofa_2, "B6"),
  ]
}

test "two mirrors give back the same floor" (chosen: List<Piece>) {
  plan = plan_with(chosen)
  expect plan.mirrored().mirrored() == plan
}

// The model: a piece is the list of its squares, with the sizes that the rules give.
fn squares_of(shape: Shape, x: Int, y: Int) -> List<(Int, Int)> {
  offsets: List<(Int, Int)> = match shape {
    :guest | :scrap | :cat | :present | :balloon | :rug => [(0, 0)]
    :ribbon_2_across | :sofa_2 | :radiator => [(0, 0), (1, 0)]
    :ribbon_3_across | :sofa_3 => [(0, 0), (1, 0), (2, 0)]
    :ribbon_2_down => [(0, 0), (0, 1)]
    :ribbon_3_down => [(0, 0), (0, 1), (0, 2)]
    :party_table => [(0, 0), (1, 0), (0, 1), (1, 1)]
  }

  offsets.map(((dx, dy)) => (x + dx, y + dy))
}

data Put { shape: Shape, x: Int, y: Int, charge: Int }

fn is_legal(model: [Put]) -> Bool {
  squares = model.flat_map(it => squares_of(it.shape, it.x, it.y))
  Set.of(squares).size == squares.size
    and squares.all(((x, y)) => 0 <= x < 9 and 0 <= y < 6)
    and model.count(it => it.shape == :guest) <= 1
    and model.count(it => it.shape == :rug) <= 12
    and model.count(it => it.shape is not :rug | :present | :sofa_2 | :sofa_3 | :party_table) <= 12
}

type Step = add(Piece) | move(nth: u8, to: Square) | remove(nth: u8) | flip

test "building agrees with a plain list of squares" (first: List<Piece>, steps: List<Step>) {
  var plan = Plan(), model = List<Put>()
  for step in first.map(it => Step.add(it)) + steps {
    var next = model
    match step {
      :add(new) => {
        next.push(Put { shape: new.shape, x: new.x, y: new.y, charge: new.charge })
        plan.add(new) catch _ { expect not is_legal(next) }
      }
      :move(nth, to) => if not model.is_empty() {
        edit it = next[Int(nth) % model.size]
        (x, y) = squares_of(it.shape, it.x, it.y).last() else panic("a piece has squares")
        it.x += to.x - x
        it.y += to.y - y
        plan.move(Square { x, y }, to) catch _ { expect not is_legal(next) }
      }
      :remove(nth) => if not model.is_empty() {
        gone = next.remove(Int(nth) % model.size)
        plan.remove(plan.piece_on(Square { x: gone.x, y: gone.y }) else panic("it has gone"))
      }
      :flip => {
        for edit it in next {
          far_side = squares_of(it.shape, it.x, it.y).map(((x, _)) => "IHGFEDCBA"[x] - 'A')
          it.x = far_side.min() else panic("a piece has squares")
        }

        plan = plan.mirrored()
      }
    }

    if is_legal(next) { model = next.sorted_by(it => (it.y, it.x)) }
    expect plan.pieces.map(it => Put { shape: it.shape, x: it.x, y: it.y, charge: it.charge })
      == model
  }
}

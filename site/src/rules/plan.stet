// A floor that a player has built, piece by piece.
import json { Json }
import ./floor { Floor }
import ./grid { Area, Square }
import ./motion { is_tidy }
import ./pieces { Piece, Shape, piece_at }

pub const max_things = 12
pub const max_rugs = 12

// Why a piece can't go where it was put.
pub type Misfit = off_the_floor | in_the_way(Piece) | second_guest | too_many_things | too_much_rug

// These claims are also checked when a plan is read from a link or from storage.
pub type Plan { pub readonly pieces: List<Piece> = [] }
  // allow(slow-guard): however long the list, this has failed by the time that the floor is full.
  claim every later in 0..@pieces.size {
    every earlier in 0..later {
      @pieces[earlier].is_before(@pieces[later])
        and not @pieces[earlier].area().overlaps(@pieces[later].area())
    }
  }
  claim count_of(:guest, @pieces) <= 1
  claim count_of(:rug, @pieces) <= max_rugs
  claim count_things(@pieces) <= max_things

pub Plan is Json

pub fn count_of(shape: Shape, pieces: [Piece]) -> Int {
  pieces.count(piece => piece.shape == shape)
}

pub fn count_things(pieces: [Piece]) -> Int { pieces.count(piece => piece.shape.kind is not none) }

pub fn Plan.new() -> Plan { Plan {} }

pub fn Plan.piece_on(self, square: Square) -> Piece? {
  @pieces.first_where(piece => piece.area().overlaps(square.area()))
}

pub fn Plan.add(edit self, piece: Piece) {
  spec is_clear = every other in old @pieces { not other.area().overlaps(piece.area()) }
  claim succeeds
    == (is_clear
      and (piece.shape != :guest or count_of(:guest, old @pieces) == 0)
      and (piece.shape != :rug or count_of(:rug, old @pieces) < max_rugs)
      and (piece.shape.kind is none or count_things(old @pieces) < max_things))
  claim if fails { identical(self, old self) }
  claim if succeeds { is_permutation(@pieces, old @pieces + [piece]) }

  if @pieces.first_where(it => it.area().overlaps(piece.area())) is some(other) {
    fail Misfit.in_the_way(other)
  }

  if piece.shape == :guest and count_of(:guest, @pieces) > 0 { fail Misfit.second_guest }
  if piece.shape == :rug and count_of(:rug, @pieces) >= max_rugs { fail Misfit.too_much_rug }
  if piece.shape.kind is not none and count_things(@pieces) >= max_things {
    fail Misfit.too_many_things
  }

  @pieces.insert(@pieces.find_where(other => piece.is_before(other)) else @pieces.size, piece)
}

pub fn Plan.remove(edit self, piece: Piece) {
  claim @pieces == (old @pieces).filter(other => other != piece)

  @pieces.retain(other => other != piece)
}

// Slides whatever is on `from`, so that the part of it that was there lands on `to`.
pub fn Plan.move(edit self, from: Square, to: Square) {
  claim if fails { identical(self, old self) }
  claim if succeeds and (old self).piece_on(from) is some(lifted) {
    carried(lifted, from, to) is some(landed)
      and is_permutation(@pieces, (old @pieces).filter(other => other != lifted) + [landed])
  }

  piece = @piece_on(from) else return
  moved = carried(piece, from, to) else fail Misfit.off_the_floor
  var rest = self
  rest.remove(piece)
  rest.add(moved)
  self = rest
}

pub fn carried(piece: Piece, from: Square, to: Square) -> Piece? {
  piece_at(piece.shape, piece.x + to.x - from.x, piece.y + to.y - from.y, charge: piece.charge)
}

pub fn Plan.mirrored(self) -> Plan {
  // No piece is added or lost.
  claim is_permutation(result.pieces, @pieces.map(piece => piece.mirrored()))

  Plan { pieces: @pieces.map(piece => piece.mirrored()).sorted_by(piece => (piece.y, piece.x)) }
}

pub proof fn two_mirrors_change_nothing(plan: Plan) {
  claim plan.mirrored().mirrored() == plan

  // It has the same pieces, and they have only one reading order.
  spec across = plan.pieces.map(piece => piece.mirrored())
  spec once = plan.mirrored().pieces
  spec twice = plan.mirrored().mirrored().pieces
  permutation_map(once, across, piece => piece.mirrored())
  prove across.map(piece => piece.mirrored()) == plan.pieces
  prove is_permutation(twice, plan.pieces)
  permutation_sorted(twice, plan.pieces, (a, b) => a.is_before(b))
}

pub fn Plan.floor(self) -> Floor {
  // The game's claims about collisions hold for any floor that begins tidy.
  claim is_tidy(result.things, result.furniture)

  // Each piece is one thing, in the order of the plan, however it touches the others.
  claim result.things == @pieces.filter_map(piece => piece.thing())
  claim result.furniture == @pieces.filter_map(piece => piece.furniture())
  claim result.rugs == @pieces.filter(piece => piece.shape == :rug).map(piece => piece.area())

  var floor = Floor {}
  for i, piece in @pieces {
    invariant is_tidy(floor.things, floor.furniture)
    invariant every later in i..@pieces.size {
      floor.things.all(it => not it.area.overlaps(@pieces[later].area()))
        and floor.furniture.all(it => not it.area.overlaps(@pieces[later].area()))
    }

    if piece.thing() is some(thing) {
      floor.things.push(thing)
    } else if piece.furniture() is some(furniture) {
      floor.furniture.push(furniture)
    } else {
      floor.rugs.push(piece.area())
    }
  }

  floor
}

// It panics on a floor that a player couldn't have built, which no room has.
pub fn plan_of(floor: Floor) -> Plan {
  things = floor.things.map(it => piece_over(it.area, it.charge, shape => shape.kind == it.kind))
  furniture = floor.furniture.map(it => piece_over(it.area, 0, shape => shape.style == it.style))
  rugs = floor.rug_squares().map(square => Piece { shape: :rug, x: square.x, y: square.y })
  var plan = Plan()
  for piece in things + furniture + rugs {
    plan.add(piece) catch _ { panic("a room breaks the rules of building") }
  }

  plan
}

fn piece_over(area: Area, charge: Int, is_right_sort: fn(Shape) -> Bool) -> Piece {
  shape = Shape.all.first_where(
    it => is_right_sort(it) and it.width == area.width and it.height == area.height
  ) else panic("no piece has that shape")
  Piece { shape, x: area.x, y: area.y, charge }
}

import ./rules/game { Game }
import ./rules/rooms

type Across = Int where 0 <= it <= 308
type Down = Int where 0 <= it <= 128
type Degrees = Int where 0 <= it < 360
type Moves = Int where 1 <= it <= 200

// A drag, and the game that it rubs.
type Hand { stroke: Stroke, game: Game }

fn Hand.new(start: Point, charge: Charge = 0) -> Hand {
  var game = rooms.all[0].start()
  for _ in 0..charge.abs() {
    _ = game.rub(if charge < 0 { :wool } else { :plastic })
  }

  Hand { stroke: Stroke(1, start, charge), game }
}

fn Hand.charge(self) -> Charge { @game.balloon_charge }

// Goes straight there, and returns the rubs that it gave on its way.
fn Hand.slide(edit self, to: Point, moves: Int = 1) -> ignorable List<Cloth> {
  from = @stroke.at
  var rubs = List<Cloth>()
  for i in 1..=moves {
    point = from + (to - from) * (F64(i) / F64(moves))
    for cloth in @stroke.move_to(point, @game.balloon_charge) {
      _ = @game.rub(cloth)
      rubs.push(cloth)
    }
  }

  rubs
}

fn toward(degrees: Int) -> Point {
  angle = F64(degrees).to_radians()
  Point { x: angle.cos(), y: angle.sin() }
}

test "carrying the balloon off never rubs it" (x: Across, y: Down, heading: Degrees, moves: Moves) {
  start = Point { x: F64(x), y: F64(y) }
  var hand = Hand(start)
  expect hand.slide(start + toward(heading) * 400.0, moves: moves) == []
}

test "going back and forth rubs for its whole length, before it's let go" (moves: Moves) {
  (cloth, left) = each((Cloth.wool, 10.0), (Cloth.plastic, 170.0))
  start = Point { x: left, y: 10.0 }
  turn =
    start + each(Point { x: 100.0, y: 0.0 }, Point { x: 0.0, y: 100.0 }, Point { x: 60.0, y: 80.0 })
  var hand = Hand(start)
  outward = hand.slide(turn, moves: moves)
  expect outward + hand.slide(start, moves: moves) == [cloth, cloth, cloth]
}

test "a drag that goes one way rubs once it's let go on a cloth" {
  var hand = Hand(Point { x: 140.0, y: 60.0 })
  expect hand.slide(Point { x: 10.0, y: 60.0 }, moves: 13) == []
  expect hand.stroke.rubs_on_release() == [:wool, :wool]
}

test "a carry doesn't rub if it bends on its way, or wanders about the room" {
  var hand = Hand(cloths.middle)
  for (x, y) in [(80.0, 20.0), (5.0, 70.0), (-500.0, 0.0), (-100.0, 90.0)] {
    expect hand.slide(Point { x, y }, moves: 20) == []
  }

  expect hand.stroke.rubs_on_release() == []
}

fn middle_of(cloth: Cloth) -> Point {
  Point { x: if cloth == :wool { 77.0 } else { 231.0 }, y: 64.0 }
}

type Swing = Int where 8 <= it <= 60
type Passes = Int where 1 <= it <= 12
type Turn = Int where 90 <= it <= 270
type Tremble = Int where -3 <= it <= 3

// Going back and forth through the middle of a cloth, `swing` to each side.
type Rubbing {
  from: Charge,
  cloth: Cloth,
  heading: Degrees,
  swing: Swing,
  passes: Passes,
  moves: Moves,
}

// The last pass is along `heading`.
fn Rubbing.perform(self) -> Hand {
  (middle, reach) = (middle_of(@cloth), toward(@heading) * F64(@swing))
  ends = [middle + reach, middle - reach]
  var hand = Hand(ends[@passes % 2], charge: @from)
  for left in reverse 0..@passes { hand.slide(ends[left % 2], moves: @moves) }
  hand
}

test "off the cloths, the game is as it was at the last turn" (
  rubbing: Rubbing,
  turn: Turn,
  moves: Moves,
) {
  var hand = rubbing.perform()
  at_turn = hand.game
  hand.slide(hand.stroke.at + toward(rubbing.heading + turn) * 400.0, moves: moves)
  expect hand.game == at_turn and hand.stroke.rubs_on_release() == []
}

test "a trembling hand carries the same charge out" (
  rubbing: Rubbing,
  trembles: List<(Tremble, Tremble)>,
) {
  var hand = rubbing.perform()
  (turn, at_turn) = (hand.stroke.at, hand.game)
  shakes = trembles + [(0, 0)]
  for step in 6..200 {
    (x, y) = shakes[step % shakes.size]
    hand.slide(turn - toward(rubbing.heading) * F64(2 * step) + Point { x: F64(x), y: F64(y) })
  }

  expect hand.game == at_turn
}

test "nothing that the hand does in the room changes the charge" (
  rubbing: Rubbing,
  way: List<(Across, Down)>,
) {
  var hand = rubbing.perform()
  hand.slide(Point { x: -20.0, y: 64.0 }, moves: 30)
  carried = hand.game
  for (x, y) in way {
    hand.slide(Point { x: F64(-1 - x), y: F64(y) })
    expect hand.game == carried
  }
}

test "a drag that slips off the cloths and comes back loses nothing" (
  rubbing: Rubbing,
  heading: Degrees,
) {
  var hand = rubbing.perform()
  step = toward(heading) * 4.0
  while cloth_under(hand.stroke.at + step) is not none { hand.slide(hand.stroke.at + step) }
  (edge, at_edge) = (hand.stroke.at, hand.game)
  hand.slide(edge + step * 10.0, moves: 10)
  hand.slide(edge)
  expect hand.game == at_edge
}

// It shows −8 near the wool's right edge, and is heading right.
fn rubbed_to_minus_eight(y: F64 = 60.0) -> Hand {
  var hand = Hand(Point { x: 145.0, y })
  for x in [30.0, 145.0, 30.0, 145.0] { hand.slide(Point { x, y }, moves: 115) }
  hand
}

test "the charge builds on the way out, and is taken back if there's no turn" {
  var hand = rubbed_to_minus_eight()
  hand.slide(Point { x: 5.0, y: 60.0 }, moves: 140)
  expect hand.charge() == -10
  hand.slide(Point { x: -1.0, y: 60.0 })
  expect hand.charge() == -8
}

test "a carry that curves up and out has made no turn" {
  var hand = rubbed_to_minus_eight()
  hand.slide(Point { x: 70.0, y: 60.0 }, moves: 75)
  for degrees in 90..=180 {
    hand.slide(Point { x: 70.0, y: 20.0 } + toward(degrees) * 40.0)
  }

  hand.slide(Point { x: 30.0, y: -200.0 }, moves: 100)
  expect hand.charge() == -8
}

test "a turn just inside the edge counts" {
  var hand = rubbed_to_minus_eight(y: 2.0)
  hand.slide(Point { x: 145.0, y: -50.0 }, moves: 52)
  expect hand.charge() == -8
}

test "a last unit that's jiggled in at the turn is kept" {
  var hand = rubbed_to_minus_eight()
  while hand.charge() > -9 {
    for x in [140.0, 144.0] { hand.slide(Point { x, y: 60.0 }, moves: 4) }
  }

  hand.slide(Point { x: -50.0, y: 60.0 }, moves: 100)
  expect hand.charge() == -9
}

test "rubbing in circles turns at least once in each half circle" (stop: Degrees) {
  var hand = Hand(middle_of(:wool) + toward(0) * 35.0)
  for degrees in 0..=720 + stop { hand.slide(middle_of(:wool) + toward(degrees) * 35.0) }
  shown = hand.charge()
  hand.slide(hand.stroke.at + toward(stop + 90) * 400.0, moves: 200)
  expect shown <= -7 and shown <= hand.charge() <= shown + 2
}

test "a hand that falters just after the turn hasn't gone back to it" {
  var hand = Hand(Point { x: 145.0, y: 60.0 })
  for x in [23.0, 145.0, 23.0, 145.0] { hand.slide(Point { x, y: 60.0 }) }
  expect hand.charge() == -8
  for x in [136.0, 137.0, 100.0, -50.0] { hand.slide(Point { x, y: 60.0 }) }
  expect hand.charge() == -8
}

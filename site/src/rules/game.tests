import ./floor { read_sketch }

const parlor = read_sketch("""
  ~ . . s . . . . G
  ~ . . . . . . . .
  ~ . . s . . R . .
  ~ . . . . . . . .
  . . . . . . . . .
  ~ ~ . . +1 . . . .
  """)

fn rubbed_on_wool(times: Int) -> Game {
  var game = Game(parlor, 3)
  for _ in 0..times { _ = game.rub(:wool) }
  game
}

test "a balloon holds twelve units, and rubbing it the other way takes them off" {
  var game = rubbed_on_wool(12)
  expect not game.rub(:wool)
  expect game.rub(:plastic)
  expect game.balloon_charge == -11 and game.charge_in_room() == -10
}

test "a scrap carries a quarter of the charge to the guest, and then the game is over" {
  var game = rubbed_on_wool(12)
  _ = game.place(Square { x: 0, y: 0 })
  expect game.is_won() and game.balloon_charge == -6 and game.things[1].charge == -3
  expect not game.rub(:wool)
  expect game.place(Square { x: 0, y: 2 }) fails Refusal.already_won
}

test "what a scrap takes to the radiator leaves the room" {
  var game = rubbed_on_wool(10)
  _ = game.place(Square { x: 0, y: 2 })
  expect (game.rubbed, game.drained, game.charge_in_room()) == (-10, -5, -4)
}

test "the balloon goes only on a free square of the rug, where it does something" {
  var game = rubbed_on_wool(4)
  expect game.place(Square { x: 7, y: 0 }) fails Refusal.off_the_rug
  expect game.place(Square { x: 0, y: 1 }) fails Refusal.nothing_stirs
  expect game.placements.is_empty()

  var crowded = Game(Floor { ..parlor, rugs: [parlor.things[0].area] }, 3)
  expect crowded.place(Square { x: 3, y: 0 }) fails Refusal.taken
}

test "rubbing picks the balloon up" {
  var game = rubbed_on_wool(4)
  _ = game.place(Square { x: 0, y: 0 })
  expect game.position().size == parlor.things.size + 1
  expect game.rub(:wool)
  expect game.position() == game.things
}

import ./design { Edit, copy_of }
import ./helpers { first_spark, in_one, misses, piece, played, won }
import ./rooms { placement }

test "a different name, guest, floor, goal or par is a different room, but a different win isn't" {
  made = won(first_spark(), in_one)
  expect key_of(won(first_spark(), [placement("B3", 10)])) == key_of(made)
  expect key_of(won(first_spark(), misses(1) + in_one)) != key_of(made)
  here = Map.of([Gift(made, 1)], gift => (key_of(gift.made), copy gift))
  expect id_for(won(first_spark(), misses(1) + in_one), here) != key_of(made)
  for change in [
    Edit.name_room("Other"), Edit.name_guest("Other"), Edit.set_goal(3),
    Edit.add(piece(:rug, "A1")),
  ] {
    var other = first_spark()
    other.apply(change)
    expect key_of(won(other, in_one)) != key_of(made)
    expect id_for(won(other, in_one), here) != key_of(made)
  }
}

test "a friend's room earns stars by the maker's par, and keeps its best" {
  made = won(copy_of(rooms.all[0]), in_one)
  var gift = Gift(made, 1)
  expect gift.stars() == 0
  for (count, stars) in [(3, 1), (1, 2), (3, 2), (0, 3), (1, 3)] {
    gift.record_win(played(made, misses(count) + in_one))
    expect gift.stars() == stars
  }
}

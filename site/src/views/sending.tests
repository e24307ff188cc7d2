import codec
import json
import test_tabs { BrowserTab, css }
import ../helpers {
  build_first_spark, cell, contents, copy_listed, fill_in, finish_first_spark, link_from, listed,
  new_room, open_listed, open_party, play_move, put_down, said, score, show_list, standing,
}
import ../rules/helpers as rules {
  first_spark_json, first_spark_link, fragment_holding, in_one, misses, tampered,
}
import ../rules/pieces { Piece, Shape }

with test_tabs

fn stars_in(tab: BrowserTab, list: Str) -> Int {
  show_list(tab, list)
  count = tab.count(css(".rooms .earned"))
  expect tab.is_visible("0 of 48 stars")
  tab.click("Close")
  count
}

test "a friend with nothing saved gets the room and its hint, and keeps stars apart from the 48" {
  set_time_limit(180s)
  maker = open_party()
  build_first_spark(maker)
  expect not maker.is_visible("Copy link")
  finish_first_spark(maker)
  link = link_from(maker)
  expect link == first_spark_link

  friend = open_party(address: link, browser: "friend")
  expect friend.texts(css(".goal hgroup > *, .score dt"))
    == ["From a friend", "First Spark", "Sam's charge", "Placements"]
  expect score(friend) == ["0 goal 2", "0 par 1"] and not friend.is_visible("Back to building")
  friend.click("Hint")
  expect said(friend) == "Hint: rub the balloon to −12, and set it on B3."
  play_move(friend, -12, "B3")
  expect friend.name_of(css(".victory .stars")) == "3 stars"
  expect friend.texts(css(".victory p")) == ["You did it in 1 placement. So did its maker."]

  friend.visit(link)
  expect score(friend) == ["0 goal 2", "0 par 1"]
  friend.reload()
  expect listed(friend, "From friends") == ["First Spark: Par 1"]
    and listed(friend, "My rooms") == []
  expect stars_in(friend, "From friends") == 3 and stars_in(friend, "The party") == 0
}

test "a new link has the new name, and one that was sent doesn't change" {
  set_time_limit(180s)
  tab = open_party()
  build_first_spark(tab)
  finish_first_spark(tab)
  first = link_from(tab)
  fill_in(tab, "Room's name", "<b>Zoë & 100%</b> #1?")
  renamed = link_from(tab)
  tab.drag(cell("E3"), cell("D3"))
  expect not tab.is_visible("Copy link")
  for (link, name) in [(renamed, "<b>Zoë & 100%</b> #1?"), (first, "First Spark")] {
    tab.visit(link)
    expect tab.texts(css(".goal h2")) == [name]
      and contents(tab) == "paper scrap on E3; guest on H3"
  }

  expect listed(tab, "From friends") == ["<b>Zoë & 100%</b> #1?: Par 1", "First Spark: Par 1"]
  expect listed(tab, "My rooms") == ["<b>Zoë & 100%</b> #1?: Draft"]
}

test "a friend who takes fewer placements is told that they beat the maker" {
  set_time_limit(180s)
  maker = open_party()
  copy_listed(maker, "The party", 6)
  maker.click("Try it")
  for (charge, square) in [(-12, "A2"), (-8, "A2"), (-12, "F1")] {
    play_move(maker, charge, square)
  }

  friend = open_party(address: link_from(maker), browser: "friend")
  for (charge, square) in [(-8, "A2"), (-12, "F1")] { play_move(friend, charge, square) }
  expect friend.texts(css(".victory p"))
    == ["You did it in 2 placements. You beat the maker, who took 3!"]
  expect stars_in(friend, "From friends") == 3
  expect listed(friend, "From friends") == ["Mind the Radiator: Par 3"]
}

test "two scraps side by side play the same through a link" {
  set_time_limit(180s)
  tab = open_party()
  new_room(tab)
  for (piece, square) in [
    ("paper scrap", "E3"), ("guest", "H3"), ("paper scrap", "D3"), ("rug", "B3"),
  ] {
    put_down(tab, piece, square)
  }

  tab.click("Try it")
  for is_maker in [true, false] {
    play_move(tab, -12, "B3")
    expect contents(tab)
      == "paper scrap on D3 with −4; paper scrap on G3 with −2; guest on H3 with −2; your balloon on B3 with −4"
    if is_maker { tab.visit(link_from(tab)) }
  }
}

test "the same room with another win is listed once, but gives the hints of the link that's opened" {
  set_time_limit(120s)
  tab = open_party(address: first_spark_link)
  tab.visit("/#{tampered("-12", "10")}")
  tab.click("Hint")
  expect said(tab) == "Hint: rub the balloon to +10, and set it on B3."
  show_list(tab, "From friends")
  expect link_from(tab) == first_spark_link
}

// Names used to be saved and sent with the spaces at their ends.
const spaced_json = first_spark_json.replace(`"Sam"`, `"Sam "`)

// Leaves a friend's room in the browser just as opening its link always has.
fn store_gift(tab: BrowserTab, made: Str, number: Int, best: Int) {
  draft = made.replace(`{"square":{"x":1,"y":2},"charge":-12}`, "")
  id = codec.base64_url(`{"draft":` + draft + `,"par":1}`)
  gift = `{"made":` + made + `,"number":` + "{number}" + `,"best":` + "{best}" + `}`
  tab.store_file("friends-rooms/{id}", gift.bytes)
  tab.reload()
}

test "an old link to a guest named with a space reads properly, and keeps its one result" {
  set_time_limit(120s)
  tab = open_party()
  store_gift(tab, spaced_json, 1, 1)
  tab.visit("/#{fragment_holding(spaced_json)}")
  expect listed(tab, "From friends") == ["First Spark: Par 1"]
  expect stars_in(tab, "From friends") == 3
  expect tab.texts(css(".score dt"))[0] == "Sam's charge"
}

// A test sees this kind of space in a text, where it wouldn't see a plain one at the end.
const wide_space = "\u{3000}"

fn shows_name_cleanly(tab: BrowserTab, name: Str) -> Bool {
  tab.screen().contains(name) and not tab.screen().contains(wide_space)
}

test "no screen shows the spaces that an old room's names have at their ends" {
  set_time_limit(180s)
  made = first_spark_json
    .replace("First Spark", "{wide_space}My  Den{wide_space}")
    .replace("Sam", "{wide_space}Sam{wide_space}")
  tab = open_party(address: "/#{fragment_holding(made)}")
  tab.store_file("my-rooms/1", made.bytes)
  expect shows_name_cleanly(tab, "Make Sam's hair stand up!")
  play_move(tab, -12, "B3")
  expect shows_name_cleanly(tab, "Sam's hair is standing on end!")
  for list in ["From friends", "My rooms"] {
    show_list(tab, list)
    expect shows_name_cleanly(tab, "Den")
    for (button, answer) in [("Copy link", "Done"), (css(".delete"), "Cancel")] {
      tab.click(button)
      expect shows_name_cleanly(tab, "Den")
      tab.click(answer)
    }
  }

  open_listed(tab, "My rooms", 1)
  expect tab.value("Room's name") == "My  Den" and tab.value("Guest's name") == "Sam"
  expect standing(tab) == "Par 1" and link_from(tab) == "/#{fragment_holding(made)}"
}

test "old rooms that differ only by a space keep their own results, and a new one shares one" {
  set_time_limit(180s)
  tab = open_party()
  store_gift(tab, spaced_json, 1, 4)
  tab.visit(first_spark_link)
  expect listed(tab, "From friends").size == 1 and stars_in(tab, "From friends") == 1
  store_gift(tab, first_spark_json, 2, 2)
  for (made, stars) in [(spaced_json, 3 + 2), (first_spark_json, 3 + 3)] {
    tab.visit("/#{fragment_holding(made)}")
    play_move(tab, -12, "B3")
    expect listed(tab, "From friends").size == 2 and stars_in(tab, "From friends") == stars
  }
}

test "a copy of a friend's room is a draft of my own, and editing it leaves theirs alone" {
  set_time_limit(120s)
  tab = open_party(address: first_spark_link)
  copy_listed(tab, "From friends", 1)
  put_down(tab, "cat", "A1")
  expect standing(tab) == "Draft" and tab.value("Guest's name") == "Sam"
  open_listed(tab, "From friends", 1)
  expect contents(tab) == "paper scrap on E3; guest on H3" and score(tab)[1] == "0 par 1"
}

test "a copy of an old room keeps its name as it was written, and so has the same link" {
  set_time_limit(120s)
  link = "/#{fragment_holding(spaced_json)}"
  tab = open_party(address: link)
  copy_listed(tab, "From friends", 1)
  expect standing(tab) == "Draft" and tab.value("Guest's name") == "Sam"
  finish_first_spark(tab)
  expect link_from(tab) == link
  tab.visit(link)
  expect listed(tab, "From friends") == ["First Spark: Par 1"]
}

test "a damaged link says so, saves nothing, and leaves the usual game to play" {
  set_time_limit(180s)
  tab = open_party(address: first_spark_link)
  tab.store(:local, "progress", `{"best":{"First Spark":1}}`)
  win = `{"square":{"x":1,"y":2},"charge":-12}`
  whole = fragment_holding(first_spark_json)
  for fragment in [
    whole[..whole.size / 2],
    tampered(`"goal":2`, `"goal":12`),
    tampered(`"x":4`, `"x":7`),
    tampered(`"pieces":[`, `"pieces":[{"shape":"balloon","x":0,"y":0,"charge":13},`),
    tampered(win, "{win},{win}"),
    "room=%E0%A4%A",
    fragment_holding("[".repeat(20_000)),
  ] {
    other = open_party(address: "/#{fragment}")
    expect said(other).starts_with("That link is damaged") and other.is_visible("Room 2 of 16")
    other.close()
  }

  tab.visit("/#room=")
  expect said(tab).starts_with("That link is damaged")
  expect tab.stored(:local, "progress") == `{"best":{"First Spark":1}}`
  expect listed(tab, "From friends") == ["First Spark: Par 1"] and listed(tab, "My rooms") == []
  play_move(tab, -10, "A3")
  expect tab.is_visible("Hair-raising!")
}

// First Spark, with every square that its scrap doesn't cross taken, won in ten placements.
fn fullest_room() -> Design {
  var made = rules.first_spark()
  for shape in [Shape.cat, Shape.rug, Shape.present] {
    for y in [0, 5, 4, 1, 3, 2] {
      for x in 0..9 {
        if y == 2 and 1 < x < 7 { continue }
        _ = made.apply(:add(Piece { shape, x, y })) catch _ { continue }
      }
    }
  }

  made.apply(:name_room("🎈".repeat(24)))
  made.apply(:name_guest("🎂".repeat(24)))
  rules.won(made, misses(9) + in_one)
}

test "the fullest room opens from its link, and gives hints on and off its maker's way" {
  set_time_limit(180s)
  made = fullest_room()
  expect made.plan.pieces.size == 50 and made.solution.size == 10
  tab = open_party(address: "/#{to_fragment(made)}")
  tab.click("Hint")
  expect said(tab) == "Hint: rub the balloon to +6, and set it on B3."
  play_move(tab, -4, "B3")
  tab.click("Hint")
  expect said(tab).starts_with("Hint: ")
  tab.reload()
  expect listed(tab, "From friends") == ["{"🎈".repeat(24)}: Par 10"]
}

test "the fullest saved room flips with its par, and a room of the same name stays as it was" {
  set_time_limit(180s)
  (made, tab) = (fullest_room(), open_party())
  for id in [1, 2] { tab.store_file("my-rooms/{id}", json.encode(made).bytes) }
  tab.reload()
  open_listed(tab, "My rooms", 1)
  tab.click("Flip")
  expect standing(tab) == "Par 10" and contents(tab).split(';').list().size == 50
  friend = open_party(address: link_from(tab), browser: "friend")
  friend.click("Hint")
  expect said(friend) == "Hint: rub the balloon to +6, and set it on H3."
  open_listed(tab, "My rooms", 2)
  expect link_from(tab) == "/#{to_fragment(made)}"
}

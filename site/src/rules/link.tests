import ./design { Name, copy_of }
import ./helpers { first_spark, first_spark_json, fragment_holding, in_one, misses, tampered, won }
import ./rooms

// Links that have been sent can't be changed, so this format has to stay readable.
test "a link holds the names, the goal, the floor and the maker's win" {
  made = won(first_spark(), in_one)
  expect to_fragment(made) == fragment_holding(first_spark_json)
  expect from_fragment(fragment_holding(first_spark_json)) == made
}

test "any names come through, in a copy of any room" (name: Name, guest_name: Name, number: u8) {
  room = rooms.all[Int(number) % rooms.all.size]
  var made = won(copy_of(room), room.solution)
  made.apply(:name_room(name))
  made.apply(:name_guest(guest_name))
  expect from_fragment(to_fragment(made)) == made
}

type Spaces = List<Space>

table Space | text: Str {
  plain     | " "
  tab       | "\t"
  no_break  | "\u{a0}"
  wide      | "\u{3000}"
}

test "an old link's names read without the spaces at their ends, and it looks and plays as it did" (
  before: Spaces,
  inside: Spaces,
  after: Spaces,
) {
  spaces = [before, inside, after].map(some_spaces => some_spaces.map(it => it.text).join(""))
  name = "Mary{spaces[1]}Ann"
  written = Name.of("{spaces[0]}{name}{spaces[2]}") else return
  text = first_spark_json
    .replace(`"Sam"`, json.encode(written))
    .replace(`"First Spark"`, json.encode(written))
  made = from_fragment(fragment_holding(text)) else panic("it can't be read")
  room = made.room()
  expect room.name == name and room.guest == name
  expect room.tip == "Make {name}'s hair stand up!"
  expect room.floor == first_spark().room().floor and room.solution == in_one
  for shown in [room, made.as_draft().room()] {
    expect shown.decor == written.bytes.sum(byte => Int(byte))
  }
}

test "a link that's cut off anywhere is damaged" {
  whole = fragment_holding(first_spark_json)
  for size in 0..whole.size { expect from_fragment(whole[..size]) is none }
}

const rug = `{"shape":"rug","x":1,"y":2,"charge":0}`
const guest = `{"shape":"guest","x":7,"y":2,"charge":0}`
const win = `{"square":{"x":1,"y":2},"charge":-12}`

// The pieces go after the others, and out of the scrap's way.
fn with_more(pieces: Str) -> Text { tampered(guest, "{guest},{pieces}") }

fn with_many(shape: Str, count: Int) -> Text {
  pieces =
    List.filled_by(count, i => json.fill(`{"shape":?,"x":?,"y":?}`, shape, 2 + i % 7, 4 + i / 7))
  with_more(pieces.join(","))
}

fn won_in(count: Int) -> Text { tampered("[{win}]", json.encode(misses(count - 1) + in_one)) }

test "a link is accepted right up to each limit" {
  for fragment in [
    with_many("cat", 10),
    with_many("rug", 11),
    with_many("present", 14),
    won_in(10),
    with_more(`{"shape":"balloon","x":0,"y":5,"charge":12}`),
    with_more(`{"shape":"ribbon_3_across","x":6,"y":5}`),
    tampered("Sam", "é".repeat(24)),
    tampered(`"goal":2`, `"goal":3`),
  ] {
    expect from_fragment(fragment) is not none
  }
}

test "a well-formed link that breaks a rule is damaged" {
  for fragment in [
    with_many("cat", 11),
    with_many("rug", 12),
    with_many("guest", 1),
    with_more(`{"shape":"balloon","x":0,"y":5,"charge":13}`),
    with_more(`{"shape":"cat","x":0,"y":5,"charge":1}`),
    with_more(`{"shape":"own_balloon","x":0,"y":5}`),
    with_more(`{"shape":"ribbon_3_across","x":7,"y":5}`),
    with_more(`{"shape":"cat","x":-1,"y":5}`),
    with_more(`{"shape":"sofa_2","x":0,"y":5},{"shape":"balloon","x":1,"y":5}`),
    with_more(`{"shape":"cat","x":0,"y":0}`),
    tampered(`"x":4`, `"x":7`),
    tampered(rug, "{rug},{rug}"),
    tampered(",{guest}", ""),
    tampered("Sam", ""),
    tampered("First Spark", "x".repeat(25)),
    tampered(`"goal":2`, `"goal":0`),
    tampered(`"goal":2`, `"goal":13`),
  ] {
    expect from_fragment(fragment) is none
  }
}

test "a link whose placements don't win on just the last one is damaged" {
  for fragment in [
    tampered(`"goal":2`, `"goal":12`),
    tampered(win, ""),
    tampered(win, "{win},{win}"),
    won_in(11),
    tampered("-12", "-4"),
    tampered("-12", "-13"),
    tampered(win, win.replace(`"x":1`, `"x":0`)),
    tampered(win, "{win.replace("-12", "0")},{win}"),
  ] {
    expect from_fragment(fragment) is none
  }
}

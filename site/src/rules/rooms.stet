// The rooms of the party, in the order that they're played. floor.stet explains the sketches.
import ./floor { Floor, read_sketch }
import ./game { Game, Placement }
import ./grid { Square }
import ./things { Charge }

// The guest's hair stands up at `goal` units of charge. In the sixteen rooms, `solution` is one of
// the shortest. In one that a player made, it's their best win, and a draft has none. `decor`
// chooses the wallpaper and the guest's looks.
pub data Room {
  name: Text,
  guest: Text,
  decor: Int,
  goal: Int,
  tip: Text,
  floor: Floor,
  solution: List<Placement>,
}

pub fn Room.par(self) -> Int { @solution.size }
pub fn Room.is_draft(self) -> Bool { @solution.is_empty() }

// The decor of a room that a player made goes by its guest's name, so a copy or a link has the
// same.
pub fn decor_for(guest: Str) -> Int {
  all.first_where(room => room.guest == guest)?.decor else guest.bytes.sum(byte => Int(byte))
}

pub fn Room.start(self) -> Game {
  claim result.floor == @floor and result.goal == @goal and result.placements.is_empty()

  Game(@floor, @goal)
}

pub fn placement(square: Str, charge: Charge) -> Placement {
  Placement { square: Square { x: square[0] - 'A', y: square[1] - '1' }, charge }
}

pub const all: List<Room> = [
  Room {
    name: "First Spark",
    guest: "Mia",
    decor: 0,
    goal: 2,
    tip: "Make Mia's hair stand up! A charged balloon pulls the paper in, shares its charge, and flings it away.",
    floor: read_sketch("""
      .  .  .  .  .  .  .  .  .
      .  ~  .  .  .  .  .  .  .
      .  ~  .  .  s  .  .  G  .
      .  ~  .  .  .  .  .  .  .
      .  .  .  .  T  T  .  .  .
      .  .  .  .  T  T  .  P  .
      """),
    solution: [placement("B3", -10)],
  },
  Room {
    name: "The Long Ribbon",
    guest: "Theo",
    decor: 1,
    goal: 2,
    tip: "A ribbon feels a charge anywhere along its length, and hands it on from any part.",
    floor: read_sketch("""
      .  .  .  .  .  S  S  S  .
      ~  .  .  .  .  .  .  .  .
      ~  .  .  r  .  .  .  .  .
      .  .  .  r  .  .  .  .  .
      .  .  .  r  .  .  G  .  .
      P  .  .  .  .  .  .  .  P
      """),
    solution: [placement("A3", -10)],
  },
  Room {
    name: "Over the Cake",
    guest: "Priya",
    decor: 2,
    goal: 3,
    tip: "Like charges repel, and a balloon floats right over the furniture.",
    floor: read_sketch("""
      .  .  .  .  .  .  .  .  P
      ~  .  .  .  .  .  .  .  .
      ~  .  .  +6 T  T  .  .  G
      ~  .  .  .  T  T  .  .  .
      .  .  .  .  .  .  .  .  .
      .  .  P  .  .  .  .  .  .
      """),
    solution: [placement("A3", 8)],
  },
  Room {
    name: "Opposites",
    guest: "Kofi",
    decor: 3,
    goal: 3,
    tip: "Opposite charges attract. Brushing past someone counts as touching them.",
    floor: read_sketch("""
      .  .  S  S  S  .  .  .  .
      .  .  .  .  .  .  .  .  .
      ~  .  .  .  .  .  G  .  .
      ~  .  .  T  T  .  .  .  +6
      ~  .  .  T  T  .  .  .  .
      .  .  .  .  .  .  .  .  .
      """),
    solution: [placement("A4", -10)],
  },
  Room {
    name: "Round the Corner",
    guest: "Elsie",
    decor: 4,
    goal: 2,
    tip: "Things keep their charge when you pick the balloon up. Rub it again, and try another rug.",
    floor: read_sketch("""
      .  S  S  S  .  .  .  G  .
      .  .  .  .  .  .  .  .  .
      .  .  .  .  P  .  .  .  .
      ~  .  .  .  .  .  .  .  .
      ~  .  .  s  .  .  .  .  .
      .  .  .  .  .  .  ~  ~  ~
      """),
    solution: [placement("A5", -12), placement("H6", -12)],
  },
  Room {
    name: "Mind the Radiator",
    guest: "Jun",
    decor: 5,
    goal: 2,
    tip: "The radiator drains whatever touches it. A gentler rub won't push things as far.",
    floor: read_sketch("""
      .  .  .  .  ~  ~  ~  R  R
      ~  .  s  .  .  .  .  .  .
      ~  .  .  .  .  .  .  .  .
      .  .  .  .  .  .  .  T  T
      .  .  .  .  .  .  .  T  T
      P  .  .  .  .  G  .  .  .
      """),
    solution: [placement("A2", -8), placement("F1", -12)],
  },
  Room {
    name: "Second Helpings",
    guest: "Amara",
    decor: 6,
    goal: 4,
    tip: "A guest keeps the charge that they're given, so a second scrap can top them up.",
    floor: read_sketch("""
      .  .  .  P  .  .  .  .  .
      .  .  .  .  .  .  .  .  .
      .  ~  .  .  .  .  .  .  .
      .  ~  .  .  .  s  .  .  .
      .  ~  .  .  .  S  S  G  .
      .  ~  .  .  .  s  .  .  .
      """),
    solution: [placement("B4", -12), placement("B6", -12)],
  },
  Room {
    name: "Enter the Cat",
    guest: "Grandpa",
    decor: 7,
    goal: 3,
    tip: "The cat won't move for anyone. Once it's charged, though, it pushes like anything else.",
    floor: read_sketch("""
      .  .  .  .  S  S  S  .  .
      ~  .  .  .  .  .  .  .  G
      ~  .  .  .  .  .  .  .  .
      ~  .  .  .  .  .  s  .  .
      .  C  .  .  .  .  .  .  .
      .  .  .  .  .  .  .  P  .
      """),
    solution: [placement("A4", -12), placement("A2", -12)],
  },
  Room {
    name: "Pass the Parcel",
    guest: "Lena",
    decor: 8,
    goal: 2,
    tip: "Everything that's charged pushes and pulls. One good placement can set the whole room off.",
    floor: read_sketch("""
      ~  ~  ~  .  .  .  .  r  .
      .  .  .  .  .  .  .  r  .
      .  .  .  +8 .  .  .  .  .
      .  s  .  .  .  .  .  .  .
      T  T  .  .  .  .  .  .  .
      T  T  .  .  .  .  .  G  .
      """),
    solution: [placement("C1", 12)],
  },
  Room {
    name: "Gone Fishing",
    guest: "Mateo",
    decor: 9,
    goal: 3,
    tip: "That scrap isn't in line with the rug. Something else will have to hook it.",
    floor: read_sketch("""
      T  T  .  .  .  .  .  .  .
      T  T  .  .  .  .  r  .  .
      .  ~  .  .  .  .  r  .  .
      .  ~  .  .  .  .  r  .  P
      .  ~  .  .  .  .  .  .  G
      .  .  .  .  .  s  .  .  .
      """),
    solution: [placement("B3", -12), placement("B5", -12)],
  },
  Room {
    name: "A Little Nudge",
    guest: "Noor",
    decor: 10,
    goal: 4,
    tip: "The big charge is in the right column already. It only needs a shove from behind.",
    floor: read_sketch("""
      ~  ~  .  .  .  +2 .  .  .
      ~  ~  .  T  T  .  S  S  S
      ~  ~  .  T  T  .  +8 .  .
      ~  ~  .  .  .  .  .  .  .
      .  .  .  .  .  .  .  .  .
      .  .  .  .  .  .  G  .  .
      """),
    solution: [placement("A1", -7), placement("B1", 12)],
  },
  Room {
    name: "Behind the Sofa",
    guest: "Felix",
    decor: 11,
    goal: 3,
    tip: "Park one charge where it will be useful later, and bring a second to meet it.",
    floor: read_sketch("""
      .  .  .  .  R  R  .  ~  ~
      .  .  .  s  .  .  .  ~  ~
      .  G  .  .  .  .  .  ~  ~
      S  S  .  s  .  .  .  ~  ~
      .  .  .  .  .  .  .  .  .
      .  .  .  .  .  .  .  .  .
      """),
    solution: [placement("H4", -12), placement("I3", -12)],
  },
  Room {
    name: "Yo-Yo",
    guest: "Zuri",
    decor: 12,
    goal: 3,
    tip: "To make a scrap stay close, take nearly all of its charge away again.",
    floor: read_sketch("""
      .  .  s  .  .  T  T  .  .
      .  .  .  .  .  T  T  .  .
      P  .  .  .  .  .  .  .  .
      .  .  .  .  .  .  .  P  .
      .  ~  ~  .  .  .  .  .  .
      .  ~  ~  .  .  .  .  .  G
      """),
    solution: [placement("C5", -12), placement("C6", 5), placement("B5", -12)],
  },
  Room {
    name: "Limbo",
    guest: "Arlo",
    decor: 13,
    goal: 3,
    tip: "The ribbon has to come down to be charged, and then go back up.",
    floor: read_sketch("""
      .  .  .  .  G  .  .  .  .
      .  r  r  r  .  .  .  .  .
      ~  .  .  .  .  T  T  .  .
      ~  .  .  .  .  T  T  .  .
      ~  .  .  .  .  s  .  .  .
      ~  .  .  .  .  .  .  R  R
      """),
    solution: [placement("A5", -12), placement("A3", -10), placement("A5", -12)],
  },
  Room {
    name: "Three Cheers",
    guest: "Ines",
    decor: 14,
    goal: 5,
    tip: "Five units is a lot of static. Each delivery has to be richer than the guest already is.",
    floor: read_sketch("""
      .  .  T  T  .  .  s  .  .
      .  .  T  T  .  .  .  .  .
      .  .  .  .  .  .  .  ~  .
      .  .  .  .  .  s  .  ~  .
      .  G  .  +6 .  .  .  ~  .
      .  .  .  .  .  .  .  ~  .
      """),
    solution: [placement("H5", 12), placement("H4", 12), placement("H6", 12)],
  },
  Room {
    name: "Many Happy Returns",
    guest: "Grandma",
    decor: 15,
    goal: 4,
    tip: "It's her birthday, and she has seen every trick. Use them all.",
    floor: read_sketch("""
      .  C  .  .  R  R  .  .  .
      .  .  .  .  .  .  .  .  .
      r  r  r  .  .  s  .  .  ~
      .  .  T  T  .  .  .  .  ~
      .  .  T  T  .  .  .  .  ~
      G  .  .  0  .  .  .  .  ~
      """),
    solution: [placement("I6", -10), placement("I3", -11), placement("I6", -12)],
  },
]

// A room that a player has made. It's a draft until they've won it.
import json { Json }
import unicode
import ./game { Game, Placement }
import ./grid { Square }
import ./pieces { Piece }
import ./plan { Plan, count_of, plan_of }
import ./playthrough { wins }
import ./rooms { Room, decor_for }
import ./things { max_charge }

pub const max_name_length = 24
pub const max_par = 10

pub type Name = Text where 1 <= it.char_count() <= max_name_length and not it.is_blank()
pub type Goal = Int where 1 <= it <= max_charge

pub fn name_from(typed: Str) -> Name? { Name.of(unicode.trim(typed)) }

// Its names are private, since they're as they were saved. `room` has them as they're shown.
pub type Design {
  name: Name,
  guest: Name,
  pub readonly goal: Goal,
  pub readonly plan: Plan,
  pub readonly solution: List<Placement> = [],
}
  // Every finished room can be won in its par.
  claim @solution.is_empty() or (@solution.size <= max_par and is_won_by(@solution, @plan, @goal))

// A Design as it's written in a link or in storage, where anyone could have tampered with it.
pub data Unchecked { name: Name, guest: Name, goal: Goal, plan: Plan, solution: List<Placement> }

pub Design is StandIn {
  fn stand_in(self) -> Unchecked {
    Unchecked { name: @name, guest: @guest, goal: @goal, plan: @plan, solution: @solution }
  }

  fn from_stand_in(take written: Unchecked) -> Design? {
    Unchecked { name, guest, goal, plan, solution } = take written
    if solution.size > max_par { return none }
    if not solution.is_empty() and not is_won_by(solution, plan, goal) { return none }
    Design { name, guest, goal, plan, solution }
  }
}

pub Design is Json

// It takes a Design's parts, since a finished one can't exist until they've passed this.
fn is_won_by(way: [Placement], plan: Plan, goal: Int) -> Bool {
  wins(Game(plan.floor(), goal), way)
}

pub fn Design.new() -> Design {
  claim result.is_draft() and result.plan.pieces.is_empty()

  Design { name: "My room", guest: "Alex", goal: 2, plan: Plan() }
}

// This is for the sixteen rooms. A copy of a Design is its `as_draft`, which keeps its saved names.
pub fn copy_of(room: Room) -> Design {
  claim result.is_draft()

  Design { name: room.name, guest: room.guest, goal: room.goal, plan: plan_of(room.floor) }
}

pub fn Design.is_draft(self) -> Bool { @solution.is_empty() }

pub fn Design.as_draft(self) -> Design {
  claim result.is_draft()

  Design { ..self, solution: [] }
}

pub spec fn Design.has_names_of(self, other: Design) -> Bool {
  @name == other.name and @guest == other.guest
}

// Names used to be saved with any spaces at their ends. Those stay, since a room's link, its decor
// and a friend's result go by them, but a player never sees them.
fn shown(saved: Name) -> Name { name_from(saved) else panic("a name is never all spaces") }

pub fn Design.as_shown(self) -> Design {
  Design { ..self, name: shown(@name), guest: shown(@guest) }
}

pub fn Design.room(self) -> Room {
  claim result.name == unicode.trim(@name) and result.guest == unicode.trim(@guest)
  claim result.floor == @plan.floor() and result.goal == @goal and result.solution == @solution
  claim result.is_draft() or wins(result.start(), result.solution)

  (name, guest) = (shown(@name), shown(@guest))
  tip = if @is_draft() {
    "Win it in {max_par} placements or fewer to finish it. Then you can send it."
  } else {
    "Make {guest}'s hair stand up!"
  }

  Room {
    name,
    guest,
    decor: decor_for(@guest),
    goal: @goal,
    tip,
    floor: @plan.floor(),
    solution: @solution,
  }
}

pub type Need = guest | rug | guest_and_rug

// What it has to have before it can be tried.
pub fn Design.need(self) -> Need? {
  match (count_of(:guest, @plan.pieces), count_of(:rug, @plan.pieces)) {
    (0, 0) => :guest_and_rug
    (0, _) => :guest
    (_, 0) => :rug
    else => none
  }
}

pub type Edit =
  | add(Piece)
  | move(from: Square, to: Square)
  | remove(Piece)
  | flip
  | set_goal(Goal)
  | name_room(Name)
  | name_guest(Name)

pub fn Design.apply(edit self, change: Edit) {
  claim if fails { identical(self, old self) }
  claim if change != :flip {
    @solution == if @plan == old @plan and @goal == old @goal { old @solution } else { [] }
  }

  claim if change is :name_room(_) | :name_guest(_) { @solution == old @solution }
  claim if change == :flip { succeeds and self == (old self).flipped() }

  var plan = @plan, goal = @goal
  match change {
    :add(piece) => plan.add(piece)
    :move(from, to) => plan.move(from, to)
    :remove(piece) => plan.remove(piece)
    :flip => {
      self = @flipped()
      return
    }
    :set_goal(chosen) => goal = chosen
    :name_room(name) => @name = name
    :name_guest(name) => @guest = name
  }

  if plan != @plan or goal != @goal { self = Design { ..self, plan, goal, solution: [] } }
}

// A tie for an odd unit goes by reading order, which a mirror changes. So the mirrored placements
// may lose, or win too soon, and then it's a draft.
fn Design.flipped(self) -> Design {
  spec mirrored_win = @solution.map(move => move.mirrored())
  claim result.plan == @plan.mirrored()
  claim result.name == @name and result.guest == @guest and result.goal == @goal
  claim if result.plan == @plan {
    result == self
  } else {
    result.solution == if is_won_by(mirrored_win, result.plan, @goal) { mirrored_win } else { [] }
  }

  // A flip never finishes a draft, or gives a room a par that its maker didn't earn.
  claim result.is_draft() or result.solution.size == @solution.size

  plan = @plan.mirrored()
  if plan == @plan { return self }
  way = @solution.map(move => move.mirrored())
  Design { ..self, plan, solution: if is_won_by(way, plan, @goal) { way } else { [] } }
}

// Goes back to an earlier version, for Undo. A better win on the same floor and goal is kept.
pub fn Design.go_back_to(edit self, earlier: Design) {
  claim @as_draft() == earlier.as_draft()
  claim earlier.is_draft() or (not @is_draft() and @solution.size <= earlier.solution.size)
  claim if old @plan == earlier.plan and old @goal == earlier.goal and not old @is_draft() {
    not @is_draft() and @solution.size <= old @solution.size
  }

  is_better = not @is_draft() and earlier.is_improved_by(@solution)
  if is_better and @plan == earlier.plan and @goal == earlier.goal {
    @name = earlier.name
    @guest = earlier.guest
  } else {
    self = earlier
  }
}

fn Design.is_improved_by(self, way: [Placement]) -> Bool {
  @is_draft() or way.size < @solution.size
}

pub fn Design.is_played_in(self, game: Game) -> Bool {
  game.floor == @plan.floor() and game.goal == @goal
}

// Another tab may have changed the room since this game began, and then the win doesn't count.
pub fn Design.record_win(edit self, game: Game) {
  proved require game.is_won()

  spec counts = old @is_played_in(game) and game.placements.size <= max_par
  spec is_fewest = old @is_draft() or game.placements.size < old @solution.size
  claim @solution == if counts and is_fewest { game.placements } else { old @solution }

  // Playing never changes what was built.
  claim @as_draft() == old @as_draft()

  way = game.placements
  if not @is_played_in(game) or way.size > max_par or not @is_improved_by(way) { return }
  if not is_won_by(way, @plan, @goal) { panic("a win can't be played again") }
  @solution = way
}

// The room that's being built, and what its maker can do to it. Each edit is saved at once.
import extra/undo { History }
import ./editor_words as words
import ./play
import ./rules/design { Design, Edit, name_from }
import ./rules/grid { Square }
import ./rules/pieces { Piece, Shape, piece_at }
import ./rules/plan { count_of }
import ./rules/things { Charge }
import ./shelf
import ./sound

// What choosing a square does.
pub type Tool = move | remove | add(Shape)

pub const tools: List<Tool> = [Tool.move, Tool.remove] + Shape.all.map(shape => Tool.add(shape))

pub var tool = Tool.add(:guest)
pub var balloon_charge: Charge = 6

// The square by which a piece has been picked up. It stays in the plan until it's put down.
pub var held: Square? = none

// Something to tell the maker about the last thing that they did.
var news: Text? = none

var history = History<Design>.new()

// The room that `history` leads up to, without its par, which a win may change.
var last_edited: (Text, Design)? = none

live id: Text? = if play.visit is :editing(open_id) { open_id } else { none }
pub live made: Design? = if @id is some(room_id) { shelf.mine(room_id) } else { none }

// Undo never brings back another room, or erases what another tab has done to this one.
live is_history_current =
  @last_edited is some((edited_id, edited)) and @id == edited_id and @made?.as_draft() == edited

pub live can_undo = @is_history_current and @history.can_undo()
pub live held_piece: Piece? = if @held is some(square) { piece_on(square) } else { none }
pub live status = @held_piece.map(words.holding) else @news else words.instruction(@tool)

fn piece_on(square: Square) -> Piece? { (try @made).plan.piece_on(square) }

// Another tab may delete the room.
task leave_if_gone {
  run while @id is not none and @made is none

  play.go_home()
}

pub fn open(room_id: Str) {
  play.visit_editor(room_id)
  has_guest = @made is some(built) and count_of(:guest, built.plan.pieces) > 0
  choose_tool(if has_guest { :move } else { :add(:guest) })
}

pub fn choose_tool(chosen: Tool) {
  @tool = chosen
  put_back()
}

pub fn step_tool(steps: Int) {
  index = tools.find(@tool) else panic("every tool is listed")
  choose_tool(tools[(index + steps).floor_mod(tools.size)])
}

pub fn set_balloon_charge(charge: Charge) {
  @balloon_charge = charge
  choose_tool(:add(:balloon))
}

// The piece that the tool would add there, unless it would be off the floor.
pub fn new_piece(shape: Shape, square: Square) -> Piece? {
  piece_at(shape, square.x, square.y, charge: @balloon_charge)
}

pub fn use_tool(square: Square) {
  if @held_piece is not none { return drop_on(square) }
  match @tool {
    :move => pick_up(square)
    :remove => remove_at(square)
    :add(shape) => if new_piece(shape, square) is some(piece) {
      apply(:add(piece))
    } else {
      @news = words.refusal(:off_the_floor)
    }
  }
}

pub fn pick_up(square: Square) {
  @held = if piece_on(square) is none { none } else { square }
  @news = if @held is none { words.nothing_on(square) } else { none }
}

// A piece that's dragged off the floor has no square.
pub fn drop_on(square: Square?) {
  from = @held else return
  put_back()
  if square is some(to) { apply(:move(from, to)) } else { @news = words.refusal(:off_the_floor) }
}

pub fn put_back() {
  @held = none
  @news = none
}

pub fn remove_at(square: Square) {
  put_back()
  if piece_on(square) is some(piece) {
    apply(:remove(piece))
  } else {
    @news = words.nothing_on(square)
  }
}

pub fn rename(typed: Str, is_guest: Bool) {
  check_name(typed)
  name = name_from(typed) else return
  apply(if is_guest { :name_guest(name) } else { :name_room(name) })
}

pub fn check_name(typed: Str) {
  @news = if name_from(typed) is none { words.name_rule } else { none }
}

pub fn apply(change: Edit) {
  put_back()
  before = @made else return
  var after = copy before
  after.apply(change) catch misfit {
    @news = words.refusal(misfit)
    return
  }

  if after == before {
    if change == :flip { @news = words.same_either_way }
    return
  }

  if not @is_history_current { @history.clear() }
  @history.record(before)
  @news = words.edited(change, has_lost_par: after.is_draft() and not before.is_draft())
  if after.plan != before.plan { sound.plop() }
  save(after)
}

pub fn take_back() {
  put_back()
  if not @can_undo { return }
  var now = copy @made else return
  var earlier = copy now
  @history.undo(edit earlier)
  was_finished = not now.is_draft()
  now.go_back_to(earlier)
  @news = words.undone(has_lost_par: was_finished and now.is_draft())
  save(now)
}

fn save(version: Design) {
  room_id = @id else return
  @last_edited = (room_id, version.as_draft())
  shelf.revise(room_id, version)
}

pub fn try_it() {
  put_back()
  (some(room_id), some(built)) = (@id, @made) else return
  if built.need() is some(need) {
    @news = words.needs(need)
  } else {
    play.begin(:trying(room_id), built.room())
  }
}

// The game that's being played, and what the player can do to it.
import storage
import extra/undo { History }
import ./replay { Replay }
import ./rules/design { Design }
import ./rules/game { Cloth, Game }
import ./rules/grid { Square }
import ./rules/hints { hint_for }
import ./rules/link { from_fragment }
import ./rules/progress { Progress }
import ./rules/rooms { Room }
import ./rules/things { Thing, total_charge }
import ./shelf
import ./sound
import ./words { Notice }

// Which room is open: one of the sixteen, or one on the shelf.
pub type Visit = party(index: Int) | editing(id: Text) | trying(id: Text) | friend(id: Text)

pub var visit = Visit.party(0)
pub var attempt = rooms.all[0].start()
pub var playing: Replay? = none
pub var notice: Notice? = none

// The thing that was last tapped. Whatever changes the game puts this away.
pub var looked_at: Thing? = none

var entered = rooms.all[0]
var history = History<Game>.new()

live saved = storage.slot("progress", Progress())

pub live total_stars = rooms.all.sum(it => stars_in(it))

// The player's own room that they're trying, unless another tab has since changed or deleted it.
pub live tried: Design? = if @visit is :trying(id)
    and shelf.mine(id) is some(made)
    and made.is_played_in(@attempt) {
  made
} else {
  none
}

// The par of the player's own room changes as they win it.
pub live room = @tried?.room() else @entered

// `attempt` is ahead of the picture during a replay, so the page's figures come from these.
pub live shown = @playing?.nearest() else @attempt.position()
pub live guest_charge = @shown.sum(thing => if thing.kind == :guest { thing.charge } else { 0 })

pub live balloon_charge =
  @shown.first_where(thing => thing.kind == :own_balloon)?.charge else @attempt.balloon_charge

live still_to_drain = total_charge(@shown) - total_charge(@attempt.position())
pub live drained = @attempt.drained - @still_to_drain
pub live charge_in_room = @attempt.charge_in_room() + @still_to_drain

pub live can_undo = @history.can_undo()
pub live has_begun = @attempt != @room.start()
pub live is_celebrating = @playing is none and @attempt.is_won()

// Undo never brings back another room's game, whose win would be saved under this room's name.
tested claim @attempt.floor == @room.floor and @attempt.goal == @room.goal

// A reach is never drawn from where a thing used to be, or for a charge that it no longer has.
tested claim if @looked_at is some(thing) { @shown.has(thing) }

// The ledger agrees with the picture, even partway through a reaction.
tested claim @charge_in_room
  == total_charge(@shown.filter(thing => thing.kind != :own_balloon)) + @balloon_charge

tested claim @charge_in_room == total_charge(@room.floor.things) + @attempt.rubbed - @drained

pub fn stars_in(chosen: Room) -> Int { @saved.value.stars(chosen.name, chosen.par()) }

task resume { go_home() }

pub fn go_home() { enter(rooms.all.find_where(it => stars_in(it) == 0) else 0) }

pub fn enter(index: Int) { begin(:party(index), rooms.all[index]) }

pub fn is_visiting(id: Str) -> Bool {
  @visit is :editing(open_id) | :trying(open_id) | :friend(open_id) and open_id == id
}

// The hints are this link's, even if the room was first received with others.
pub fn open_link(fragment: Str) {
  if from_fragment(fragment) is some(made) {
    begin(:friend(shelf.receive(made)), made.room())
  } else {
    go_home()
    @notice = :damaged_link
  }
}

// The game stays where it is, out of sight, until the next one begins.
pub fn visit_editor(id: Str) {
  @visit = :editing(id)
  catch_up()
}

pub fn play_again() { begin(copy @visit, copy @room) }

pub fn begin(to: Visit, chosen: Room) {
  @visit = to
  @entered = chosen
  @attempt = chosen.start()
  @history.clear()
  catch_up()
}

pub fn take_back() {
  @history.undo(edit @attempt)
  catch_up()
}

pub fn start_over() {
  if @has_begun { @history.record(@attempt) }
  @attempt = @room.start()
  catch_up()
}

pub fn ask_for_hint() {
  if @room.is_draft() {
    @notice = :draft_has_no_hints
    return
  }

  advice = hint_for(@attempt, @room.solution) else return
  @notice = :hint(advice)
}

// Brings the picture up to date with the game.
fn catch_up() {
  @playing = none
  @notice = none
  @looked_at = none
}

pub fn rub(cloth: Cloth, is_silent: Bool = false) {
  @looked_at = none
  has_rubbed = @attempt.rub(cloth)
  if has_rubbed {
    @playing = none
    if not is_silent { sound.squeak(@attempt.balloon_charge) }
  }

  // A hint stays up while the player rubs the balloon to the charge that it names.
  if @notice is some(:hint(_)) { return }
  @notice = if has_rubbed { none } else { :balloon_is_full }
}

// A tap or a click on the room. One on its wall has no square.
pub fn tap(tapped: Square?) {
  if @playing is not none or @attempt.is_won() { return }
  @looked_at = none
  square = tapped else return
  if @attempt.thing_on(square) is some(thing) {
    @looked_at = thing
    @notice = none
  } else {
    place(square)
  }
}

pub fn place(square: Square) {
  if @playing is not none { return }
  @looked_at = none
  before = @attempt
  positions = @attempt.place(square) catch refusal {
    @notice = :refused(refusal)
    return
  }

  @history.record(before)
  @notice = none
  sound.plop()
  @playing = Replay(positions)
  if @attempt.is_won() { record_win(@room, @attempt) }
}

fn record_win(played: Room, game: Game) {
  proved require game.is_won()

  match @visit {
    :party(_) => @saved.change(it => it.record(played, game))
    :trying(id) => shelf.record_my_win(id, game)
    :friend(id) => shelf.record_gift_win(id, game)
    :editing(_) => panic("nothing is played in the editor")
  }
}

task run_replay {
  run while @playing is not none

  var last_frame = await Window.next_frame()
  loop {
    now = await Window.next_frame()

    // A hidden tab gets no frames, so a long gap counts as a short one.
    advance(min(now - last_frame, 100.0) / 1000.0)
    last_frame = now
  }
}

fn advance(seconds: F64) {
  var current = @playing else return
  was_before_middle = current.progress < 0.5
  @playing = if current.advance(seconds) { current } else { none }
  if current.is_spark() and was_before_middle and current.progress >= 0.5 { sound.crackle() }
  if @is_celebrating { sound.fanfare() }
}

// The game that's being played, and what the player can do to it.
import storage
import ./replay { Replay }
import ./rules/game { Cloth, Refusal }
import ./rules/grid { Square }
import ./rules/progress { Progress }
import ./rules/rooms { Room }
import ./words { Notice }

pub var room_index = 0
pub var attempt = rooms.all[0].start()
pub var playing: Replay? = none
pub var notice: Notice? = none

live saved = storage.slot("progress", Progress {})

pub live total_stars = rooms.all.sum(it => stars_in(it))
pub live room = rooms.all[@room_index]

// `attempt` is ahead of the picture during a replay, so the page's figures come from these.
pub live shown = @playing?.nearest() else @attempt.position()
pub live guest_charge = @shown.sum(thing => if thing.kind == :guest { thing.charge } else { 0 })

pub live balloon_charge =
  @shown.first_where(thing => thing.kind == :own_balloon)?.charge else @attempt.balloon_charge

pub live is_celebrating = @playing is none and @attempt.is_won()

pub fn stars_in(chosen: Room) -> Int { @saved.value.stars(chosen.name, chosen.par()) }

task resume { enter(rooms.all.find_where(it => stars_in(it) == 0) else 0) }

pub fn enter(index: Int) {
  @room_index = index
  @attempt = rooms.all[index].start()
  catch_up()
}

// Brings the picture up to date with the game.
fn catch_up() {
  @playing = none
  @notice = none
}

pub fn rub(cloth: Cloth) {
  if @attempt.rub(cloth) { catch_up() } else { @notice = :balloon_is_full }
}

pub fn place(square: Square) {
  if @playing is not none { return }
  positions = @attempt.place(square) catch refusal {
    @notice = :refused(refusal)
    return
  }

  @notice = none
  @playing = Replay(positions)
  if @attempt.is_won() { record_win(@room.name, @attempt.placements.size) }
}

fn record_win(take name: Text, placements: Int) { @saved.change(it => it.record(name, placements)) }

task run_replay {
  run while @playing is not none

  var last_frame = await Window.next_frame()
  loop {
    now = await Window.next_frame()

    // A hidden tab gets no frames, so a long gap counts as a short one.
    advance(min(now - last_frame, 100.0) / 1000.0)
    last_frame = now
  }
}

fn advance(seconds: F64) {
  var current = @playing else return
  @playing = if current.advance(seconds) { current } else { none }
}

// A puzzle in which a rubbed balloon sends its charge across a room, to make a guest's hair stand
// up.
import icons { Icon }
import router
import widgets/dialog
import ./editor
import ./editor_keys
import ./keys
import ./play
import ./replay { Replay }
import ./rules/design
import ./rules/game { Game }
import ./rules/rooms { Room }
import ./shelf
import ./sound
import ./speaker { BrowserSpeaker, Speaker }
import ./views/board { Board }
import ./views/help { Help }
import ./views/panels { Actions, Goal, Ledger }
import ./views/results { Victory }
import ./views/room_list { RoomList }
import ./views/rub_pad { RubPad }
import ./views/sending { LinkDialog }
import ./views/workshop { Workshop }
import ./words

with Speaker = BrowserSpeaker {}

// These cover every handler and task. A result is saved only after a placement was accepted, and
// `record_win` makes each of its callers prove that the game is won.
claim before play.record_win(_, _) { Game.place returned _ }

// There's no other way to save one. The shelf's rooms are kept apart, as files.
claim never uses Storage.set except [play.record_win, sound.toggle, Storage.set_file]

// Every game that's played begins at a room's start. The one that checks a par never gets out of
// `is_won_by`, which returns a Bool.
claim never uses Game.new except [Room.start, design.is_won_by]

// A room is deleted only when the player has said yes.
claim before shelf.delete(_) { dialog.confirm returned true }

// What's played back is the reaction that the placement really set off.
claim before Replay.new(shown) {
  any Game.place(_, _) returned positions { shown == positions }
}

// Every sound goes through the one function that claims when it may be played.
claim never uses Speaker.play except [sound.play]

var is_choosing_room = false
var is_reading_help = false

live status = if play.playing is none {
  words.status(play.room, play.attempt, play.notice, play.looked_at)
} else {
  "Crackle…"
}

// A link leaves the address once it's read, or a reload would bring back a room that was deleted.
task follow_link {
  run while not shelf.is_loading and router.fragment() != ""
  restart on router.fragment()

  @is_choosing_room = false
  @is_reading_help = false
  play.open_link(router.fragment())
  router.replace("/")
}

view Page() {
  <div
    class="party dark"
    on.keydown={
      if play.visit is :editing(_) { editor_keys.press(event) } else { keys.press(event) }
    }
  >
    <header>
      <h1><span>"Static"</span>" at the Party"</h1>
      <button class="ghost" aria-label="Rooms" on.click={@is_choosing_room = true}>
        <Icon name={icons.layout_grid}/><span class="wide-only">"Rooms"</span>
      </button>
      <button class="ghost" aria-label="How to play" on.click={@is_reading_help = true}>
        <Icon name={icons.circle_question_mark}/><span class="wide-only">"How to play"</span>
      </button>
      <button
        class="ghost icon"
        aria-label={if sound.is_on { "Mute" } else { "Unmute" }}
        on.click={sound.toggle()}
      >
        <Icon name={if sound.is_on { icons.volume_2 } else { icons.volume_x }}/>
      </button>
    </header>
    if editor.made is some(made) { <Workshop made={made}/> } else { <Playroom/> }
    if @is_reading_help { <Help on.close={@is_reading_help = false}/> }
    if @is_choosing_room { <RoomList on.close={@is_choosing_room = false}/> }
    <LinkDialog/>
    <dialog.ConfirmDialog/>
  </div>
}

view Playroom() {
  <main>
    <Goal/>
    <div class="stage">
      <Board/>
      <p id="status" role="status">{@status}</p>
    </div>
    <div class="controls">
      if play.is_celebrating {
        <Victory on.show_rooms={@is_choosing_room = true}/>
      } else {
        <RubPad/>
      }
      <Actions/>
      <Ledger/>
    </div>
  </main>
}

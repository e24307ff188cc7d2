// The cards beside the room.
import browser
import icons { Icon }
import ../art/brush { Pen, at }
import ../art/guest { draw_guest }
import ../editor
import ../play
import ../rules/rooms
import ../rules/things { total_charge }
import ../words { signed }
import ./animation { animate }
import ./board { current_sprites }

const portrait_size = 116.0

fn draw_portrait(pen: Pen, time: F64) {
  sprite = current_sprites().first_where(it => it.kind == :guest) else return
  at(
    pen,
    portrait_size / 2.0,
    78.0,
    () => draw_guest(pen, play.room.decor, sprite.hair_raised(play.room.goal), time),
  )
}

pub view Goal() {
  room = play.room

  <section class="goal panel">
    <hgroup>
      <p>
        match play.visit {
          :party(index) => "Room {index + 1} of {rooms.all.size}"
          :editing(_) | :trying(_) => "My room"
          :friend(_) => "From a friend"
        }
      </p>
      <h2>{room.name}</h2>
    </hgroup>
    <canvas
      id="portrait"
      aria-hidden="true"
      on.mount={await animate(element, portrait_size, portrait_size, draw_portrait)}
    ></canvas>
    <dl class="score">
      <div>
        <dt>"{room.guest}'s charge"</dt>
        <dd>"{play.guest_charge.abs()} "<small>"goal {room.goal}"</small></dd>
      </div>
      <div>
        <dt>"Placements"</dt>
        <dd>
          "{play.attempt.placements.size} "
          <small>
            if room.is_draft() { "draft" } else { "par {room.par()}" }
          </small>
        </dd>
      </div>
    </dl>
    <p class="tip">{room.tip}</p>
  </section>
}

pub view Actions() {
  <div class="buttons">
    <button disabled={not play.can_undo} on.click={play.take_back()}>
      <Icon name={icons.undo_2}/>"Undo"
    </button>
    <button disabled={not play.has_begun} on.click={play.start_over()}>
      <Icon name={icons.rotate_ccw}/>"Start over"
    </button>
    <button disabled={play.is_celebrating or play.room.is_draft()} on.click={play.ask_for_hint()}>
      <Icon name={icons.lightbulb}/>"Hint"
    </button>
  </div>
  if play.visit is :trying(id) and not play.is_celebrating {
    <button on.click={editor.open(id)}><Icon name={icons.pencil}/>"Back to building"</button>
  }
}

// Where all of the room's charge has come from and gone.
pub view Ledger() {
  <dl class="ledger panel" aria-label="The room's total charge">
    <div><dt>"At first"</dt><dd>{signed(total_charge(play.room.floor.things))}</dd></div>
    <div><dt>"Rubbed in"</dt><dd>{signed(play.attempt.rubbed)}</dd></div>
    <div><dt>"Drained"</dt><dd>{signed(play.drained)}</dd></div>
    <div><dt>"In the room"</dt><dd>{signed(play.charge_in_room)}</dd></div>
  </dl>
}

// The card that follows a win, and the list of rooms with their stars.
import browser
import icons { Icon }
import widgets/dialog
import ../art/brush { fresh_pen }
import ../art/layout
import ../art/scene { draw_setting }
import ../art/sprites { draw_sprites, sprites_at_rest }
import ../play
import ../rules/progress { max_stars, stars_for }
import ../rules/rooms

view Stars(count: Int) {
  <span class="stars" role="img" aria-label={count.with_noun("star", "stars")}>
    for i in 0..max_stars {
      <span class.earned={i < count}><Icon name={icons.star}/></span>
    }
  </span>
}

pub view Victory(on.show_rooms) {
  placements = play.attempt.placements.size
  par = play.room.par()
  next = play.room_index + 1

  <section class="victory panel">
    <Stars count={stars_for(placements, par)}/>
    <h2>
      if next == rooms.all.size { "Happy birthday, Grandma!" } else { "Hair-raising!" }
    </h2>
    <p>
      "You did it in {placements.with_noun("placement", "placements")}. "
      if placements > par { "It can be done in {par}." } else { "That can't be beaten." }
    </p>
    <div class="buttons">
      <button on.click={play.enter(play.room_index)}>"Play again"</button>
      if next < rooms.all.size {
        <button class="primary" autofocus on.click={play.enter(next)}>"Next room"</button>
      } else {
        <button class="primary" autofocus on.click={on.show_rooms()}>"See your stars"</button>
      }
    </div>
  </section>
}

fn draw_thumbnail(canvas: HTMLCanvasElement, index: Int) {
  // The canvas has no size until its dialog has opened.
  _ = await Window.next_frame()
  pen = fresh_pen(canvas, layout.width, layout.height) else return
  room = rooms.all[index]
  draw_setting(pen, room.floor, index, 0.0)
  draw_sprites(pen, sprites_at_rest(room.floor.things), index, room.goal, 0.0)
}

pub view RoomList(on.close) {
  <dialog.Dialog class="rooms" aria-label="Choose a room" on.close={on.close()}>
    <header>
      <h2>"{play.total_stars} of {max_stars * rooms.all.size} stars"</h2>
      <button class="ghost icon" aria-label="Close" on.click={on.close()}>
        <Icon name={icons.x}/>
      </button>
    </header>
    <ol>
      for index, room in rooms.all key index {
        <li>
          <button
            aria-current={if index == play.room_index { "true" } else { "false" }}
            on.click={
              if index != play.room_index { play.enter(index) }
              on.close()
            }
          >
            <canvas aria-hidden="true" on.mount={await draw_thumbnail(element, index)}></canvas>
            <span class="name">"{index + 1}. {room.name}"</span>
            <Stars count={play.stars_in(room)}/>
          </button>
        </li>
      }
    </ol>
  </dialog.Dialog>
}

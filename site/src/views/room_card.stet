// One room in a list, with its picture, and the buttons of one that's on the shelf.
import browser
import icons { Icon }
import widgets/dialog
import ../art/brush { fresh_pen }
import ../art/layout
import ../art/scene { draw_room }
import ../play
import ../rules/design { Design }
import ../rules/rooms { Room }
import ../shelf
import ./sending { CopyLink }

pub view Card(room: Room, title: Str, is_current: Bool, children: view(), on.choose) {
  <button
    class="room-card"
    aria-current={if is_current { "true" } else { "false" }}
    on.click={on.choose()}
  >
    // Another tab may change the room while it's listed.
    <canvas
      key={(copy room.floor, room.decor)}
      aria-hidden="true"
      on.mount={await draw_thumbnail(element, room)}
    ></canvas>
    <span class="name">{title}</span>
    children()
  </button>
}

pub view CardButtons(id: Str, name: Str, made: Design) {
  <div class="buttons">
    <CopyLink made={made}/>
    <button class="delete" aria-label="Delete {name}" on.click={ask_to_delete(id, name)}>
      <Icon name={icons.trash_2}/>
      if made.is_draft() { "Delete" }
    </button>
  </div>
}

action ask_to_delete(id: Text, name: Text) {
  skip if running

  if await dialog.confirm(
    "Delete “{name}”?",
    detail: "This can't be undone. Any link that's been sent will still work.",
    accept: "Delete",
    is_destructive: true,
  ) {
    shelf.delete(id)
    if play.is_visiting(id) { play.go_home() }
  }
}

fn draw_thumbnail(canvas: HTMLCanvasElement, room: Room) {
  // The canvas has no size until its dialog has opened.
  _ = await Window.next_frame()
  pen = fresh_pen(canvas, layout.width, layout.height) else return
  draw_room(pen, room, 0.0)
}

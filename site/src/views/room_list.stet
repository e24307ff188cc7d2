// The lists of rooms, with their pictures and results.
import browser
import icons { Icon }
import widgets/dialog
import widgets/tabs
import ../art/brush { fresh_pen }
import ../art/layout
import ../art/scene { draw_room }
import ../editor
import ../play { Visit }
import ../rules/design { Design, copy_of }
import ../rules/progress { max_stars }
import ../rules/rooms { Room }
import ../shelf
import ../words
import ./results { Stars }
import ./sending { CopyLink }

table Section | label: Str {
  party       | "The party"
  mine        | "My rooms"
  friends     | "From friends"
}

fn section_of(visit: Visit) -> Section {
  match visit {
    :party(_) => :party
    :editing(_) | :trying(_) => :mine
    :friend(_) => :friends
  }
}

pub view RoomList(on.close) {
  var section = section_of(play.visit)
  var is_copying = false

  fn make(draft: Design) {
    editor.open(shelf.make(draft))
    on.close()
  }

  fn choose(visit: Visit, room: Room, made: Design? = none) {
    if @is_copying { return make(made?.as_draft() else copy_of(room)) }
    match visit {
      :editing(id) => editor.open(id)
      else => if visit != play.visit { play.begin(visit, room) }
    }

    on.close()
  }

  fn toggle_copying() {
    @is_copying = not @is_copying
    is_empty = (@section == :mine and shelf.my_ids.is_empty())
      or (@section == :friends and shelf.gift_ids.is_empty())
    if @is_copying and is_empty { @section = :party }
  }

  <dialog.Dialog class="rooms" aria-label="Choose a room" on.close={on.close()}>
    <header>
      <h2>"{play.total_stars} of {max_stars * rooms.all.size} stars"</h2>
      <button class="ghost icon" aria-label="Close" on.click={on.close()}>
        <Icon name={icons.x}/>
      </button>
    </header>
    <div class="toolbar">
      <tabs.Tabs
        id="lists"
        aria-label="Lists of rooms"
        items={Section.all}
        selected={@section}
        on.select={@section = value}
      >
        view label(item) { {item.label} }
      </tabs.Tabs>
      <div class="buttons">
        <button on.click={make(Design())}><Icon name={icons.plus}/>"New room"</button>
        <button aria-pressed={@is_copying} on.click={toggle_copying()}>
          <Icon name={icons.copy_icon}/>"Copy a room"
        </button>
      </div>
    </div>
    if @is_copying {
      <p class="prompt" role="status">"Choose the room to copy, from any list."</p>
    }
    <tabs.Panel id="lists">
      match @section {
        :party => <ol>
          for index, room in rooms.all key index {
            <li>
              <Card
                room={room}
                title="{index + 1}. {room.name}"
                is_current={play.visit == :party(index)}
                on.choose={choose(:party(index), room)}
              >
                <Stars count={play.stars_in(room)}/>
              </Card>
            </li>
          }
        </ol>
        :mine => {
          if shelf.my_ids.is_empty() {
            <p class="empty">"Make a room with a friend as its guest, and send it to them."</p>
          }
          <ol>
            for id in shelf.my_ids {
              made = shelf.mine(id) else continue
              room = made.room()
              <li>
                <Card
                  room={room}
                  title={room.name}
                  is_current={play.is_visiting(id)}
                  on.choose={choose(:editing(id), room, made: made)}
                >
                  <span class="par">{words.par_or_draft(room)}</span>
                </Card>
                <CardButtons id={id} made={made}/>
              </li>
            }
          </ol>
        }
        :friends => {
          if shelf.gift_ids.is_empty() {
            <p class="empty">"When you open a friend's link, their room is kept here."</p>
          }
          <ol>
            for id in shelf.gift_ids {
              gift = shelf.gift(id) else continue
              room = gift.made.room()
              <li>
                <Card
                  room={room}
                  title={room.name}
                  is_current={play.is_visiting(id)}
                  on.choose={choose(:friend(id), room, made: gift.made)}
                >
                  <span class="par">{words.par_or_draft(room)}</span>
                  <Stars count={gift.stars()}/>
                </Card>
                <CardButtons id={id} made={gift.made}/>
              </li>
            }
          </ol>
        }
      }
    </tabs.Panel>
  </dialog.Dialog>
}

view Card(room: Room, title: Str, is_current: Bool, children: view(), on.choose) {
  <button
    class="room-card"
    aria-current={if is_current { "true" } else { "false" }}
    on.click={on.choose()}
  >
    // Another tab may change the room while it's listed.
    <canvas
      key={(copy room.floor, room.decor)}
      aria-hidden="true"
      on.mount={await draw_thumbnail(element, room)}
    ></canvas>
    <span class="name">{title}</span>
    children()
  </button>
}

view CardButtons(id: Str, made: Design) {
  name = made.room().name

  <div class="buttons">
    <CopyLink made={made}/>
    <button class="delete" aria-label="Delete {name}" on.click={ask_to_delete(id, name)}>
      <Icon name={icons.trash_2}/>
      if made.is_draft() { "Delete" }
    </button>
  </div>
}

action ask_to_delete(id: Text, name: Text) {
  skip if running

  if await dialog.confirm(
    "Delete “{name}”?",
    detail: "This can't be undone. Any link that's been sent will still work.",
    accept: "Delete",
    is_destructive: true,
  ) {
    shelf.delete(id)
    if play.is_visiting(id) { play.go_home() }
  }
}

fn draw_thumbnail(canvas: HTMLCanvasElement, room: Room) {
  // The canvas has no size until its dialog has opened.
  _ = await Window.next_frame()
  pen = fresh_pen(canvas, layout.width, layout.height) else return
  draw_room(pen, room, 0.0)
}

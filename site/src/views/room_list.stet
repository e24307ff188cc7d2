// The dialog that lists the rooms, in which one is chosen to play, edit or copy.
import icons { Icon }
import widgets/dialog
import widgets/tabs
import ../editor
import ../play { Visit }
import ../rules/design { Design, copy_of }
import ../rules/progress { max_stars }
import ../rules/rooms { Room }
import ../shelf
import ../words
import ./results { Stars }
import ./room_card { Card, CardButtons }

table Section | label: Str {
  party       | "The party"
  mine        | "My rooms"
  friends     | "From friends"
}

fn section_of(visit: Visit) -> Section {
  match visit {
    :party(_) => :party
    :editing(_) | :trying(_) => :mine
    :friend(_) => :friends
  }
}

// The ids of its rooms on the shelf. The party's aren't kept there.
fn shelved_in(section: Section) -> List<Text> {
  match section {
    :party => []
    :mine => shelf.my_ids
    :friends => shelf.gift_ids
  }
}

fn start_building(draft: Design) { editor.open(shelf.make(draft)) }

// Choosing the room that's being played loses nothing.
fn go_to(visit: Visit, room: Room) {
  match visit {
    :editing(id) => editor.open(id)
    else => if visit != play.visit { play.begin(visit, room) }
  }
}

pub view RoomList(on.close) {
  var section = section_of(play.visit)
  var is_copying = false

  <dialog.Dialog class="rooms" aria-label="Choose a room" on.close={on.close()}>
    <header>
      <h2>"{play.total_stars} of {max_stars * rooms.all.size} stars"</h2>
      <button class="ghost icon" aria-label="Close" on.click={on.close()}>
        <Icon name={icons.x}/>
      </button>
    </header>
    <Toolbar section={edit @section} is_copying={edit @is_copying} on.done={on.close()}/>
    <tabs.Panel id="lists">
      if @section == :party {
        <PartyList is_copying={@is_copying} on.done={on.close()}/>
      } else {
        <ShelfList section={@section} is_copying={@is_copying} on.done={on.close()}/>
      }
    </tabs.Panel>
  </dialog.Dialog>
}

view Toolbar(edit section: Section, edit is_copying: Bool, on.done) {
  fn make_room() {
    start_building(Design())
    on.done()
  }

  fn toggle_copying() {
    @is_copying = not @is_copying
    if @is_copying and shelved_in(@section).is_empty() { @section = :party }
  }

  <div class="toolbar">
    <tabs.Tabs
      id="lists"
      aria-label="Lists of rooms"
      items={Section.all}
      selected={@section}
      on.select={@section = value}
    >
      view label(item) { {item.label} }
    </tabs.Tabs>
    <div class="buttons">
      <button on.click={make_room()}><Icon name={icons.plus}/>"New room"</button>
      <button aria-pressed={@is_copying} on.click={toggle_copying()}>
        <Icon name={icons.copy_icon}/>"Copy a room"
      </button>
    </div>
  </div>
  if @is_copying {
    <p class="prompt" role="status">"Choose the room to copy, from any list."</p>
  }
}

view PartyList(is_copying: Bool, on.done) {
  fn choose(index: Int, room: Room) {
    if is_copying { start_building(copy_of(room)) } else { go_to(:party(index), room) }
    on.done()
  }

  <ol>
    for index, room in rooms.all key index {
      <li>
        <Card
          room={room}
          title="{index + 1}. {room.name}"
          is_current={play.visit == :party(index)}
          on.choose={choose(index, room)}
        >
          <Stars count={play.stars_in(room)}/>
        </Card>
      </li>
    }
  </ol>
}

// My rooms or my friends'.
view ShelfList(section: Section, is_copying: Bool, on.done) {
  fn choose(id: Str, made: Design) {
    visit = if section == :mine { Visit.editing(id) } else { Visit.friend(id) }
    if is_copying { start_building(made.as_draft()) } else { go_to(visit, made.room()) }
    on.done()
  }

  ids = shelved_in(section)

  if ids.is_empty() {
    <p class="empty">
      if section == :mine {
        "Make a room with a friend as its guest, and send it to them."
      } else {
        "When you open a friend's link, their room is kept here."
      }
    </p>
  }
  <ol>
    for id in ids {
      gift = shelf.gift(id)
      made = gift?.made else shelf.mine(id) else continue
      room = made.room()
      <li>
        <Card
          room={room}
          title={room.name}
          is_current={play.is_visiting(id)}
          on.choose={choose(id, made)}
        >
          <span class="par">{words.par_or_draft(room)}</span>
          if gift is some(received) { <Stars count={received.stars()}/> }
        </Card>
        <CardButtons id={id} name={room.name} made={made}/>
      </li>
    }
  </ol>
}

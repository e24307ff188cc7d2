// The picture of the room, with a button over each square of its rugs.
import browser
import ../art/brush { Pen }
import ../art/effects { draw_confetti, draw_sparks }
import ../art/guides { draw_arrows, draw_hint }
import ../art/layout
import ../art/scene { draw_setting }
import ../art/sprites { Sprite, draw_sprites, sprites_at_rest, sprites_between }
import ../play
import ../rules/grid { Square }
import ../rules/motion { slide }
import ../rules/sharing { share }
import ../rules/things { Thing }
import ../words
import ./animation { animate }
import ./spot { Spot, square_at_pixel }

// The pointer or the keyboard's focus picks out a square, and a key picks out one of `play.shown`.
type Target = square(Square) | thing(index: Int)

var target: Target? = none

live pointed: Square? = if @target is some(:square(square)) { square } else { none }

// The position that there would be if the balloon were set down on that square.
live preview = preview_at(@pointed)

// The reach that's shown is that of the thing that's pointed at, or else of the one that was
// tapped, or else of the player's balloon.
live inspected =
  thing_at(@target) else play.looked_at else play.shown.first_where(it => it.kind == :own_balloon)

fn preview_at(choice: Square?) -> List<Thing>? {
  square = try choice
  if play.playing is not none or not play.attempt.can_place_at(square) { return none }
  play.attempt.with_balloon_at(square)
}

fn thing_at(choice: Target?) -> Thing? {
  match try choice {
    :square(square) => (@preview else play.shown).first_where(it => it.area.overlaps(square.area()))
    :thing(index) => play.shown.get(index)
  }
}

pub fn current_sprites() -> List<Sprite> {
  replay = play.playing else return sprites_at_rest(play.shown)
  sprites_between(replay.from(), replay.to(), replay.progress)
}

fn draw(pen: Pen, time: F64) {
  source = if play.is_celebrating { none } else { @inspected }
  draw_setting(pen, play.room.floor, play.room.decor, time, source: source)
  if play.notice is some(:hint(:place(move))) { draw_hint(pen, move.square, move.charge, time) }
  draw_sprites(pen, current_sprites(), play.room.decor, play.room.goal, time)
  if @preview is some(things) { draw_preview(pen, things, time) }
  if play.playing is some(replay) and replay.is_spark() {
    draw_sparks(pen, replay.from(), replay.to(), replay.progress)
  }

  if play.is_celebrating { draw_confetti(pen, time) }
}

// Only the first movement is given away, which leaves the rest for the player to work out.
fn draw_preview(pen: Pen, things: [Thing], time: F64) {
  balloon = sprites_at_rest(things[things.size - 1..])
  pen.global_alpha = 0.7
  draw_sprites(pen, balloon, play.room.decor, play.room.goal, time)
  pen.global_alpha = 1.0
  shared = share(things)
  draw_arrows(pen, shared, slide(shared, play.room.floor.furniture), time)
}

// The event may be another element's, as it is when the balloon is dragged here from the cloths.
pub fn square_of(event: PointerEvent) -> Square? { square_at_pixel(event.client_x, event.client_y) }

pub fn aim(event: PointerEvent) {
  @target = square_of(event).map(square => Target.square(square))
}

pub fn stop_aiming() { @target = none }

// Which of the rugs' squares has the focus.
fn focused_spot() -> Int? {
  Window.find(".spot", "").find_where(((_, has_focus)) => has_focus)
}

// Moves the focus forward or back through the squares of the rugs.
pub fn move_focus(steps: Int) {
  next = focused_spot().map(index => index + steps) else 0
  Window.focus_match(".spot", next.floor_mod(play.room.floor.rug_squares().size))
}

// Goes through the charged things, and then back to the square that has the focus.
pub fn show_next_reach() {
  from = if @target is some(:thing(index)) { index + 1 } else { 0 }
  for index, thing in play.shown {
    if index >= from and thing.charge != 0 {
      @target = :thing(index)
      return
    }
  }

  @target = focused_spot().map(index => Target.square(play.room.floor.rug_squares()[index]))
}

fn tap(square: Square?) {
  play.tap(square)

  // What the keys or the focus picked out earlier would hide the tapped thing's reach.
  if play.looked_at is not none { stop_aiming() }
}

pub view Board() {
  <div class="board" on.pointermove={aim(event)} on.pointerleave={stop_aiming()}>
    // This hears the clicks that miss the buttons.
    <div role="presentation" on.click={tap(square_of(event))}>
      <canvas
        id="room"
        role="img"
        aria-label={words.describe_room(play.shown, play.room.floor.furniture)}
        on.mount={await animate(element, layout.width, layout.height, draw)}
      ></canvas>
    </div>
    // A press of Enter has no count of clicks, and is always a placement.
    for square in play.room.floor.rug_squares() key square.name() {
      <Spot
        square={square}
        aria-label="Set the balloon on {square.name()}"
        on.focus={@target = :square(square)}
        on.blur={stop_aiming()}
        on.click={if event.click_count == 0 { play.place(square) } else { tap(square) }}
      />
    }
  </div>
}

// The picture of the room, with a button over each square of its rugs.
import browser
import ../art/brush { Pen }
import ../art/layout { Point, corner_of, square_size, square_under }
import ../art/scene { draw_setting }
import ../art/sprites { Sprite, draw_sprites, sprites_at_rest, sprites_between }
import ../play
import ../rules/grid { Square }
import ../words
import ./animation { animate }

pub fn current_sprites() -> List<Sprite> {
  replay = play.playing else return sprites_at_rest(play.shown)
  sprites_between(replay.from(), replay.to(), replay.progress)
}

fn draw(pen: Pen, time: F64) {
  draw_setting(pen, play.room.floor, play.room_index, time)
  draw_sprites(pen, current_sprites(), play.room_index, play.room.goal, time)
}

fn square_of(event: PointerEvent) -> Square? {
  square_under(Point { x: event.x, y: event.y } * (layout.width / event.width))
}

pub view Board() {
  <div class="board">
    <canvas
      id="room"
      role="img"
      aria-label={words.describe_room(play.shown, play.room.floor.furniture)}
      on.mount={await animate(element, layout.width, layout.height, draw)}
      on.click={if square_of(event) is some(square) { play.place(square) }}
    ></canvas>
    for square in play.room.floor.rug_squares() key square.name() { <Spot square={square}/> }
  </div>
}

view Spot(square: Square) {
  corner = corner_of(square.area())

  <button
    class="spot"
    aria-label="Set the balloon on {square.name()}"
    style.left="{100.0 * corner.x / layout.width}%"
    style.top="{100.0 * corner.y / layout.height}%"
    style.width="{100.0 * square_size / layout.width}%"
    on.click={play.place(square)}
  ></button>
}

import browser
import ./art/brush { fresh_pen }
import ./art/layout
import ./art/scene
import ./art/sprites { draw_sprites, sprites_at_rest }
import ./rules/rooms

fn paint(canvas: HTMLCanvasElement) {
  pen = fresh_pen(canvas, layout.width, layout.height) else return
  room = rooms.all[0]
  scene.draw_setting(pen, room.floor, 0, 0.0)
  draw_sprites(pen, sprites_at_rest(room.floor.things), 0, room.goal, 0.0)
}

view Page() {
  <canvas
    id="room"
    style.width="784px"
    role="img"
    aria-label="The room"
    on.mount={paint(element)}
  ></canvas>
}

import browser
import ./art/brush { fresh_pen }
import ./art/layout
import ./art/scene
import ./rules/rooms

fn paint(canvas: HTMLCanvasElement) {
  pen = fresh_pen(canvas, layout.width, layout.height) else return
  scene.draw_setting(pen, rooms.all[0].floor, 0, 0.0)
}

view Page() {
  <canvas
    id="room"
    style.width="784px"
    role="img"
    aria-label="The room"
    on.mount={paint(element)}
  ></canvas>
}

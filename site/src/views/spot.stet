// Where the squares of a room's picture are on the screen, in play and in the editor.
import browser
import ../art/layout { Point, corner_of, square_size, square_under }
import ../rules/grid { Square }

// These are measured from the top left corner of the window.
pub fn square_at_pixel(x: F64, y: F64) -> Square? {
  bounds = document.element("canvas#room").get_bounding_client_rect()
  offset = Point { x: x - bounds.x, y: y - bounds.y }
  square_under(offset * (layout.width / bounds.width))
}

// A button that lies over a square of the picture.
pub view Spot(square: Square, ...button) {
  corner = corner_of(square.area())

  <button
    class="spot"
    style.left="{100.0 * corner.x / layout.width}%"
    style.top="{100.0 * corner.y / layout.height}%"
    style.width="{100.0 * square_size / layout.width}%"
    ...
  ></button>
}

// A sprite is a thing as it's drawn, which may be partway from one position to the next.
import browser
import ../rules/things { Kind, Thing }
import ./brush { Pen, at, shadow }
import ./charges { draw_badge }
import ./guest { draw_guest }
import ./layout { Point, center_of, size_of }
import ./props

// `frizz` is the size of the charge, which changes smoothly so that hair and fur don't jump.
pub data Sprite { kind: Kind, center: Point, size: Point, charge: Int, frizz: F64 }

pub fn sprites_between(from: [Thing], to: [Thing], progress: F64) -> List<Sprite> {
  List.filled_by(from.size, i => Sprite {
    kind: from[i].kind,
    center: center_of(from[i].area) * (1.0 - progress) + center_of(to[i].area) * progress,
    size: size_of(from[i].area),
    charge: if progress < 0.5 { from[i].charge } else { to[i].charge },
    frizz: F64(from[i].charge.abs()) + F64(to[i].charge.abs() - from[i].charge.abs()) * progress,
  })
}

pub fn sprites_at_rest(things: [Thing]) -> List<Sprite> { sprites_between(things, things, 0.0) }

pub fn Sprite.hair_raised(self, goal: Int) -> F64 { min(@frizz / F64(goal), 1.0) }

pub fn draw_sprites(pen: Pen, sprites: [Sprite], decor: Int, goal: Int, time: F64) {
  for sprite in sprites.sorted_by(it => (it.kind.floats, it.center.y.to_int_clamped())) {
    at(pen, sprite.center.x, sprite.center.y, () => draw_sprite(pen, sprite, decor, goal, time))
  }

  for sprite in sprites {
    if sprite.charge != 0 {
      draw_badge(pen, sprite.center.x + 19.0, sprite.center.y + 25.0, sprite.charge)
    }
  }
}

fn draw_sprite(pen: Pen, sprite: Sprite, decor: Int, goal: Int, time: F64) {
  // Things wobble as they travel, and tremble while they're charged.
  travel = (sprite.center.x + sprite.center.y) / 30.0
  tremble = 0.012 * sprite.frizz * (time * 14.0).sin()
  match sprite.kind {
    :scrap => props.draw_scrap(pen, 0.25 * travel.sin() + tremble)
    :ribbon => props.draw_ribbon(pen, sprite.size, travel + 3.0 * tremble)
    :balloon => {
      shadow(pen, 0.0, 33.0, 16.0)
      pen.translate(0, 2.5 * (time * 1.8 + travel).sin() - 4.0)
      props.draw_balloon(pen, balloon_color(sprite.charge), time)
    }
    :own_balloon => props.draw_own_balloon(pen, time)
    :guest => draw_guest(pen, decor, sprite.hair_raised(goal), time)
    :cat => props.draw_cat(pen, sprite.frizz, time)
    :radiator => props.draw_radiator(pen, sprite.size)
  }
}

fn balloon_color(charge: Int) -> Text {
  if charge < 0 { "#6fb0ff" } else if charge > 0 { "#ff7b78" } else { "#cfc2de" }
}

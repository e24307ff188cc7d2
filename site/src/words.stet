// The sentences that the page says about a game.
import ./rules/grid { Area, Square }
import ./rules/furniture { Furniture }
import ./rules/game { Game, Refusal }
import ./rules/hints { Hint }
import ./rules/rooms { Room }
import ./rules/things { Thing, max_charge }

// Something to tell the player about the last thing that they did.
pub type Notice =
  | refused(Refusal)
  | balloon_is_full
  | hint(Hint)
  | draft_has_no_hints
  | damaged_link

pub fn signed(charge: Int) -> Text {
  if charge < 0 { "−{-charge}" } else if charge > 0 { "+{charge}" } else { "0" }
}

pub fn par_or_draft(room: Room) -> Text {
  if room.is_draft() { "Draft" } else { "Par {room.par()}" }
}

pub fn area_name(area: Area) -> Text {
  first = Square { x: area.x, y: area.y }
  last = Square { x: area.x + area.width - 1, y: area.y + area.height - 1 }
  if first == last { first.name() } else { "{first.name()} to {last.name()}" }
}

pub fn describe(thing: Thing) -> Text {
  charge = if thing.charge == 0 { "" } else { " with {signed(thing.charge)}" }
  "{thing.kind.label} on {area_name(thing.area)}{charge}"
}

pub fn describe_room(things: [Thing], furniture: [Furniture]) -> Text {
  furnishings = furniture.map(it => "{it.style.label} on {area_name(it.area)}")
  (things.map(describe) + furnishings).join("; ")
}

pub fn status(room: Room, game: Game, notice: Notice?, looked_at: Thing?) -> Text {
  if game.is_won() { return "{room.guest}'s hair is standing on end!" }
  match notice {
    some(:refused(:off_the_rug)) => "No sneaking closer! The balloon has to go on a purple rug."
    some(:refused(:taken)) => "Something is on that square already."
    some(:refused(:nothing_stirs)) if game.balloon_charge == 0 =>
      "Nothing stirs, so that one's free. Rub the balloon first."
    some(:refused(:nothing_stirs)) =>
      "Nothing stirs, so that one's free. Try another square, or another charge."
    some(:balloon_is_full) =>
      "The balloon can't hold more than {max_charge}. Set it on a purple rug."
    some(:hint(:place(move))) =>
      "Hint: rub the balloon to {signed(move.charge)}, and set it on {move.square.name()}."
    some(:hint(:undo(count))) => {
      placements = count.with_noun("placement", "placements")
      "Hint: the way I know goes differently. Undo {placements} and ask again."
    }
    some(:draft_has_no_hints) => "A draft has no hints. They'll follow your own win."
    some(:damaged_link) =>
      "That link is damaged, so its room can't be opened. Ask your friend to send it again."
    some(:refused(:already_won)) | none => looked_at.map(introduce) else next_step(game)
  }
}

fn introduce(thing: Thing) -> Text {
  if thing.charge == 0 { return "The {describe(thing)} has no charge." }
  article = if thing.kind.is_loose { "a" } else { "the" }
  "That's {article} {describe(thing)}, which reaches {reach(thing.charge)}."
}

fn reach(charge: Int) -> Text { charge.abs().with_noun("square", "squares") }

fn next_step(game: Game) -> Text {
  if game.balloon_square is not none {
    return "Not enough yet. Rub the balloon again, move it, or undo."
  }

  if game.balloon_charge == 0 {
    return "Drag the yellow balloon back and forth on the wool or the plastic to charge it."
  }

  "A charge of {signed(game.balloon_charge)} reaches {reach(game.balloon_charge)}. Rub some more, or set the balloon on a purple rug."
}

expect describe(Thing { kind: :cat, area: Area { x: 1, y: 4 } }) == "cat on B5"

expect describe(Thing { kind: :ribbon, area: Area { x: 3, y: 2, height: 3 }, charge: -2 })
  == "ribbon on D3 to D5 with −2"

expect introduce(Thing { kind: :cat, area: Area { x: 1, y: 4 }, charge: -1 })
  == "That's the cat on B5 with −1, which reaches 1 square."

// The sentences that the page says about a room that's being built.
import ./editor { Tool }
import ./rules/design { Edit, Need, max_name_length }
import ./rules/grid { Square }
import ./rules/pieces { Piece, Shape }
import ./rules/plan { Misfit, max_rugs, max_things }
import ./words { area_name, describe }

pub const name_rule = "A name has to have 1 to {max_name_length} characters."
pub const same_either_way = "The room is the same either way round."

pub fn describe_piece(piece: Piece) -> Text {
  piece.thing().map(describe) else "{piece.shape.label} on {area_name(piece.area())}"
}

pub fn shape_name(shape: Shape) -> Text {
  if shape.kind != :ribbon and shape.style != :sofa { return shape.label }
  if shape.height > 1 {
    "{shape.label}, {shape.height} down"
  } else {
    "{shape.label}, {shape.width} across"
  }
}

pub fn instruction(tool: Tool) -> Text {
  match tool {
    :move => "Drag a piece, or choose it and then its new square."
    :remove => "Choose a piece to remove."
    :add(shape) if shape.width * shape.height > 1 =>
      "Choose the top left square for the {shape_name(shape)}."
    :add(shape) => "Choose a square for the {shape.label}."
  }
}

pub fn refusal(misfit: Misfit) -> Text {
  match misfit {
    :off_the_floor => "That would leave the floor."
    :in_the_way(other) => "That would overlap the {describe_piece(other)}."
    :second_guest => "A room can have only one guest."
    :too_many_things =>
      "A room can have only {max_things} things, counting the guest but no furniture."
    :too_much_rug => "A room can have only {max_rugs} squares of rug."
  }
}

pub fn holding(piece: Piece) -> Text { "Where should the {describe_piece(piece)} go?" }

pub fn nothing_on(square: Square) -> Text { "There's nothing on {square.name()}." }

pub fn edited(change: Edit, has_lost_par: Bool) -> Text {
  deed = match change {
    :add(piece) => "Added the {describe_piece(piece)}."
    :move(_, to) => "Moved it to {to.name()}."
    :remove(piece) => "Removed the {describe_piece(piece)}."
    :flip if has_lost_par => "Flipped, but charge now splits another way and spoils your win."
    :flip => "Flipped the room from left to right."
    :set_goal(goal) => "The goal is now {goal}."
    :name_room(_) | :name_guest(_) => "Renamed."
  }

  if has_lost_par { "{deed} It's a draft again, unless you undo that." } else { deed }
}

pub fn undone(has_lost_par: Bool) -> Text {
  if has_lost_par { "Undone. That changed the room, so it's a draft again." } else { "Undone." }
}

pub fn needs(need: Need) -> Text {
  missing = match need {
    :guest => "a guest"
    :rug => "a rug"
    :guest_and_rug => "a guest and a rug"
  }

  "It needs {missing} before you can try it."
}

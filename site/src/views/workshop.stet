// The screen on which a room is built.
import browser
import icons { Icon }
import ../art/brush { fresh_pen }
import ../art/building { draw_sample, sample_height, sample_width }
import ../editor { Tool }
import ../editor_words { shape_name }
import ../rules/design { Design }
import ../rules/grid { Square }
import ../rules/pieces { Piece, Shape }
import ../rules/things { max_charge }
import ../words { par_or_draft, signed }
import ./plan_board { PlanBoard }
import ./sending { CopyLink }

pub view Workshop(made: Design) {
  <main class="workshop">
    <Details made={made}/>
    <div class="stage">
      <PlanBoard made={made}/>
      <p id="status" role="status">{editor.status}</p>
    </div>
    <div class="controls">
      <Palette decor={made.room().decor}/>
      <div class="buttons">
        <button disabled={not editor.can_undo} on.click={editor.take_back()}>
          <Icon name={icons.undo_2}/>"Undo"
        </button>
        <button on.click={editor.apply(:flip)}><Icon name={icons.flip_vertical_2}/>"Flip"</button>
        <button class="primary" on.click={editor.try_it()}>
          <Icon name={icons.play}/>"Try it"
        </button>
        <CopyLink made={made} keeps_place={true}/>
      </div>
    </div>
  </main>
}

view Details(made: Design) {
  room = made.room()

  <section class="details panel">
    <NameField label="Room's name" name={room.name} is_guest={false}/>
    <p class="standing" class.finished={not made.is_draft()}>{par_or_draft(room)}</p>
    <NameField label="Guest's name" name={room.guest} is_guest={true}/>
    <label>
      "Goal"
      <select value={made.goal} on.change={editor.apply(:set_goal(value))}>
        for goal in 1..=max_charge { <option value={goal}>"{goal}"</option> }
      </select>
    </label>
  </section>
}

// The whole of what's typed is one edit, which is made at Enter or when the field is left.
view NameField(label: Str, name: Str, is_guest: Bool) {
  var typed: Text? = none

  fn finish() {
    if @typed is some(text) { editor.rename(text, is_guest) }
    @typed = none
  }

  <label>
    {label}
    <input
      autocomplete="off"
      value={@typed else name}
      on.input={
        @typed = value
        editor.check_name(value)
      }
      on.change={finish()}
      on.blur={finish()}
    />
  </label>
}

view Palette(decor: Int) {
  <section class="panel">
    <div
      class="tools"
      role="group"
      aria-label="Pieces and tools"
      on.keydown={if event.key.starts_with("Arrow") { event.stop_propagation() }}
    >
      for index, tool in editor.tools key index {
        <label class="tool">
          <input
            type="radio"
            name="tool"
            aria-label={tool_name(tool)}
            checked={tool == editor.tool}
            on.change={editor.choose_tool(tool)}
          />
          match tool {
            :move => { <Icon name={icons.move}/>"Move" }
            :remove => { <Icon name={icons.eraser}/>"Remove" }
            :add(shape) => { <Sample shape={shape} decor={decor}/>{caption(shape)} }
          }
        </label>
      }
      <label class="balloon-charge">
        "Balloon's charge"
        <select value={editor.balloon_charge} on.change={editor.set_balloon_charge(value)}>
          for charge in -max_charge..=max_charge {
            <option value={charge}>{signed(charge)}</option>
          }
        </select>
      </label>
    </div>
  </section>
}

fn tool_name(tool: Tool) -> Text {
  match tool {
    :move => "Move"
    :remove => "Remove"
    :add(shape) => "Add a {shape_name(shape)}"
  }
}

table caption(shape: Shape) -> Str {
  :guest                             => "Guest"
  :rug                               => "Rug"
  :scrap                             => "Scrap"
  :balloon                           => "Balloon"
  :cat                               => "Cat"
  :radiator                          => "Radiator"
  :ribbon_2_across or :ribbon_2_down => "Ribbon 2"
  :ribbon_3_across or :ribbon_3_down => "Ribbon 3"
  :present                           => "Present"
  :sofa_2                            => "Sofa 2"
  :sofa_3                            => "Sofa 3"
  :party_table                       => "Table"
}

view Sample(shape: Shape, decor: Int) {
  piece = editor.new_piece(shape, Square { x: 0, y: 0 }) else return

  <canvas
    key={(piece, decor)}
    aria-hidden="true"
    on.mount={await keep_drawn(element, piece, decor)}
  ></canvas>
}

fn keep_drawn(canvas: HTMLCanvasElement, piece: Piece, decor: Int) {
  loop {
    if fresh_pen(canvas, sample_width, sample_height) is some(pen) {
      draw_sample(pen, piece, decor)
    }

    await Window.wait_for(["resize"])
  }
}

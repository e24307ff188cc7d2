import icons { Icon }
import widgets/dialog
import widgets/shortcuts
import ../editor_keys
import ../keys
import ../play
import ../rules/design { max_par }
import ../rules/things { max_charge }

pub view Help(on.close) {
  <dialog.Dialog class="help" aria-label="The rules" on.close={on.close()}>
    <header>
      <h2>"How to play"</h2>
      <button class="ghost icon" aria-label="Close" on.click={on.close()}>
        <Icon name={icons.x}/>
      </button>
    </header>
    if play.visit is :editing(_) { <BuildingHelp/> }
    <p>
      "Get enough charge to the guest to make their hair stand up. Either sign will do. "
      "Winning in par earns three stars."
    </p>
    <div class="rules">
      <Rule title="Rub, then place">
        "Wool makes your balloon negative and plastic makes it positive, up to {max_charge} units. "
        "Set it on a purple rug, and watch."
      </Rule>
      <Rule title="Push and pull">
        "Anything that's charged pushes like charges along its row and column, "
        "and pulls opposite or uncharged things in."
      </Rule>
      <Rule title="Reach">
        "A charge of 5 reaches 5 squares, through anything, and weakens as it goes. "
        "Tap a thing, or point at it, to see its reach."
      </Rule>
      <Rule title="Touch">
        "Things that are side by side split their charge as evenly as whole units allow. "
        "The radiator takes it all."
      </Rule>
      <Rule title="What moves">
        "Scraps and ribbons slide, and stray balloons float over furniture. "
        "Your balloon, the guest and the cat stay put."
      </Rule>
      <Rule title="All at once">
        "Forces add up, and each thing follows the stronger of its row and column. "
        "If two want a square, the harder push wins. In a tie, they stay."
      </Rule>
    </div>
    <h3>"Keys"</h3>
    <shortcuts.Sheet commands={keys.commands}/>
    <p>"Enter sets the balloon on the square that you've chosen."</p>
  </dialog.Dialog>
}

view BuildingHelp() {
  <h3>"Making a room"</h3>
  <p>
    "Choose a piece and then a square, or drag a piece to move it. "
    "Flip mirrors the floor from left to right. "
    "Win the room in {max_par} placements or fewer, and it gets a par and a link to send."
  </p>
  <shortcuts.Sheet commands={editor_keys.commands}/>
  <p>"Enter puts the piece on the square that you've chosen."</p>
  <h3>"Playing it"</h3>
}

view Rule(title: Str, children: view()) {
  <div><h3>{title}</h3><p>children()</p></div>
}

// Copying a finished room's link, which is also shown in case the browser refuses.
import browser
import icons { Icon }
import widgets/dialog
import ../rules/design { Design }
import ../rules/link { to_fragment }

data Sent { room_name: Text, link: Text, is_copied: Bool? = none }

var sent: Sent? = none

action copy_link(made: Design) {
  restart if running

  address = "{window.origin}{window.location.pathname}#{to_fragment(made)}"
  @sent = Sent { room_name: made.room().name, link: address }
  is_copied = await Clipboard.write(address)
  if edit @sent is some(shown) { shown.is_copied = is_copied }
}

// A draft has no link. With `keeps_place`, it leaves a gap, so that other buttons don't shift.
pub view CopyLink(made: Design, keeps_place: Bool = false, ...button) {
  if keeps_place or not made.is_draft() {
    <button class.unseen={made.is_draft()} on.click={copy_link(made)} ...>
      <Icon name={icons.link}/>"Copy link"
    </button>
  }
}

pub view LinkDialog() {
  shown = @sent else return

  <dialog.Dialog class="link-dialog" aria-label="The room's link" on.close={@sent = none}>
    <h2>{shown.room_name}</h2>
    <p role="status">
      match shown.is_copied {
        some(true) => "The link is copied. Paste it into a message to your friend."
        some(false) => "This browser wouldn't copy the link. Copy it from here."
        none => "Here's the link."
      }
    </p>
    <input
      id="link"
      aria-label="Link"
      readonly
      autofocus
      value={shown.link}
      on.focus={document.element("input#link").select()}
    />
    <button class="primary" on.click={@sent = none}>"Done"</button>
  </dialog.Dialog>
}

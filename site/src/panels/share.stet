// A link that gives a friend the very same field.
import browser
import icons { Icon }
import widgets/toasts
import ../rules/links { Pitch }

action copy_link(pitch: Pitch) {
  skip if running

  link = "{window.location.origin}{window.location.pathname}{pitch.query()}"
  if await Clipboard.write(link) {
    toasts.show("Link copied. Whoever opens it walks this same field.", kind: :success)
  } else {
    toasts.show("This browser wouldn’t copy it. The link is {link}", kind: :warning, duration: 20s)
  }
}

pub view ShareButton(pitch: Pitch) {
  <button class="ghost small" on.click={copy_link(pitch)}>
    <Icon name={icons.link}/>"Dare a friend"
  </button>
}

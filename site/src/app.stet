import widgets/toasts
import ./panels/evening { Evening }
import ./panels/morning { Morning }
import ./panels/night { NightPanel }
import ./rules/steering { steers }
import ./session
import ./stage { Stage }

// Between walks, the arrow keys and Space are left to scroll the page and press its buttons.
live is_night = session.phase is some(phase) and phase != :morning

fn hear_key(event: KeyEvent) {
  // A Mac doesn't report a key that's let go while Command is down.
  if event.meta { session.let_go() }
  if not @is_night or event.ctrl or event.meta or event.alt { return }
  if steers(event.code) {
    event.prevent_default()
    session.press_key(event.code)
  } else if event.code == "Space" {
    event.prevent_default()
    if not event.repeat { session.step_high() }
  }
}

view Page() {
  <main
    class="game {if session.morning is none { "dark" } else { "light" }}"
    on.keydown={hear_key(event)}
    on.keyup={session.release_key(event.code)}
  >
    <header>
      <h1>"Back to the Tent"</h1>
    </header>
    <Stage/>
    <Panel/>
    <toasts.ToastList/>
  </main>
}

view Panel() {
  if session.game is some(game) {
    if session.morning is some(review) {
      <Morning game={game} review={review}/>
    } else {
      <NightPanel game={game}/>
    }
  } else {
    <Evening/>
  }
}

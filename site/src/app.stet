import icons { Icon }
import widgets/floating
import widgets/shortcuts
import widgets/toasts
import widgets/tooltips
import ./paint/memory { draw_answers }
import ./paint/morning as daylight
import ./paint/scenery { Scenery }
import ./paint/tents { draw_ropes, draw_tent }
import ./panels/evening { Evening }
import ./panels/morning { Morning }
import ./panels/night { NightPanel }
import ./panels/question { QuestionPanel }
import ./rules/answers { measure }
import ./rules/game { Game }
import ./rules/steering { steers }
import ./session
import ./sound
import ./stage { Stage }
import ./tonight

// No handler on any screen can go round tonight.stet, where it's proved that a night keeps its
// field until the morning.
claim never uses Game.new except [tonight.begin]

// Time passes only in the loop that paints each frame.
claim never uses tonight.advance except [stage.animate]

// While the light is on, none passes if the picture is gone.
claim before tonight.advance(_, _) {
  if tonight.game is some(game) and game.phase is :sweeping | :flickering {
    stage.picture == :whole
  }
}

// Once a game has begun, the only field that's ever painted is its own, and never in the dark.
claim before Scenery.draw(_, _, layout, _) {
  if tonight.game is some(game) { game.is_on_show() and identical(layout, game.walk.layout) }
}

claim before daylight.draw_morning(_, _, walk, _, _) {
  tonight.game is some(game) and game.phase == :morning and identical(walk, game.walk)
}

// No answer is measured, or put on the map, until the questions are over.
claim never uses measure except [Game.answers]

claim before daylight.draw_memory(_, _, layout, _) {
  tonight.game is some(game) and game.phase == :morning and identical(layout, game.walk.layout)
}

claim never uses draw_answers except [daylight.draw_memory]
claim never uses draw_tent except [Scenery.draw]
claim never uses draw_ropes except [Scenery.draw, daylight.draw_morning]

// Between walks, the arrow keys and Space are left to scroll the page and press its buttons.
live is_night = tonight.phase is some(phase) and phase != :morning

type Command = see_enough | step_high | confirm | skip | start | toggle_sound

const sound_command = shortcuts.Command { id: Command.toggle_sound, label: "Sound", keys: "m" }

// The arrow keys work while Shift is down, so Space and Enter have to work then too.
live commands: List<shortcuts.Command<Command>> = if tonight.is_asking {
  [
    shortcuts.Command { id: Command.confirm, label: "That's where", keys: "enter" },
    shortcuts.Command { id: Command.confirm, label: "That's where", keys: "shift+enter" },
    shortcuts.Command { id: Command.skip, label: "Skip to morning", keys: "escape" },
    sound_command,
  ]
} else if @is_night {
  [
    shortcuts.Command { id: Command.see_enough, label: "I've seen enough", keys: "f" },
    shortcuts.Command { id: Command.step_high, label: "Step high", keys: "space" },
    shortcuts.Command { id: Command.step_high, label: "Step high", keys: "shift+space" },
    sound_command,
  ]
} else {
  [
    shortcuts.Command { id: Command.start, label: "Switch on the flashlight", keys: "f" },
    sound_command,
  ]
}

var listener = shortcuts.Listener()

fn hear_key(event: KeyEvent) {
  if @listener.press(event, @commands) is some(command) {
    if not event.repeat { run(command) }
  } else if event.meta {
    session.let_go(:command_key)
  } else if @is_night and steers(event.code) and not event.ctrl and not event.alt {
    event.prevent_default()
    session.press_key(event.code, event.repeat)
  } else if tonight.is_asking and (event.code == "Space" or event.key == "Enter") {
    // These would press whichever button has the focus.
    event.prevent_default()
  }
}

fn run(command: Command) {
  match command {
    :see_enough => tonight.see_enough()
    :step_high => tonight.step_high()
    :confirm => session.reply(:confirm)
    :skip => session.reply(:skip)
    :start => session.start()
    :toggle_sound => sound.toggle()
  }
}

view Page() {
  <main
    class="game {if session.morning is none { "dark" } else { "light" }}"
    on.keydown={hear_key(event)}
    on.keyup={session.release_key(event.code)}
  >
    <header>
      <h1>"Back to the Tent"</h1>
      <button
        class="ghost icon"
        aria-label={if sound.is_muted.value { "Turn the sound on" } else { "Turn the sound off" }}
        data-tip="Sound"
        data-tip-keys="M"
        on.click={sound.toggle()}
      >
        <Icon name={if sound.is_muted.value { icons.volume_x } else { icons.volume_2 }}/>
      </button>
    </header>
    <Stage/>
    <Panel/>
    // Nothing may float over the field during a night, since it could hide a rope.
    if not @is_night { <toasts.ToastList/> }
    <tooltips.Tooltips placement={floating.Placement { side: :left, align: :center }}/>
  </main>
}

view Panel() {
  if tonight.game is some(game) {
    if session.morning is some(review) {
      <Morning game={game} review={review}/>
    } else if game.phase == :recalling {
      <QuestionPanel quiz={game.quiz}/>
    } else {
      <NightPanel game={game}/>
    }
  } else {
    <Evening/>
  }
}

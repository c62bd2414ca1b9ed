// The panel during a walk. It shows nothing about where anything is.
import icons { Icon }
import widgets/shortcuts { KeyCaps }
import ../rules/game { Game }
import ../tonight
import ./sleepers { Sleepers }

pub view NightPanel(game: Game) {
  live left = game.walk.high_steps_left()
  live is_dark = game.phase == :dark

  <section class="panel">
    <div class="allowance">
      <h2>"{game.night.title} night"</h2>
      <p id="high-steps-left">"{@left.with_noun("high step", "high steps")} left"</p>
      // This has a place of its own, so that a second or a late press can't land on Step high.
      if game.phase == :fumbling or game.phase.is_light_on() {
        <InstantButton
          class="seen-enough"
          aria-label="I've seen enough"
          disabled={game.phase == :fumbling}
          on.press={tonight.see_enough()}
        >
          "I've seen enough" <KeyCaps keys="f"/>
        </InstantButton>
      }
      <div class="pips" aria-hidden="true">
        for n in 0..game.walk.allowance {
          <span class.spent={n >= @left}><Icon name={icons.footprints}/></span>
        }
      </div>
    </div>
    // This isn't disabled when the high steps run out, because a disabled button that has the focus
    // can swallow the arrow keys.
    <InstantButton
      class="primary big step-high"
      aria-label="Step high"
      class.spent={@left == 0}
      disabled={not @is_dark}
      on.press={tonight.step_high()}
    >
      "Step high" <KeyCaps keys="space"/>
    </InstantButton>
    <Sleepers walk={game.walk}/>
    <button class="ghost" disabled={not @is_dark} on.click={tonight.give_up()}>
      "Give up and sleep on the grass"
    </button>
  </section>
}

// It acts as it's pressed, since one finger may be on the field, and a second finger makes no
// click. A click with no count comes from a keyboard or a screen reader.
view InstantButton(children: view(), on.press, ...button) {
  <button
    on.pointerdown={if event.button == 0 { on.press() }}
    on.click={if event.click_count == 0 { on.press() }}
    ...
  >
    children()
  </button>
}

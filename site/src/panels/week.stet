// Choosing a night, and setting off.
import icons { Icon }
import widgets/shortcuts { KeyCaps }
import ../rules/nights { Night }
import ../session
import ./stars { StarRow }

pub view Week(takes_focus: Bool) {
  live night = session.chosen_night
  live seconds = F64(@night.battery) / 1000.0

  <div class="week">
    <div class="nights" role="group" aria-label="Night">
      for each_night in Night.all {
        <button
          class="plain"
          aria-label={each_night.title}
          aria-pressed={each_night == @night}
          on.click={session.choose(each_night)}
        >
          {each_night.title[..3]}
          <StarRow stars={session.logbook.value.stars_on(each_night)}/>
        </button>
      }
    </div>
    <p>
      <span id="forecast">
        "{@night.title}: {@night.tent_count()} tents, {@seconds} s of light"
      </span>
      <span id="total-stars">
        "{session.logbook.value.total_stars()} of {3 * Night.all.size} stars"
      </span>
    </p>
    <button
      class="primary big"
      aria-label="Switch on the flashlight"
      autofocus={takes_focus}
      on.click={session.start()}
    >
      <Icon name={icons.flashlight}/>"Switch on the flashlight" <KeyCaps keys="f"/>
    </button>
  </div>
}

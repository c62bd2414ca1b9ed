// The morning's report, which is also the key to the map.
import ../rules/game { Game }
import ../rules/review { Review }
import ../rules/verdict { drift_of, stars_for }
import ../rules/wording { error_tag, habit, headline, memory_headline, memory_story, story }
import ../session { Overlay }
import ./share { ShareButton }
import ./stars { StarRow }
import ./week { Week }

// The gauge runs this many centimeters each way, and a larger error's dot sits at its end.
const gauge_reach = 200

pub view Morning(game: Game, review: Review) {
  live stars = stars_for(game.walk, review)

  <section class="panel">
    // The focus comes here and not to a button, which a late press of Space would set off.
    <div class="verdict" tabindex="-1" autofocus>
      <p class="eyebrow">"After {game.night.title} night" <StarRow stars={@stars}/></p>
      <h2>{headline(@stars)}</h2>
      <p id="story">{story(game.walk, review)}</p>
    </div>
    <ul class="tally">
      <li class="trip">{review.trips.size.with_noun("trip", "trips")}</li>
      <li class="near-miss">{review.near_misses.size.with_noun("near miss", "near misses")}</li>
      <li class="cleared">
        {(review.high_steps.size - review.needless_count()).with_noun(
          "good high step",
          "good high steps",
        )}
      </li>
      <li class="needless">
        {review.needless_count().with_noun("needless high step", "needless high steps")}
      </li>
    </ul>
    <Memory errors={session.answers.map(answer => Int(answer.error()))}/>
    <div class="extras">
      if not session.answers.is_empty() {
        <MapSwitch overlay={:answers} label="Show what I remembered"/>
      }
      <MapSwitch overlay={:route} label="Show a clean route"/>
      if session.latest_pitch is some(pitch) { <ShareButton pitch={pitch}/> }
    </div>
    <Week takes_focus={false}/>
  </section>
}

view MapSwitch(overlay: Overlay, label: Str) {
  <label>
    <input
      type="checkbox"
      role="switch"
      checked={session.overlay == overlay}
      on.change={session.show(overlay, checked)}
    />
    {label}
  </label>
}

view Memory(errors: List<Int>) {
  <div class="memory">
    <h3>{memory_headline(drift_of(errors))}</h3>
    <p>{memory_story(errors)}</p>
    if not errors.is_empty() {
      <div class="gauge" aria-hidden="true">
        for n, error in errors key n {
          <i style.left="{50 - error.clamp(-gauge_reach, gauge_reach) * 50 / gauge_reach}%"></i>
        }
      </div>
      <div class="gauge-words" aria-hidden="true">
        <span>"closer"</span><span>"the real spot"</span><span>"further"</span>
      </div>
      <small id="errors">"Line by line: {errors.map(error_tag).join(", ")}."</small>
    }
    if session.logbook.value.errors.size > errors.size
        and habit(session.logbook.value.errors.map(it => Int(it))) is some(words) {
      <small id="habit">{words}</small>
    }
  </div>
}

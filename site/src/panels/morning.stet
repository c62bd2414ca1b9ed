// The morning's report, which is also the key to the map.
import ../rules/game { Game }
import ../rules/review { Review }
import ../rules/verdict { drift_of, stars_for }
import ../rules/wording { habit, headline, memory_headline, memory_story, story }
import ../session
import ./share { ShareButton }
import ./stars { StarRow }
import ./week { Week }

// The gauge runs this many centimeters each way.
const gauge_reach = 200

pub view Morning(game: Game, review: Review) {
  live stars = stars_for(game.walk, review)

  <section class="panel">
    // The focus comes here and not to a button, which a late press of Space would set off.
    <div class="verdict" tabindex="-1" autofocus>
      <p class="eyebrow">"After {game.night.title} night" <StarRow stars={@stars}/></p>
      <h2>{headline(@stars)}</h2>
      <p id="story">{story(game.walk, review)}</p>
    </div>
    <ul class="tally">
      <li class="trip">{review.trips.size.with_noun("trip", "trips")}</li>
      <li class="near-miss">{review.near_misses.size.with_noun("near miss", "near misses")}</li>
      <li class="cleared">
        {(review.high_steps.size - review.needless_count()).with_noun(
          "good high step",
          "good high steps",
        )}
      </li>
      <li class="needless">
        {review.needless_count().with_noun("needless high step", "needless high steps")}
      </li>
    </ul>
    <Memory creeps={review.creeps()}/>
    <div class="extras">
      <label>
        <input
          type="checkbox"
          role="switch"
          checked={session.shows_route}
          on.change={session.show_route(checked)}
        />
        "Show a clean route"
      </label>
      if session.latest_pitch is some(pitch) { <ShareButton pitch={pitch}/> }
    </div>
    <Week takes_focus={false}/>
  </section>
}

view Memory(creeps: List<Int>) {
  live drift = drift_of(creeps)

  <div class="memory">
    <h3>{memory_headline(@drift)}</h3>
    <p>{memory_story(@drift)}</p>
    if not creeps.is_empty() {
      <div class="gauge" aria-hidden="true">
        for n, creep in creeps key n { <i style.left="{50 - creep * 50 / gauge_reach}%"></i> }
      </div>
      <div class="gauge-words" aria-hidden="true">
        <span>"closer"</span><span>"the real rope"</span><span>"further"</span>
      </div>
    }
    if session.logbook.value.creeps.size > creeps.size
        and habit(session.logbook.value.creeps.map(it => Int(it))) is some(words) {
      <small id="habit">{words}</small>
    }
  </div>
}

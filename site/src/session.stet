// The page's state, apart from the game in tonight.stet, and everything that can change it.
import router
import storage
import ./rules/answers { Answer }
import ./rules/game { Cue, Game }
import ./rules/geometry { Point }
import ./rules/links { Pitch }
import ./rules/logbook { Logbook }
import ./rules/nights { Night }
import ./rules/quiz { Reply }
import ./rules/remarks { Remark, remark_on }
import ./rules/review { Review, review }
import ./rules/steering { Interruption, Steering, nudge_of }
import ./rules/sweep { Milliseconds }
import ./rules/verdict { stars_for }
import ./rules/walk { Walk }
import ./sound
import ./tonight

pub live logbook = storage.slot("logbook", Logbook {})

// The campsite that a friend's link named, until a night has been played.
var invitation = Pitch.read(router.query("night") else "", router.query("pitch") else "")

pub var chosen_night = @invitation?.night else @logbook.value.night_to_play()

// It only applies while its own night is the chosen one.
pub live dare = if @invitation?.night == some(@chosen_night) { @invitation } else { none }

// This is what the game was made from, for sharing.
pub var latest_pitch: Pitch? = none

// These are worked out once, at sunrise.
pub var morning: Review? = none
pub var answers: List<Answer> = []

tested claim (@morning is not none) == (tonight.phase == some(:morning))

// What the morning's map has on it.
pub type Overlay = walk | route | answers

pub var overlay = Overlay.walk
pub var remarks: List<Remark> = []

var steering = Steering()

pub fn choose(night: Night) { @chosen_night = night }

pub fn start() {
  chosen = @dare else Pitch { night: @chosen_night, seed: Random.below(1_000_000) }
  if not tonight.begin(chosen) { return }
  @latest_pitch = chosen
  @invitation = none
  @morning = none
  @answers = []
  @overlay = :walk
  @remarks = []
  sound.wake_up()

  // The field and the big button are both in view from the top of the page.
  Window.scroll("html", 0, 0)
}

pub fn advance(elapsed: Milliseconds) { react_to(tonight.advance(elapsed, edit @steering)) }

// This does nothing unless a question is up.
pub fn reply(given: Reply) { react_to(tonight.reply(given)) }

// All that the page does about a cue, whether it came from a frame or from a reply.
fn react_to(cues: [Cue]) {
  proved require if cues.has(:sunrise) { tonight.game?.phase == some(:morning) }

  // No cue is dropped on its way to the player.
  claim if old tonight.game is not none {
    every cue in cues { sound.play(cue) called }
  }

  if cues.is_empty() { return }
  playing = tonight.game else return
  if cues.has(:sunrise) { greet_the_morning(playing) }
  for cue in cues { sound.play(cue) }
  heard = cues.filter_map(cue => remark_on(cue, playing.walk))
  if not heard.is_empty() { show_remarks(heard) }

  // This is the stride that reached bed. A walk that's given up has no stars to save.
  if playing.phase == :dark and playing.walk.is_home() { save_stars(playing.night, playing.walk) }
  if cues.has(:question) { begin_a_question() }
}

fn save_stars(night: Night, walk: Walk) {
  stars = stars_for(walk, review(walk))
  @logbook.change(it => it.record_stars(night, stars))
}

fn begin_a_question() {
  let_go(:new_question)

  // The page may have been scrolled down to reach Give up.
  Window.scroll("html", 0, 0)
}

fn greet_the_morning(game: Game) {
  proved require game.phase == :morning

  @morning = review(game.walk)
  @answers = game.answers()
  errors = @answers.map(answer => answer.error())
  @logbook.change(it => it.record_answers(errors))
  if game.walk.is_home() { @chosen_night = game.night.next() else game.night }
}

action show_remarks(heard: List<Remark>) {
  restart if running

  @remarks = heard
  await sleep(2200ms)
  @remarks = []
}

pub fn show(chosen: Overlay, is_shown: Bool) {
  @overlay = if is_shown { chosen } else { :walk }
}

pub fn press_key(key: Str, is_repeat: Bool) {
  if is_repeat and @steering.ignores_repeat(key, tonight.is_asking) { return }
  @steering.press_key(key)
  if nudge_of(key) is some(nudge) { reply(nudge) }
}

pub fn release_key(key: Str) { @steering.release_key(key) }

pub fn press_pointer(id: Int, point: Point) {
  @steering.press_pointer(id, point)
  reply(:point_at(point))
}

pub fn move_pointer(id: Int, point: Point) {
  @steering.move_pointer(id, point)
  if @steering.follows_pointer(id) { reply(:point_at(point)) }
}

pub fn release_pointer(id: Int) { @steering.release_pointer(id) }

pub fn let_go(reason: Interruption) { @steering.let_go(reason) }

// Going to another page doesn't take the focus from this one, which the browser may keep as it is
// for Back or Forward.
task let_go_on_leaving {
  loop {
    await Window.wait_for(["blur", "pagehide", "visibilitychange"])
    let_go(:leaving)
  }
}

// One night from start to finish: what the player may do when, and how long everything takes.
import ./answers { Answer, measure }
import ./campsite { Campsite }
import ./layout { Obstacle }
import ./nights { Night }
import ./quiz { Quiz, Reply }
import ./steering { Steering }
import ./sweep { Milliseconds, Sweep, quarter_turn }
import ./walk { Pace, Walk, owner_of }

part lemmas/game

const fumbling_time = 900
pub const flicker_time = 700
pub const bedtime = 1400

// A night goes through these in order. A player who has seen enough is spared the flickering.
pub type Phase = fumbling | sweeping | flickering | dark | bedtime | recalling | morning

// Claims spell these phases out for themselves, so that a slip here can't change them too.
pub fn Phase.is_light_on(self) -> Bool { self is :sweeping | :flickering }

// What the camper is in the middle of. They can't take another stride until it's over.
pub table Motion | time: Int {
  standing       | 0
  leaning        | 60
  striding       | 240
  high_striding  | 320
  stumbling      | 900
  bumping        | 400
}

// Something that the player should hear about.
pub type Cue =
  | light_on
  | light_dying
  | light_out
  | footfall
  | high_footfall
  | woke(tent: Int)
  | bumped(Obstacle)
  | home
  | question
  | sunrise

pub type Game {
  pub readonly night: Night,
  pub readonly campsite: Campsite,
  pub readonly walk: Walk,
  pub readonly quiz: Quiz,
  pub readonly sweep: Sweep = Sweep(),
  pub readonly has_seen_enough: Bool = false,
  pub readonly phase: Phase = :fumbling,
  pub readonly time_in_phase: Int = 0,
  pub readonly motion: Motion = :standing,
  pub readonly time_in_motion: Int = 0,
}
  claim @time_in_motion >= 0
  // The field that's walked is the one that was verified, at every moment of the night.
  claim identical(@walk.layout, @campsite.solution.layout)
  claim @walk.allowance == @campsite.solution.allowance
  // The light never goes out before the sweep is over, and nobody can walk, or trip, until it has.
  claim @sweep.is_over() or @phase is :fumbling | :sweeping
  claim if @phase is :fumbling | :sweeping | :flickering {
    @walk.strides.is_empty() and @walk.high_steps.is_empty()
  }
  // The lines begin where the camper did, and the sun comes up just when the questions are over.
  claim @quiz.start == @walk.layout.start
  claim @quiz.is_over() == (@phase == :morning)
  claim if @phase is not :recalling | :morning { @quiz.mark is none and @quiz.confirmed.is_empty() }
  // The sweep starts from due north, moves only while it's on show, and never jumps.
  claim if @phase == :fumbling { @sweep.aim == -quarter_turn }
  claim every method { @sweep == old @sweep or @phase == :sweeping }
  claim every method { @sweep.skips_nothing_since(old @sweep) }
  claim every method { @carries_on(old self) }
  // A press from before the beam came on is never kept for later.
  claim if @phase == :fumbling { not @has_seen_enough }

// It's the same night, and only later. The light never comes back on, and no stride, trip or high
// step is taken back. A walk that has ended stays as it is, and so do its stars.
pub spec fn Game.carries_on(self, earlier: Game) -> Bool {
  @night == earlier.night
    and identical(@campsite, earlier.campsite)
    and @walk.carries_on(earlier.walk)
    and @quiz.carries_on(earlier.quiz)
    and Int(@phase) >= Int(earlier.phase)
    and ((earlier.phase == :dark and not earlier.walk.is_home()) or identical(@walk, earlier.walk))
}

// Each trip since `earlier` is a stumble, with a cue for the tent that its rope holds down. No
// other cue wakes anybody.
pub spec fn Game.is_announced_by(self, cues: [Cue], earlier: Game) -> Bool {
  before = earlier.walk.trips.size
  if @walk.trips.size > before {
    @motion == :stumbling and cues.size == @walk.trips.size - before and every n, cue in cues {
      cue is :woke(tent) and owner_of(@walk.layout, @walk.trips[before + n]) == some(tent)
    }
  } else {
    (@motion != :stumbling or earlier.motion == :stumbling)
      and every cue in cues { cue is not :woke(_) }
  }
}

// Whichever rope it's on, a trip has somebody in the field to wake, and they count as woken.
pub proof fn every_trip_wakes_somebody(game: Game) {
  claim every trip in game.walk.trips {
    owner_of(game.walk.layout, trip) is some(tent)
      and 0 <= tent < game.walk.layout.tents.size
      and game.walk.times_woken(tent) > 0
  }
}

spec fn Game.is_ready_to_stride(self, elapsed: Int) -> Bool {
  @phase == :dark
    and not @walk.is_home()
    and @motion != :standing
    and @time_in_motion + elapsed >= @motion.time
}

pub spec fn Game.is_on_show(self) -> Bool { @phase is :sweeping | :flickering | :morning }

pub fn Game.new(night: Night, take campsite: Campsite) -> Game {
  claim result.night == night and identical(result.campsite, campsite)
  claim result.phase == :fumbling and not result.has_seen_enough

  Game { night, walk: campsite.begin_walk(), quiz: Quiz(campsite.solution.layout.start), campsite }
}

// Plays one frame.
pub fn Game.advance(edit self, elapsed: Milliseconds, edit steering: Steering) -> List<Cue> {
  // The night gets on: the beam moves, and a stride that's due goes where the player steers it.
  claim if old @phase == :sweeping {
    @phase == (if @has_seen_enough { :dark } else { :flickering }) or @sweep.aim > old @sweep.aim
  }

  claim if (old self).is_ready_to_stride(elapsed)
      and (old steering).pace(old @walk.position()) is some(pace) {
    target = old @walk.position().plus(pace)
    @walk.position()
      == if @walk.layout.obstacle_at(target) is none { target } else { old @walk.position() }
  }

  // A camper who's standing sets off when they're steered, and no old tap waits to get in the way.
  claim if old @phase == :dark
      and old @motion == :standing
      and not old @walk.is_home()
      and (old steering).pace(old @walk.position()) is not none {
    @motion == :leaning
  }

  claim if @phase == :dark and @motion == :standing { steering.has_no_taps() }

  // A frame takes one stride at most, and never spends a high step for the player.
  claim @walk.strides.size <= old @walk.strides.size + 1
  claim @walk.high_steps == old @walk.high_steps
  claim @is_announced_by(result, old self)

  // The questions have no time limit, and nothing that steers the camper can answer one. So no
  // frame brings the sunrise.
  claim identical(@quiz, old @quiz)
  claim not result.has(:sunrise) and (@phase == :morning) == (old @phase == :morning)

  // Only the player can say that they've seen enough.
  claim @has_seen_enough == old @has_seen_enough

  @time_in_phase += elapsed
  @time_in_motion += elapsed
  if @phase == :dark { return @feel_the_way(edit steering) }
  steering.forget_taps()
  if @next_phase() is some((phase, cue)) {
    @enter(phase)
    return [cue]
  }

  if @phase == :sweeping {
    if @has_seen_enough { @sweep.hurry(elapsed) } else { @sweep.advance(elapsed, @night.battery) }
  }

  []
}

// The phase that's due to begin, if there is one. The dark and the questions last for as long as
// the player takes.
fn Game.next_phase(self) -> (Phase, Cue)? {
  match @phase {
    :fumbling if @time_in_phase >= fumbling_time => (:sweeping, :light_on)
    _ if @phase.is_light_on() and @has_seen_enough and @sweep.is_over() => (:dark, :light_out)
    :sweeping if @sweep.is_over() => (:flickering, :light_dying)
    :flickering if @time_in_phase >= flicker_time => (:dark, :light_out)
    :bedtime if @time_in_phase >= bedtime => (:recalling, :question)
    else => none
  }
}

// Ends the wait for the dark. The light can't go out just yet, since a rope that it hadn't shown
// could then trip the player.
pub fn Game.see_enough(edit self) {
  // It counts just while the light is on, and changes nothing else.
  claim @has_seen_enough == (old @has_seen_enough or @phase is :sweeping | :flickering)
  claim identical(self, Game { ..old self, has_seen_enough: @has_seen_enough })

  if @phase.is_light_on() { @has_seen_enough = true }
}

pub proof fn seeing_enough_ends_the_wait(game: Game, frames: [Milliseconds], steering: Steering) {
  require game.phase is :sweeping | :flickering

  spec hurried = game.after_seeing_enough()

  // With slower frames than these, showing every rope can take over a second.
  claim if frames.all(frame => frame <= 88) and hurried.wait_in(frames, steering) is some(wait) {
    wait < 1000
  }

  // However slow they are, it's never later than it would have been.
  claim hurried.waits_no_longer_than(game, frames, steering)

  if frames.all(frame => frame <= 88) { a_hurried_wait_is_short(hurried, frames, steering) }
  a_hurried_beam_stays_ahead(hurried, game, frames, steering)
}

// Returns whether a high step began.
pub fn Game.step_high(edit self) -> Bool {
  claim result
    == (old @phase == :dark
      and old @walk.high_steps_left() > 0
      and not old @walk.is_stepping_high()
      and not old @walk.is_home())
  claim @walk.high_steps_left() == old @walk.high_steps_left() - if result { 1 } else { 0 }
  claim if result { @walk.is_stepping_high() }
  claim identical(self, Game { ..old self, walk: @walk }) and @walk.strides == old @walk.strides

  @phase == :dark and @walk.step_high()
}

// A camper who's lost can lie down where they are, and wait for the sun.
pub fn Game.give_up(edit self) {
  claim identical(@walk, old @walk)
  claim if old @phase == :dark { @phase == :bedtime } else { identical(self, old self) }

  if @phase == :dark { @enter(:bedtime) }
}

pub fn Game.reply(edit self, reply: Reply) -> List<Cue> {
  // Answering or skipping never changes the walk, from which its trips and stars are read.
  claim identical(@walk, old @walk)
  claim if old @phase != :recalling { identical(self, old self) }
  claim if old @phase == :recalling and reply == :skip { @phase == :morning }
  claim result.has(:sunrise) == (@phase == :morning and old @phase != :morning)
  claim @is_announced_by(result, old self)

  if @phase != :recalling { return [] }
  answered = @quiz.confirmed.size
  @quiz.reply(reply)
  if @quiz.is_over() {
    // Game's claims have to hold at each call of a method, so this can't use `enter`. The one that
    // ties the morning to the end of the questions is false until the next line.
    @phase = :morning
    @time_in_phase = 0
    return [:sunrise]
  }

  if @quiz.confirmed.size > answered { [:question] } else { [] }
}

// They're measured in the field that was shown, and the walk has no say in them.
pub fn Game.answers(self) -> List<Answer> {
  proved require @phase == :morning
  claim identical(result, measure(@campsite.solution.layout, @quiz.confirmed))

  measure(@walk.layout, @quiz.confirmed)
}

// Every phase but the morning begins here. That one begins in `reply`.
fn Game.enter(edit self, phase: Phase) {
  proved require @sweep.is_over() or phase == :sweeping
  proved require phase != :morning
  proved require Int(phase) == Int(@phase) + 1
    or (@has_seen_enough and @phase == :sweeping and phase == :dark)

  @phase = phase
  @time_in_phase = 0
}

fn Game.feel_the_way(edit self, edit steering: Steering) -> List<Cue> {
  proved require @phase == :dark
  claim @is_announced_by(result, old self)

  if @time_in_motion < @motion.time { return [] }
  if @walk.is_home() {
    @enter(:bedtime)
    return [:home]
  }

  // Nobody presses two keys at quite the same moment. Leaning before the first stride leaves time
  // for the second, so that a diagonal doesn't begin with a straight stride.
  if @motion == :standing {
    // Taps that cancel out are over. If they were kept, they'd cancel the next key too.
    if steering.pace(@walk.position()) is none { steering.forget_taps() } else { @begin(:leaning) }
    return []
  }

  if steering.take_pace(@walk.position()) is some(pace) { return @stride(pace) }
  @begin(:standing)
  []
}

fn Game.stride(edit self, pace: Pace) -> List<Cue> {
  proved require @phase == :dark, not @walk.is_home(), @time_in_motion >= @motion.time

  (trips_before, is_high) = (@walk.trips.size, @walk.is_stepping_high())
  if @walk.stride(pace) is some(obstacle) {
    @begin(:bumping)
    return [:bumped(obstacle)]
  }

  if @walk.trips.size > trips_before {
    @begin(:stumbling)
    return @walk.trips[trips_before..].map(trip => Cue.woke(@walk.tent_woken_by(trip)))
  }

  @begin(if is_high { :high_striding } else { :striding })
  [if is_high { :high_footfall } else { :footfall }]
}

// The time that the last motion ran over counts toward this one, so that the camper walks at the
// same speed on any screen.
fn Game.begin(edit self, motion: Motion) {
  proved require @time_in_motion >= @motion.time

  @time_in_motion = if @motion == :standing { 0 } else { @time_in_motion - @motion.time }
  @motion = motion
}

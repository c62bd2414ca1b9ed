// What's remembered from one visit to the next.
import json { Json }
import ./answers { Error }
import ./nights { Night }
import ./verdict { Stars }

const answers_kept = 50

// `best` goes by a night's name, and `errors` has the latest answer's last.
pub data Logbook { best: Map<Text, Stars> = Map(), errors: List<Error> = [] }

// An old logbook's "creeps" are how early its high steps were, which don't count as answers.
pub Logbook is Json { removed = ["creeps"] }

pub fn Logbook.stars_on(self, night: Night) -> Stars { @best.get(night.name) else 0 }

pub fn Logbook.total_stars(self) -> Int { Night.all.sum(night => Int(@stars_on(night))) }

// The first night that the player hasn't got home on, or else the one with most left to win.
pub fn Logbook.night_to_play(self) -> Night {
  Night.all.min_by(night => @stars_on(night)) else :monday
}

pub fn Logbook.record_stars(edit self, night: Night, stars: Stars) {
  claim @stars_on(night) == max(old @stars_on(night), stars)

  // A bad night never costs a star that was already won.
  claim every other: Night { @stars_on(other) >= (old self).stars_on(other) }

  @best[night.name] = max(@stars_on(night), stars)
}

pub fn Logbook.record_answers(edit self, errors: [Error]) {
  claim identical(@best, old @best)
  claim @errors.size == min(old @errors.size + errors.size, 50)
  claim (old @errors + errors).ends_with(@errors)

  @errors.extend(errors)
  @errors.remove_range(0, max(@errors.size - answers_kept, 0))
}

test "the logbook keeps each night's best, and the latest answers" {
  var logbook = Logbook {}
  logbook.record_stars(:monday, 2)
  logbook.record_answers(List.filled(49, 5))
  logbook.record_stars(:monday, 1)
  logbook.record_answers([7, 8])
  logbook.record_stars(:wednesday, 3)
  logbook.record_answers([])
  expect logbook.total_stars() == 5 and logbook.night_to_play() == :tuesday
  expect logbook.errors.size == 50 and logbook.errors.last() == 8
}

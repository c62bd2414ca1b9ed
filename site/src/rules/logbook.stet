// What's remembered from one visit to the next.
import json { Json }
import ./nights { Night }
import ./verdict { Stars }

const creeps_kept = 50

// Creeps are in centimeters, and none is as much as ten meters.
pub type Creep = Int where -1000 <= it <= 1000

// `best` goes by a night's name, and `creeps` has the latest last.
pub data Logbook { best: Map<Text, Stars> = Map(), creeps: List<Creep> = [] }

pub Logbook is Json

pub fn Logbook.stars_on(self, night: Night) -> Stars { @best.get(night.name) else 0 }

pub fn Logbook.total_stars(self) -> Int { Night.all.sum(night => Int(@stars_on(night))) }

// The first night that the player hasn't got home on, or else the one with most left to win.
pub fn Logbook.night_to_play(self) -> Night {
  Night.all.min_by(night => @stars_on(night)) else :monday
}

pub fn Logbook.record_stars(edit self, night: Night, stars: Stars) {
  claim @stars_on(night) == max(old @stars_on(night), stars)

  // A bad night never costs a star that was already won.
  claim every other: Night { @stars_on(other) >= (old self).stars_on(other) }

  @best[night.name] = max(@stars_on(night), stars)
}

pub fn Logbook.record_creeps(edit self, creeps: [Int]) {
  claim identical(@best, old @best)

  for creep in creeps { @creeps.push(creep) }
  @creeps.remove_range(0, max(@creeps.size - creeps_kept, 0))
}

test "the logbook keeps each night's best, and the latest creeps" {
  var logbook = Logbook {}
  logbook.record_stars(:monday, 2)
  logbook.record_creeps(List.filled(49, 5))
  logbook.record_stars(:monday, 1)
  logbook.record_creeps([7, 8])
  logbook.record_stars(:wednesday, 3)
  logbook.record_creeps([])
  expect logbook.total_stars() == 5 and logbook.night_to_play() == :tuesday
  expect logbook.creeps.size == 50 and logbook.creeps.last() == 8
}

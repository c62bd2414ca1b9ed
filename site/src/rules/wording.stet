// The sentences of the morning's report.
import ./review { Review }
import ./verdict { Drift, Stars, drift_of }
import ./walk { Walk }

pub table headline(stars: Stars) -> Str {
  0 => "You slept on the grass"
  1 => "Home, but not quietly"
  2 => "Nobody heard a thing"
  3 => "Like a ghost"
}

pub fn story(walk: Walk, review: Review) -> Text {
  claim every index, tent in walk.layout.tents {
    if walk.times_woken(index) > 0 { result.contains(tent.sleeper) }
  }

  meters = (review.walked / 100.0).to_fixed(1)
  woken = who_woke(walk)
  if woken.is_empty() and walk.is_home() and review.needless_count() > 0 {
    return "You walked {meters} m and woke nobody. Waste no high steps for the third star."
  }

  "You walked {meters} m and woke {listed(woken)}."
}

fn who_woke(walk: Walk) -> List<Text> {
  claim every index, tent in walk.layout.tents {
    if walk.times_woken(index) > 0 {
      any name in result { name.starts_with(tent.sleeper) }
    }
  }

  claim result.size
    == range_list(0, walk.layout.tents.size).count(index => walk.times_woken(index) > 0)

  var names = List<Text>()
  for index, tent in walk.layout.tents {
    name = if index == 0 { "{tent.sleeper} the dog" } else { tent.sleeper }
    match walk.times_woken(index) {
      0 => continue
      1 => names.push(name)
      2 => names.push("{name} twice")
      times => names.push("{name} {times} times")
    }
  }

  names
}

fn listed(names: [Text]) -> Text {
  last = names.last() else return "nobody"
  if names.size == 1 { last } else { "{names[..names.size - 1].join(", ")} and {last}" }
}

pub table memory_headline(drift: Drift) -> Str {
  :unknown    => "No ropes to measure"
  :steady     => "The ropes stayed put"
  :scattered  => "The ropes wandered both ways"
  :closer(_)  => "The ropes crept closer"
  :further(_) => "The ropes slipped away"
}

pub fn memory_story(drift: Drift) -> Text {
  match drift {
    :unknown =>
      "Step high near a rope that you cross, and the morning shows where you thought it was."
    :steady => "You remembered them just about where they were."
    :scattered => "You expected some too soon, and some too late."
    :closer(distance) => "On average, you expected them {distance} cm too soon."
    :further(distance) => "On average, you expected them {distance} cm too late."
  }
}

// What the map says beside one remembered rope.
pub fn creep_tag(creep: Int) -> Text {
  match drift_of([creep]) {
    :closer(distance) => "{distance} cm closer"
    :further(distance) => "{distance} cm further"
    else => "spot on"
  }
}

// One night is a small sample, so this sums up the guesses of many.
pub fn habit(creeps: [Int]) -> Text? {
  if creeps.size < 3 { return none }
  tendency = match drift_of(creeps) {
    :closer(distance) => "ran {distance} cm too soon"
    :further(distance) => "ran {distance} cm too late"
    else => "lean neither way"
  }

  "Your last {creeps.size} guesses {tendency}."
}

expect habit([90, 90]) is none
expect habit([-30, -60, 0]) == "Your last 3 guesses ran 30 cm too late."
expect habit([-70, 70, 0]) == "Your last 3 guesses lean neither way."
expect listed([]) == "nobody" and listed(["Olaf"]) == "Olaf"
expect listed(["Olaf", "Dev twice", "Yuki"]) == "Olaf, Dev twice and Yuki"
expect [113, -28, 20].map(creep_tag) == ["113 cm closer", "28 cm further", "spot on"]

// The sentences of the morning's report.
import ./review { HighStep, Review }
import ./verdict { Drift, Reading, Stars, reading_of, spot_on_reach }
import ./walk { Walk }

pub table headline(stars: Stars) -> Str {
  0 => "You slept on the grass"
  1 => "Home, but not quietly"
  2 => "Nobody heard a thing"
  3 => "Like a ghost"
}

pub fn story(walk: Walk, review: Review) -> Text {
  claim every index, tent in walk.layout.tents {
    if walk.times_woken(index) > 0 { result.contains(tent.sleeper) }
  }

  meters = (review.walked / 100.0).to_fixed(1)
  woken = who_woke(walk)
  if woken.is_empty() and walk.is_home() and review.needless_count() > 0 {
    return "You walked {meters} m and woke nobody. Waste no high steps for the third star."
  }

  "You walked {meters} m and woke {listed(woken)}."
}

fn who_woke(walk: Walk) -> List<Text> {
  claim every index, tent in walk.layout.tents {
    if walk.times_woken(index) > 0 {
      any name in result { name.starts_with(tent.sleeper) }
    }
  }

  claim result.size
    == range_list(0, walk.layout.tents.size).count(index => walk.times_woken(index) > 0)

  var names = List<Text>()
  for index, tent in walk.layout.tents {
    name = if index == 0 { "{tent.sleeper} the dog" } else { tent.sleeper }
    match walk.times_woken(index) {
      0 => continue
      1 => names.push(name)
      2 => names.push("{name} twice")
      times => names.push("{name} {times} times")
    }
  }

  names
}

fn listed(names: [Text]) -> Text {
  last = names.last() else return "nobody"
  if names.size == 1 { last } else { "{names[..names.size - 1].join(", ")} and {last}" }
}

pub table memory_headline(drift: Drift) -> Str {
  :unknown   => "Nothing to measure"
  :steady    => "Things stayed put"
  :scattered => "Things wandered both ways"
  :closer    => "Things crept closer"
  :further   => "Things slipped away"
}

pub fn memory_story(errors: [Int]) -> Text {
  reading = reading_of(errors)
    else return "Answer a question before sunrise, and the morning shows how near you were."
  "You were {summary(reading)}."
}

fn summary(reading: Reading) -> Text {
  "{reading.miss} cm off on average, and leaned {leaning(reading.lean)}"
}

fn leaning(error: Int) -> Text {
  if error == 0 { return "neither way" }
  "{error.abs()} cm {if error > 0 { "closer" } else { "further" }}"
}

pub fn error_tag(error: Int) -> Text {
  if error.abs() <= spot_on_reach { "spot on" } else { leaning(error) }
}

// What the map says beside a high step.
pub fn high_step_tag(step: HighStep) -> Text? {
  // Every needless one has a tag that says so, and no other does.
  claim step.is_needless == (result is some(tag) and tag.starts_with("needless"))

  early_by = step.timing?.early_by
  if not step.is_needless { return early_by.map(timing_tag) }
  if early_by is some(it) and it.abs() > spot_on_reach {
    "needless, {timing_tag(it)}"
  } else {
    "needless"
  }
}

pub fn timing_tag(early_by: Int) -> Text {
  if early_by.abs() <= spot_on_reach { return "spot on" }
  "{early_by.abs()} cm {if early_by > 0 { "early" } else { "late" }}"
}

// One night is a small sample, so this sums up the answers of many.
pub fn habit(errors: [Int]) -> Text? {
  if errors.size < 3 { return none }
  reading = try reading_of(errors)
  "Your last {errors.size} answers were {summary(reading)}."
}

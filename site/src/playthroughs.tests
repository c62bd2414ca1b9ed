// Whole nights, read back in the words that the player sees.
import test_tabs { BrowserTab, css, wait }
import ./helpers {
  answer, monday, open_in_the_dark, skip_the_questions, sleep_until_morning, stagger, stars_earned,
  wait_for_the_questions, walk,
}

with test_tabs

fn caption(tab: BrowserTab) -> List<Text> { tab.texts(css(".caption")) }
fn story(tab: BrowserTab) -> List<Text> { tab.texts(css("#story")) }

// README.md gives this one as its example.
test "one high step and three good marks make a perfect Monday" {
  set_time_limit(120s)  // It walks 41 strides.
  tab = open_in_the_dark(monday)
  walk(tab, "right", 16)
  tab.press("space")
  walk(tab, "right", 25)
  wait_for_the_questions(tab)
  answer(tab, [700, 530, 530])
  expect tab.texts(css("h2, #story, .memory :is(h3, p)")) == [
    "Like a ghost",
    "You walked 12.3 m and woke nobody.",
    "Things stayed put",
    "You were 2 cm off on average, and leaned 2 cm closer.",
  ]
}

test "a camper who wastes two high steps is told when they run out, and misses the third star" {
  set_time_limit(120s)  // It walks 41 strides.
  tab = open_in_the_dark(monday)
  for strides in [4, 12] {
    tab.press("space")
    walk(tab, "right", strides)
  }

  tab.press("space")
  expect caption(tab) == ["That was your last high step. Tread carefully."]
  walk(tab, "right", 25)
  expect caption(tab) == ["Your own zipper, at last. Good night."]
  skip_the_questions(tab)
  expect tab.texts(css("h2")) == ["Nobody heard a thing"]
  expect story(tab)
    == ["You walked 12.3 m and woke nobody. Waste no high steps for the third star."]
  expect tab.texts(css(".tally :is(.cleared, .needless)"))
    == ["1 good high step", "2 needless high steps"]
}

test "Tomasz has something to say each time that he's woken, and the story counts the times" {
  (trips, told) = each(
    (2, "You walked 5.7 m and woke Tomasz twice."),
    (5, "You walked 6.6 m and woke Tomasz 5 times."),
  )
  grumbles: List<Text> = [
    "Take the cheese, but spare us.",
    "AGAIN?",
    "It’s the SAME TENT.",
    "I know your footsteps now.",
    "AGAIN?",
  ]
  tab = open_in_the_dark(monday)
  walk(tab, "right", 17)
  for n, grumble in grumbles[..trips] {
    stagger(tab, if n % 2 == 0 { "right" } else { "left" }, 1)
    expect tab.texts(css(".speech")) == ["Tomasz: {grumble}"]
  }

  tab.click("Give up and sleep on the grass")
  expect caption(tab) == ["The grass isn’t so bad. Good night."]
  skip_the_questions(tab)
  expect story(tab) == [told]
}

test "somebody else's tent stops the camper, who soon stops thinking about it" {
  tab = open_in_the_dark(monday)
  walk(tab, "up", 11)
  walk(tab, "right", 19)
  expect tab.texts(css(".thought")) == []
  walk(tab, "right", 1)
  expect tab.texts(css(".thought")) == ["Canvas, and snoring. Not your tent."]
  wait(2500ms)
  expect tab.texts(css(".thought")) == []
  sleep_until_morning(tab)
  expect story(tab) == ["You walked 9.0 m and woke nobody."]
}

test "the camper stops when Command goes down, though Right is still held" {
  tab = open_in_the_dark(monday)
  tab.key_down("right")
  wait(500ms)
  tab.key_down("meta")
  for _ in 0..10 {
    tab.key_repeat("right")
    wait(300ms)
  }

  sleep_until_morning(tab)
  expect story(tab) == ["You walked 0.6 m and woke nobody."]
}

test "a perfect Sunday leaves Sunday on offer, and the next visit offers Monday" {
  set_time_limit(120s)  // It walks 45 strides.
  tab = open_in_the_dark("/?night=sunday&pitch=5")
  walk(tab, "right", 8)
  tab.press("space")
  walk(tab, "right", 8)
  for _ in 0..9 {
    tab.press("down")
    walk(tab, "right", 1)
  }

  for strides in [4, 16] {
    tab.press("space")
    walk(tab, "right", strides)
  }

  skip_the_questions(tab)
  expect stars_earned(tab) == "3 of 3 stars"
  expect tab.name_of(css(".nights [aria-pressed=true]")) == "Sunday"
  tab.click("Show a clean route")
  expect caption(tab) == ["This way takes 3 high steps, and wakes nobody."]
  tab.visit("/")
  expect tab.name_of(css(".nights [aria-pressed=true]")) == "Monday"
}

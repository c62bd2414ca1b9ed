import test_tabs { BrowserTab, css, wait }
import ../helpers {
  monday, open_at, open_in_the_dark, skip_the_questions, sleep_until_morning, stars_on_monday,
  wait_for_the_dark, walk,
}

with test_tabs

fn forecast(tab: BrowserTab) -> List<Text> { tab.texts(css("#forecast, #total-stars")) }

test "getting home earns stars that outlast a reload, and moves on to the next night" {
  tab = open_in_the_dark(monday)
  walk(tab, "right", 16)
  tab.press("space")
  tab.key_down("right")
  skip_the_questions(tab)
  expect forecast(tab) == ["Tuesday: 4 tents, 5 s of light", "3 of 21 stars"]
  expect stars_on_monday(tab) == "3 of 3 stars"

  // The key is still down, and the next night starts afresh all the same.
  tab.click("Switch on the flashlight")
  tab.key_up("right")
  expect tab.texts(css("h2")) == ["Tuesday night"] and tab.count(css(".sleepers li")) == 4
  tab.visit("/")
  expect forecast(tab) == ["Tuesday: 4 tents, 5 s of light", "3 of 21 stars"]
}

test "stars are saved by the stride that reaches bed, before there's time to say good night" {
  tab = open_in_the_dark(monday)
  walk(tab, "right", 16)
  tab.press("space")
  walk(tab, "right", 24)
  expect tab.stored(:local, "logbook") is none
  tab.press("right")
  wait(200ms)
  expect tab.texts(css(".caption")) == ["The battery’s dead. Walk home."]
  tab.reload()
  expect stars_on_monday(tab) == "3 of 3 stars"
}

test "giving up loses no stars, and offers the same night again" {
  tab = open_at("/")
  tab.store(:local, "logbook", `{"best": {"monday": 2, "sunday": 1}, "errors": [60, 10, 50]}`)
  tab.click("Sunday")
  expect forecast(tab) == ["Sunday: 10 tents, 4.5 s of light", "3 of 21 stars"]
  tab.click("Switch on the flashlight")
  wait_for_the_dark(tab)
  sleep_until_morning(tab)
  expect forecast(tab) == ["Sunday: 10 tents, 4.5 s of light", "3 of 21 stars"]
  expect tab.texts(css("#habit"))
    == ["Your last 3 answers were 40 cm off on average, and leaned 40 cm closer."]
}

test "a logbook that can't be read counts as an empty one" {
  tab = open_at("/")
  tab.store(:local, "logbook", `{"best": {"monday": 99}}`)
  tab.reload()
  expect forecast(tab) == ["Monday: 3 tents, 7 s of light", "0 of 21 stars"]
}

test "a night that ends on the grass isn't moved on from" {
  tab = open_in_the_dark(monday)
  sleep_until_morning(tab)
  expect forecast(tab) == ["Monday: 3 tents, 7 s of light", "0 of 21 stars"]
}

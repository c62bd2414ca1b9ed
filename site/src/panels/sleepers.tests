import test_tabs { BrowserTab, becomes_true, css, wait }
import ../helpers { open_in_the_dark, skip_the_questions, walk }

with test_tabs

fn faces(tab: BrowserTab) -> List<Text> {
  [1, 2, 3].map(n => tab.name_of(css(".sleepers li:nth-child({n}) svg")))
}

// Walking due east on this field, the 13th stride crosses both Olaf's rope and Marge's, and the
// 41st crosses one of the camper's own and reaches bed.
test "each trip is heard, opens a face's eyes and is in the morning's story, even the dog's" {
  tab = open_in_the_dark("/?night=monday&pitch=603")
  walk(tab, "right", 12)
  expect tab.texts(css(".sleepers li")) == ["Biscuit", "Olaf", "Marge"]
  expect faces(tab) == ["Asleep", "Asleep", "Asleep"]
  walk(tab, "right", 1)
  expect tab.texts(css(".speech strong")) == ["Olaf:", "Marge:"]
  expect faces(tab) == ["Asleep", "Awake", "Awake"]

  tab.key_down("right")
  expect becomes_true(10s, () => tab.texts(css(".speech")) == ["Biscuit: Woof! Woof woof!"])
  expect faces(tab) == ["Awake", "Awake", "Awake"]
  skip_the_questions(tab)
  expect tab.texts(css("#story")) == ["You walked 12.3 m and woke Biscuit the dog, Olaf and Marge."]
  expect tab.texts(css(".tally .trip")) == ["3 trips"]
}

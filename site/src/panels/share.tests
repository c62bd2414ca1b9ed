import test_tabs { BrowserTab, css, wait }
import ../helpers { is_over_the_field, monday, open_at, sleep_until_morning, wait_for_the_dark }

with test_tabs

const invitation = "A friend has dared you to walk their field."

// Plays a night without moving, and returns who was camping there and the link to it.
fn sleep_out(tab: BrowserTab) -> (List<Text>, Text) {
  tab.click("Switch on the flashlight")
  wait_for_the_dark(tab)
  campers = tab.texts(css(".sleepers li"))
  sleep_until_morning(tab)
  tab.click("Dare a friend")
  wait(100ms)
  link = tab.copied() else panic("nothing was copied")
  (campers, "/?{link.cut('?').1 else ""}")
}

test "a link gives a friend the same field, once, and then they get new ones" {
  tab = open_at("/")
  expect not tab.is_visible(invitation)
  tab.click("Thursday")
  (campers, link) = sleep_out(tab)
  expect link.starts_with("/?night=thursday&pitch=")

  tab.visit(link)
  expect tab.is_visible(invitation)
  expect sleep_out(tab) == (campers, link)
  expect sleep_out(tab).1 != link
}

test "choosing another night puts the dare aside, and a broken link is just the first screen" {
  tab = open_at(monday)
  tab.click("Friday")
  expect not tab.is_visible(invitation)
  tab.click("Monday")
  expect tab.is_visible(invitation)
  tab.visit("/?night=monday&pitch=99999999999999999999")
  expect not tab.is_visible(invitation) and tab.is_enabled("Switch on the flashlight")
}

test "the notice of a copied link doesn't hide the next night's ropes" {
  tab = open_at(monday)
  tab.resize(568, 320)
  _ = sleep_out(tab)
  tab.click("Dare a friend")
  tab.press("f")
  wait(2s)
  expect not is_over_the_field(tab, css(".toast"))
}

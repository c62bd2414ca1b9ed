import test_tabs { css }
import ../helpers { open_at }

with test_tabs

test "the how-to mentions the key that ends the wait, and the questions" {
  tab = open_at("/")
  expect tab.texts(css(".how-to li:first-child > kbd")) == ["F"]
  expect tab.has_text(css(".how-to li:first-child"), "I've seen enough")
  expect tab.has_text(css(".how-to li:last-child"), "Answer three questions before sunrise")
}

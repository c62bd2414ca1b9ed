import test_tabs { css, open_tab, wait }

with test_tabs

test "the first screen shows a campsite by flashlight" {
  tab = open_tab("/")
  tab.set_frame_rate(10)
  wait(200ms)
  expect tab.texts(css("h1")) == ["Back to the Tent"]
  box = tab.bounding_box(css("canvas"))
  expect tab.color_at(css("canvas"), box.width * 0.15, box.height * 0.1).g < 60
}

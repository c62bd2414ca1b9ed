// Ways for a page test to ask what fits on a screen.
import test_tabs { BoundingBox, BrowserTab, role }

pub data Screen { width: Int, height: Int }

pub fn Screen.holds_across(self, box: BoundingBox) -> Bool {
  box.x >= 0.0 and box.x + box.width <= F64(@width)
}

pub fn Screen.holds(self, box: BoundingBox) -> Bool {
  @holds_across(box) and box.y >= 0.0 and box.y + box.height <= F64(@height)
}

// Tries the tab on screens from the smallest up, and returns those that it doesn't fit.
pub fn misfits(tab: BrowserTab, fits: fn(BrowserTab, Screen) -> Bool) -> List<Screen> {
  var found = List<Screen>()
  for width in [320, 375, 480, 568, 640, 667, 768, 844, 1920] {
    for height in [300, 360, 480, 553, 640, 1080] {
      if width < 480 and height < 480 { continue }
      tab.resize(width, height)
      screen = Screen { width, height }
      if not fits(tab, screen) { found.push(screen) }
    }
  }

  found
}

pub fn notices(tab: BrowserTab) -> List<BoundingBox> {
  if tab.is_visible(role(:alert)) { tab.bounding_boxes(role(:alert)) } else { [] }
}

// Pressing, swiping and scrolling, at places in the window.
import test_tabs { BrowserTab, css }

pub type Pointer = finger | mouse

// A place in the window, whatever is there.
pub data Point { x: F64, y: F64 }

pub fn middle_of(tab: BrowserTab, target: Str) -> Point {
  box = tab.bounding_box(target)
  Point { x: box.x + box.width / 2.0, y: box.y + box.height / 2.0 }
}

// How far down the page is scrolled.
pub fn scrolled(tab: BrowserTab) -> F64 { -tab.bounding_box(css("html")).y }

pub fn Pointer.down(self, tab: BrowserTab, at: Point) {
  if self == :finger {
    return tab.finger_down(css("html"), at.x, at.y + scrolled(tab))
  }

  tab.point_at(css("html"), at.x, at.y + scrolled(tab))
  tab.pointer_down()
}

pub fn Pointer.move_to(self, tab: BrowserTab, to: Point) {
  (x, y) = (to.x, to.y + scrolled(tab))
  if self == :finger { tab.finger_move(css("html"), x, y) } else { tab.point_at(css("html"), x, y) }
}

pub fn Pointer.up(self, tab: BrowserTab) {
  if self == :finger { tab.finger_up() } else { tab.pointer_up() }
}

pub fn Pointer.press(self, tab: BrowserTab, at: Point) {
  @down(tab, at)
  @up(tab)
}

pub fn swipe(tab: BrowserTab, from: Point, right: F64, down: F64) {
  Pointer.finger.down(tab, from)
  Pointer.finger.move_to(tab, Point { x: from.x + right, y: from.y + down })
  Pointer.finger.up(tab)
}

pub fn scroll_page_to(tab: BrowserTab, top: F64) {
  tab.scroll_by(css("html"), 0.0, top - scrolled(tab))
}

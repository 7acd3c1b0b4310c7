// How the page's tests open it, work it and read it.
import test_tabs { BoundingBox, BrowserTab, css, open_blank_tab, wait }

// ## Opening it

// The GPU is drawn in software, which is slow, so it draws nothing until a test asks it to.
pub fn open_reef(width: Int, height: Int, has_touch: Bool = false) -> BrowserTab {
  tab = open_blank_tab()
  if has_touch { tab.add_touch_screen() }
  tab.add_gpu()
  tab.set_gpu_drawing(false)
  tab.resize(width, height)
  tab.visit("/")
  tab
}

// It's paused before its first step, so it's just as `World.opening` made it.
pub fn paused_reef(width: Int, height: Int, has_touch: Bool = false) -> BrowserTab {
  tab = open_reef(width, height, has_touch: has_touch)
  tab.set_frame_rate(12)
  tab.press("p")
  wait(300ms)
  tab
}

// ## Working it

pub type Pointer = mouse | finger

// The page carries out an order on its next frame, and there are at least twelve in a second.
const one_frame = 100ms

pub fn press_keys(tab: BrowserTab, keys: [Str]) {
  for key in keys { tab.press(key) }
  wait(one_frame)
}

pub fn press_button(tab: BrowserTab, button: Str, by: Pointer = :mouse) {
  match by {
    :mouse => tab.click(button)
    :finger => tab.tap(button)
  }

  wait(one_frame)
}

// Presses whatever is this far from the target's top left corner. No time passes.
pub fn press_at(tab: BrowserTab, target: Str, x: F64, y: F64, by: Pointer = :mouse) {
  match by {
    :mouse => {
      tab.point_at(target, x, y)
      tab.pointer_down()
      tab.pointer_up()
    }
    :finger => {
      tab.finger_down(target, x, y)
      tab.finger_up()
    }
  }
}

// Presses whatever is in the middle of this box, and scrolls nothing into view to do so.
pub fn press_in_logbook(tab: BrowserTab, box: BoundingBox, by: Pointer = :mouse) {
  panel = tab.bounding_box(css(".logbook"))
  (x, y) = (box.x + box.width / 2 - panel.x, box.y + box.height / 2 - panel.y)
  press_at(tab, css(".logbook"), x, y, by: by)
  wait(200ms)
}

// A paused reef runs for this many of its own seconds, and is paused again.
pub fn hurry(tab: BrowserTab, seconds: Int) {
  tab.press("f")
  wait(Duration.from_ms(seconds * 1000 / 3))
  tab.press("p")
  wait(300ms)
}

// ## Reading it

pub data ShrimpCounts { hiding: Int, fleeing: Int, eaten: Int, got_away: Int }

// The counts under the title.
pub fn shrimp_counts(tab: BrowserTab) -> ShrimpCounts {
  counts = tab.texts(css(".fates dd"))
    .map(text => text.replace(",", "").to_int() else panic("it's a number"))
  ShrimpCounts { hiding: counts[0], fleeing: counts[1], eaten: counts[2], got_away: counts[3] }
}

// Each has a cross that dismisses it.
pub fn messages(tab: BrowserTab) -> List<Text> {
  tab.texts(css(".toast")).map(text => text.replace(" ×", ""))
}

pub fn marks(tab: BrowserTab) -> List<Text> {
  tab.texts(css(".marks button")).map(text => text.words().list().join(" "))
}

// The logbook's eight buttons, with the sergeants' two last.
pub fn bucket_buttons(tab: BrowserTab) -> List<BoundingBox> {
  tab.bounding_boxes(css(".figures button"))
}

pub fn contains(outer: BoundingBox, inner: BoundingBox) -> Bool {
  outer.x <= inner.x
    and outer.y <= inner.y
    and inner.x + inner.width <= outer.x + outer.width
    and inner.y + inner.height <= outer.y + outer.height
}

// The page in windows of every size, from a small phone's up.
import test_tabs { BoundingBox, BrowserTab, css, wait }
import ./page/tools { Tool }
import ./viewer { contains, open_reef }

with test_tabs

fn paused_reef(width: Int, height: Int, has_touch: Bool = true) -> BrowserTab {
  tab = open_reef(width, height, has_touch: has_touch)
  tab.set_frame_rate(12)
  tab.press("p")
  wait(300ms)
  tab
}

fn tap_and_wait(tab: BrowserTab, button: Str) {
  tab.tap(button)
  wait(100ms)
}

// ## A small phone, held sideways

// Taps Shrimp and then the middle of the window, and returns the logbook's marks.
fn hide_shrimp_in_middle(tab: BrowserTab, width: Int, height: Int) -> List<Text> {
  tab.tap("Shrimp")
  tab.finger_down(css("canvas"), F64(width) / 2, F64(height) / 2)
  tab.finger_up()
  tap_and_wait(tab, "Logbook")
  tab.texts(css(".marks button span"))
}

test "at 667 by 375 the octopus is in sight, half the window is reef, and a tap reaches it" {
  set_time_limit(16m)
  tab = paused_reef(667, 375)
  covers = tab.bounding_boxes(css(".panel, .hint"))
  name = tab.bounding_box(css(".tags span", text: "Rufus the Restless"))
  octopus = BoundingBox { x: name.x + name.width / 2 - 20, y: name.y - 60, width: 40, height: 40 }
  expect not covers.any(box => box.overlaps(octopus))
  expect covers.sum(box => box.width * box.height) <= 667.0 * 375.0 / 2
  expect hide_shrimp_in_middle(tab, 667, 375) == ["Hid 12 shrimp."]
}

// Scrolls a panel down until all of a row shows under its table's headings.
fn scroll_to(tab: BrowserTab, panel: Str, row: Str) {
  (frame, box) = (tab.bounding_box(panel), tab.bounding_box(row))
  tab.scroll_by(panel, 0, max((box.y + box.height + 1 - frame.y - frame.height).ceil(), 0))
  wait(300ms)
}

test "on a small phone held sideways, the reef, every tool and every fish's counts are in reach" {
  set_time_limit(16m)
  (width, height) = each((568, 260), (568, 320), (640, 360), (704, 390), (640, 480))
  tab = paused_reef(width, height)
  expect tab.count(css(".fish")) == 4
  for number in 2..=5 {
    row = ".memory tr[aria-rowindex='{number}']"
    scroll_to(tab, css(".party"), css(row))
    (panel, heading) = (tab.bounding_box(css(".party")), tab.bounding_box(css("th", text: "Took")))
    for cell in tab.bounding_boxes(css("{row} td")) {
      expect contains(panel, cell) and contains(panel, heading) and not cell.overlaps(heading)
    }
  }

  expect hide_shrimp_in_middle(tab, width, height) == ["Hid 12 shrimp."]
  tap_and_wait(tab, "Logbook")
  for label in Tool.all.map(tool => "{tool.label}") + ["Whole reef", "Faster", "Pause", "Logbook"] {
    tap_and_wait(tab, label)
    expect tab.attribute(label, "aria-pressed") == "true"
  }
}

// The page in windows of every size, from a small phone's up.
import shading { vec2 }
import test_tabs { BoundingBox, BrowserTab, css, wait }
import ./browsing {
  bucket_buttons, contains, hurry, marks, messages, open_reef, paused_reef, press_at, press_button,
  press_in_logbook, press_keys,
}
import ./page/camera { Camera }
import ./page/tools { Tool }

with test_tabs

// ## What keeps apart

fn whole_window(width: Int, height: Int) -> BoundingBox {
  BoundingBox { x: 0, y: 0, width: F64(width), height: F64(height) }
}

// The panels and the hint, if they're showing.
fn panels_of(tab: BrowserTab) -> List<BoundingBox> { tab.bounding_boxes(css(".panel, .hint")) }

fn are_apart(boxes: [BoundingBox]) -> Bool {
  List.filled_by(boxes.size, k => k).all(k => not boxes[..k].any(other => other.overlaps(boxes[k])))
}

// Whether these boxes are all in the window, and keep apart from each other and from its middle,
// for `clearance` pixels each way. With no clearance they may cover the middle.
fn keep_their_places(boxes: [BoundingBox], window: BoundingBox, clearance: F64?) -> Bool {
  if not are_apart(boxes) or not boxes.all(box => contains(window, box)) { return false }
  reach = clearance else return true
  (x, y) = (window.width / 2 - reach, window.height / 2 - reach)
  middle = BoundingBox { x, y, width: reach * 2, height: reach * 2 }
  not boxes.any(box => box.overlaps(middle))
}

// ## Phones

test "the panels fit a phone, and leave the middle of the reef clear" {
  set_time_limit(16m)
  (width, height) = each((360, 740), (844, 390))
  tab = open_reef(width, height)
  wait(300ms)
  panels = panels_of(tab)
  expect panels.size == 4 and keep_their_places(panels, whole_window(width, height), 30)
  (took, party) = (tab.bounding_box(css("th", text: "Took")), tab.bounding_box(css(".party")))
  expect took.x + took.width <= party.x + party.width
}

test "the open logbook fits a phone, and leaves the middle of the reef to be tapped" {
  set_time_limit(16m)
  (width, height) = each((360, 740), (844, 390), (800, 600))
  tab = paused_reef(width, height, has_touch: true)
  press_keys(tab, ["l", "7"])
  press_button(tab, "Take all out: Sergeants")
  expect keep_their_places(panels_of(tab), whole_window(width, height), 30)
  expect not tab.overflows_horizontally(css(".pages"))
  parts = tab.bounding_boxes(css(".figures :is(b, button, .now, .before)"))
  expect parts.size == 49 and are_apart(parts)

  // The second tap has nothing left to catch, and a phone shows only that message.
  for _ in 0..2 {
    press_at(tab, css("canvas"), F64(width / 2), F64(height / 2), by: :finger)
    wait(100ms)
  }

  expect messages(tab).size == (if width == 800 { 2 } else { 1 })
  expect messages(tab)[0] == "The net caught no fish."
  toolbar = tab.bounding_box(css(".toolbar .panel"))
  expect not tab.bounding_boxes(css(".toast")).any(box => box.overlaps(toolbar))
}

test "all eight tools can be tapped on a phone, and each label keeps to its own button" {
  set_time_limit(16m)
  (width, height) = each((390, 780), (320, 640), (710, 390))
  tab = open_reef(width, height, has_touch: true)
  tab.set_frame_rate(12)
  wait(300ms)
  (bar, buttons) =
    (tab.bounding_box(css(".toolbar .panel")), tab.bounding_boxes(css(".tools button")))
  expect contains(whole_window(width, height), bar)
  expect Tool.all.size == 8 and buttons.size == 12 and are_apart(buttons)
  for index, label in tab.bounding_boxes(css(".tools button span")) {
    expect contains(bar, buttons[index]) and contains(buttons[index], label)
    expect buttons[index].width >= 30
  }

  for tool in Tool.all.reversed() {
    tab.tap(tool.label)
    expect tab.attribute(tool.label, "aria-pressed") == "true"
  }
}

test "an octopus that has no fish says so in one line, which is in sight even on a phone" {
  set_time_limit(16m)
  (width, height) = each((390, 780), (1280, 750))
  tab = paused_reef(width, height)
  press_keys(tab, ["l"])
  expect tab.count(css(".alone")) == 0
  for name in ["Goatfish", "Wrasses", "Groupers", "Sergeants"] { tab.click("Take all out: {name}") }
  press_button(tab, "Shut the logbook")
  expect tab.texts(css(".alone")) == ["No fish are with it now."]
  (line, panel) = (tab.bounding_box(css(".alone")), tab.bounding_box(css(".party")))
  expect line.height < 24 and contains(panel, line) and panel.y + panel.height < 240

  press_keys(tab, ["l"])
  for name in ["Goatfish", "Wrasses", "Groupers", "Sergeants"] { tab.click("Put back: {name}") }
  press_button(tab, "Shut the logbook")
  hurry(tab, 3)
  expect tab.count(css(".alone")) == 0 and tab.count(css(".party .fish")) > 0
}

test "the whole reef still fits when a phone is turned upright" {
  set_time_limit(16m)
  tab = paused_reef(800, 600)
  tab.resize(844, 390)
  wait(200ms)
  tab.press("w")
  wait(3s)
  tab.resize(390, 844)
  tab.set_gpu_drawing(true)
  wait(200ms)
  expect tab.attribute("Whole reef", "aria-pressed") == "true"
  for x in [F64(3), 387] {
    sea = tab.color_at(css("canvas"), x, 422)
    expect sea.r < 20 and sea.g < 70 and sea.b > sea.g + 20
  }
}

// ## A small phone, held sideways

// Taps Shrimp and then the middle of the window, and returns the logbook's marks.
fn hide_shrimp_in_middle(tab: BrowserTab, width: Int, height: Int) -> List<Text> {
  tab.tap("Shrimp")
  press_at(tab, css("canvas"), F64(width) / 2, F64(height) / 2, by: :finger)
  press_button(tab, "Logbook", by: :finger)
  marks(tab)
}

test "at 667 by 375 the octopus is in sight, half the window is reef, and a tap reaches it" {
  set_time_limit(16m)
  tab = paused_reef(667, 375, has_touch: true)
  covers = panels_of(tab)
  name = tab.bounding_box(css(".tags span", text: "Rufus the Restless"))
  octopus = BoundingBox { x: name.x + name.width / 2 - 20, y: name.y - 60, width: 40, height: 40 }
  expect not covers.any(box => box.overlaps(octopus))
  expect covers.sum(box => box.width * box.height) <= 667.0 * 375.0 / 2
  expect hide_shrimp_in_middle(tab, 667, 375) == ["0:20 Hid 12 shrimp."]
}

// Scrolls a panel down until all of a row shows under its table's headings.
fn scroll_to(tab: BrowserTab, panel: Str, row: Str) {
  (frame, box) = (tab.bounding_box(panel), tab.bounding_box(row))
  tab.scroll_by(panel, 0, max((box.y + box.height + 1 - frame.y - frame.height).ceil(), 0))
  wait(300ms)
}

test "on a small phone held sideways, the reef, every tool and every fish's counts are in reach" {
  set_time_limit(16m)
  (width, height) = each((568, 260), (568, 320), (640, 360), (704, 390), (640, 480))
  tab = paused_reef(width, height, has_touch: true)
  expect tab.count(css(".fish")) == 4
  for number in 2..=5 {
    row = ".memory tr[aria-rowindex='{number}']"
    scroll_to(tab, css(".party"), css(row))
    (panel, heading) = (tab.bounding_box(css(".party")), tab.bounding_box(css("th", text: "Took")))
    for cell in tab.bounding_boxes(css("{row} td")) {
      expect contains(panel, cell) and contains(panel, heading) and not cell.overlaps(heading)
    }
  }

  expect hide_shrimp_in_middle(tab, width, height) == ["0:20 Hid 12 shrimp."]
  press_button(tab, "Logbook", by: :finger)
  for label in Tool.all.map(tool => "{tool.label}") + ["Whole reef", "Faster", "Pause", "Logbook"] {
    press_button(tab, label, by: :finger)
    expect tab.attribute(label, "aria-pressed") == "true"
  }
}

test "on a small phone held sideways, the sergeants' row shows whole, and its buttons work" {
  set_time_limit(16m)
  (width, height) = each((640, 280), (568, 260))
  tab = paused_reef(width, height, has_touch: true)
  press_button(tab, "Logbook", by: :finger)
  row = ".figures tbody tr:last-child"
  scroll_to(tab, css(".pages"), css(row))
  (pages, headings) = (tab.bounding_box(css(".pages")), tab.bounding_box(css(".figures thead")))
  sergeants = tab.bounding_box(css(row))
  expect contains(pages, sergeants)
    and contains(pages, headings)
    and not headings.overlaps(sergeants)

  buttons = tab.bounding_boxes(css("{row} button"))
  for index, in_bucket in ["188", "0"] {
    press_in_logbook(tab, buttons[index], by: :finger)
    expect tab.texts(css("{row} td:nth-child(3)")) == [in_bucket]
    expect tab.bounding_boxes(css("{row} button")) == buttons
  }
}

// ## Where the layout changes

test "up to 368 high, the hint is under the title, and gives way to the logbook" {
  set_time_limit(16m)
  tab = paused_reef(640, 368)
  (title, hint) = (tab.bounding_box(css(".masthead")), tab.bounding_box(css(".hint")))
  expect hint.x == title.x and is_just_above(title, hint)
  press_keys(tab, ["l"])
  expect tab.is_visible(css(".logbook")) and not tab.is_visible(css(".hint"))
}

test "at 369 high, the hint is just above the toolbar, even when the logbook is open" {
  set_time_limit(16m)
  tab = paused_reef(640, 369)
  hint = tab.bounding_box(css(".hint"))
  expect is_just_above(hint, tab.bounding_box(css(".toolbar .panel")))
  press_keys(tab, ["l"])
  expect tab.is_visible(css(".logbook")) and tab.bounding_box(css(".hint")) == hint
}

fn is_just_above(upper: BoundingBox, lower: BoundingBox) -> Bool {
  0 <= lower.y - (upper.y + upper.height) < 10
}

test "a small window has no diary or counts, and a narrow one has the logbook or the party" {
  set_time_limit(16m)
  tab = open_reef(800, 600)
  tab.set_frame_rate(12)
  wait(8s)
  tab.press("p")
  for (width, height, is_small, is_narrow) in [
    (705, 600, false, false),
    (1000, 481, false, false),
    (704, 600, true, true),
    (1000, 480, true, false),
  ] {
    tab.resize(width, height)
    for part in [".diary li", ".population", ".fates"] {
      expect tab.is_visible(css(part)) == not is_small
    }

    expect tab.is_visible(css(".party"))
    press_keys(tab, ["l"])
    expect tab.is_visible(css(".logbook")) and tab.is_visible(css(".party")) == not is_narrow
    press_keys(tab, ["l"])
  }
}

// ## Any window

const listed_sizes: [u8] = embed "window_sizes.txt"

fn window_sizes() -> List<(Int, Int)> {
  lines = listed_sizes.utf8_lossy().lines().filter(line => not line.starts_with("#")).join(" ")
  lines.words().list().map(size => {
    sides = size.split('x').list().map(side => side.to_int() else panic("it's a number"))
    (sides[0], sides[1])
  })
}

expect window_sizes().size > 100 and window_sizes().has((640, 369))

// The 30 pixels round the middle, or more where the camera lets an octopus stray farther.
fn clearance_in(width: Int, height: Int) -> F64 {
  max(F64(Camera { window: vec2(F32(width), F32(height)) }.clear_reach()) + 10, 30)
}

// Everything is at its largest: the party, its panel's buttons, the hint and the messages.
fn crowded_reef(has_touch: Bool) -> BrowserTab {
  tab = paused_reef(800, 600, has_touch: has_touch)
  tab.press("6")
  for _ in 0..402 { tab.press("t") }
  tab.press("p")
  wait(2s)
  for key in ["p", "t", "t", "t", "left", "1"] { tab.press(key) }
  wait(500ms)
  expect tab.count(css(".fish")) > 20 and tab.count(css(".toast")) > 0 and tab.is_visible("Follow")
  tab
}

test "in any window, the panels keep apart and leave the middle clear, and every tool shows" {
  set_time_limit(16m)
  tab = crowded_reef(each(false, true))
  var faults = List<Text>()
  for (width, height) in window_sizes() {
    tab.resize(width, height)
    (panels, toasts) = (panels_of(tab), tab.bounding_boxes(css(".toast")))
    (bar, buttons) =
      (tab.bounding_box(css(".toolbar .panel")), tab.bounding_boxes(css(".tools button")))
    expect panels.size == 4 and buttons.size == 12
    (window, clearance) = (whole_window(width, height), clearance_in(width, height))
    checks = [
      ("panels", keep_their_places(panels, window, clearance)),
      ("messages", keep_their_places(toasts, window, clearance) and are_apart(buttons + toasts)),
      ("tools", buttons.all(box => contains(bar, box) and min(box.width, box.height) >= 30)),
    ]
    for (name, holds) in checks {
      if not holds { faults.push("{width} by {height}: {name}") }
    }
  }

  expect faults == []
}

test "in any window, the open logbook keeps apart from the other panels and the toolbar" {
  set_time_limit(16m)
  tab = paused_reef(800, 600, has_touch: true)
  press_button(tab, "Logbook", by: :finger)
  faults = window_sizes().filter(((width, height)) => {
    tab.resize(width, height)
    not keep_their_places(panels_of(tab), whole_window(width, height), none)
  })

  expect faults == []
}

// In a reef's first span, the line about "was" is at its longest.
test "the buttons stay put in any window, however long the marks grow and wherever it's scrolled" {
  set_time_limit(16m)
  (width, height) = each((360, 740), (740, 600), (1280, 1000))
  tab = paused_reef(width, height)
  press_keys(tab, ["l"])
  tab.click("Field guide")
  press_button(tab, "Start again")
  tab.scroll_by(css(".pages"), 0, 1000)
  wait(300ms)
  (buttons, pages) = (bucket_buttons(tab), tab.bounding_box(css(".pages")))
  for count in 1..=2 {
    for box in buttons[6..] + buttons[4..] {
      press_in_logbook(tab, box)
      expect bucket_buttons(tab) == buttons
    }

    expect marks(tab).size == count and tab.bounding_box(css(".pages")) == pages
    hurry(tab, 11)
  }
}

// ## The octopus that's followed

// Its name is drawn 1.15 meters below it, and a meter is 36 pixels in a small window.
fn followed_octopus(tab: BrowserTab) -> BoundingBox {
  name = tab.bounding_box(css(".tags .ink-octopus"))
  BoundingBox { x: name.x + name.width / 2 - 5, y: name.y - 1.15 * 36 - 5, width: 10, height: 10 }
}

test "an octopus that's followed doesn't swim in behind a panel, even at the faster pace" {
  set_time_limit(16m)
  (width, height) = each((568, 260), (320, 568))
  tab = paused_reef(width, height, has_touch: true)
  tab.press("f")
  for _ in 0..30 {
    wait(400ms)
    octopus = followed_octopus(tab)
    expect not panels_of(tab).any(box => box.overlaps(octopus))
  }
}

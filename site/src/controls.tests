// The keyboard and the mouse.
import test_tabs { BrowserTab, css, wait }
import ./browsing { paused_reef, press_at, press_button, press_keys, shrimp_counts }
import ./page/tools { Tool }

with test_tabs

// ## The keyboard

test "the arrows still roam after a tool has been picked" {
  set_time_limit(16m)
  tab = paused_reef(800, 600)
  tab.click("Shrimp")
  expect not tab.is_visible("Follow")
  tab.press("left")
  expect tab.is_visible("Follow")
}

// The octopus's name is drawn at a fixed place on a paused reef.
fn landmark(tab: BrowserTab) -> (F64, F64) {
  wait(100ms)
  box = tab.bounding_box(css(".tags .ink-octopus"))
  (box.x, box.y)
}

test "each of the camera's keys moves it, whichever control has the focus" {
  set_time_limit(16m)
  tab = paused_reef(800, 600)
  tab.press("up")

  // That's enough presses of Tab to go round all the controls.
  for _ in 0..=tab.count(css("button, [tabindex]")) {
    for key in ["left", "right", "up", "down", "+", "-"] {
      before = landmark(tab)
      tab.press(key)
      expect landmark(tab) != before
    }

    tab.press("tab")
  }

  tab.focus("Pause")
  tab.press("0")
  expect tab.attribute("Whole reef", "aria-pressed") == "true"
}

test "shrimp can be hidden with only a keyboard" {
  set_time_limit(16m)
  tab = paused_reef(800, 600)
  before = shrimp_counts(tab).hiding
  press_keys(tab, ["2", "t"])
  expect shrimp_counts(tab).hiding == before + 12
}

// Returns what the page says once a tool has been used, somewhere away from the first party.
fn after_using(tool: Tool, with_pointer: Bool) -> Text {
  tab = paused_reef(800, 600)
  for _ in 0..12 { tab.press("left") }
  tab.press("{Int(tool) + 1}")
  wait(300ms)
  before = tab.screen()
  if with_pointer { press_at(tab, css("canvas"), 400, 300) } else { tab.press("t") }

  wait(300ms)
  after = tab.screen()
  tab.close()
  expect after != before
  after
}

test "with each tool, the keyboard does just what a tap in the middle of the window does" {
  set_time_limit(16m)
  tool = each(Tool.all)
  expect after_using(tool, false) == after_using(tool, true)
}

test "a key that's held down acts once, unless it moves the camera" {
  set_time_limit(16m)
  tab = paused_reef(800, 600)
  before = shrimp_counts(tab).hiding
  tab.press("2")
  for key in ["t", "w"] {
    tab.key_down(key)
    tab.key_repeat(key)
    tab.key_up(key)
  }

  wait(300ms)
  expect tab.attribute("Whole reef", "aria-pressed") == "true"
  expect shrimp_counts(tab).hiding == before + 12

  // An arrow lets go of the party, so that the camera moves only for the key.
  tab.press("left")
  tab.key_down("+")
  zoomed = landmark(tab)
  tab.key_repeat("+")
  expect landmark(tab) != zoomed
}

test "P and F each ask for their pace, or for the normal one if the reef has theirs already" {
  set_time_limit(16m)
  tab = paused_reef(800, 600)
  for (key, pressed) in [("f", "Faster"), ("p", "Pause"), ("p", ""), ("f", "Faster"), ("f", "")] {
    press_keys(tab, [key])
    for button in ["Pause", "Faster"] {
      expect tab.attribute(button, "aria-pressed") == "{button == pressed}"
    }

    // The reef eats about 35 shrimp in a second of its own.
    wait(200ms)
    before = shrimp_counts(tab).eaten
    wait(1s)
    eaten = shrimp_counts(tab).eaten - before
    expect match pressed {
      "Pause" => eaten == 0
      "Faster" => eaten > 70
      else => 0 < eaten < 70
    }
  }
}

// The octopus that's watched now, and those that each press of N goes on to.
fn parties_by_n(tab: BrowserTab, presses: Int) -> List<Text> {
  var names = tab.texts(css(".party h2"))
  for _ in 0..presses {
    press_keys(tab, ["n"])
    names.append(tab.texts(css(".party h2")))
  }

  names
}

test "N goes to the next party that has several kinds of fish" {
  set_time_limit(16m)
  expect parties_by_n(paused_reef(800, 600), 3)
    == ["Rufus the Restless", "Ottilie the Patient", "Inka the Sly", "Sepia the Grand"]
}

test "N goes to the very next party if none has any fish" {
  set_time_limit(16m)
  tab = paused_reef(800, 600)
  press_keys(tab, ["l"])
  for name in ["Goatfish", "Wrasses", "Groupers", "Sergeants"] { tab.click("Take all out: {name}") }
  expect parties_by_n(tab, 2) == ["Rufus the Restless", "Ceto the Elder", "Bruno the Bold"]
}

// ## The mouse

test "zooming keeps hold of the party, an arrow lets go, and Follow brings it back to the middle" {
  set_time_limit(16m)
  tab = paused_reef(1280, 750)
  opening = landmark(tab)
  tab.scroll_by(css("canvas"), 0, 100)
  scrolled = landmark(tab)
  expect scrolled.1 < opening.1 and not tab.is_visible("Follow")
  tab.press("+")
  zoomed = landmark(tab)
  expect zoomed.1 > scrolled.1 and not tab.is_visible("Follow")

  tab.press("left")
  expect landmark(tab).0 > zoomed.0 + 10 and tab.is_visible("Follow")
  tab.click("Follow")
  wait(4s)
  name = tab.bounding_box(css(".tags span", text: "Rufus the Restless"))
  expect not tab.is_visible("Follow")
  expect (name.x + name.width / 2 - 640).abs() < 1 and (name.y - zoomed.1).abs() < 1
}

test "a right click doesn't use the tool, and a left click after it does" {
  set_time_limit(16m)
  tab = paused_reef(800, 600)
  before = shrimp_counts(tab).hiding
  tab.press("2")
  tab.right_click(css("canvas"))
  wait(300ms)
  expect shrimp_counts(tab).hiding == before
  press_button(tab, css("canvas"))
  expect shrimp_counts(tab).hiding == before + 12
}

// The keyboard, the mouse's other buttons, and the window's size.
import test_tabs { BrowserTab, css, wait }
import ./viewer { open_reef }

with test_tabs

// Nothing moves on it until the viewer does something.
fn paused_reef() -> BrowserTab {
  tab = open_reef(800, 600)
  tab.set_frame_rate(12)
  tab.press("p")
  wait(300ms)
  tab
}

// ## The keyboard

test "the arrows still roam after a tool has been picked" {
  set_time_limit(16m)
  tab = paused_reef()
  tab.click("Shrimp")
  expect not tab.is_visible("Follow")
  tab.press("left")
  expect tab.is_visible("Follow")
}

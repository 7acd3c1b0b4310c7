import test_tabs { open_tab }

test "a browser with no GPU is told so" with test_tabs {
  tab = open_tab("/")
  expect tab.is_visible("This reef needs a browser that has WebGPU.")
}

import test_tabs { css, open_tab, wait }

test "the picture draws back from the house as the moon rises" with test_tabs {
  tab = open_tab("/")
  tab.set_frame_rate(4)
  wait(1s)
  before = tab.color_at(css("#land"), 300.0, 300.0)
  tab.click("Rise")
  wait(3s)
  expect tab.color_at(css("#land"), 300.0, 300.0) != before
}

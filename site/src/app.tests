import test_tabs { css, open_tab, wait }

test "the clock runs at the chosen pace, and only while it's playing" with test_tabs {
  tab = open_tab("/")
  tab.set_frame_rate(10)
  wait(2s)
  expect tab.texts(css("#clock")) == ["08:00"]
  tab.click("Play")
  wait(2300ms)
  expect tab.texts(css("#clock")) == ["08:06"]
  tab.click("Fast")
  wait(1s)
  tab.click("Pause")
  wait(2s)
  expect tab.texts(css("#clock")) == ["08:16"]
  expect tab.texts(css("#coming")) == ["Next forecast at 08:45"]
}

import test_tabs { css, open_tab, wait }
import ./helpers { open_game, orders_given }

test "the clock runs at the chosen pace, and only while it's playing" with test_tabs {
  tab = open_tab("/")
  tab.set_frame_rate(10)
  wait(2s)
  expect tab.texts(css("#clock")) == ["08:00"]
  tab.click("Play")
  wait(2300ms)
  expect tab.texts(css("#clock")) == ["08:06"]
  tab.click("Fast")
  wait(1s)
  tab.click("Pause")
  wait(2s)
  expect tab.texts(css("#clock")) == ["08:16"]
  expect tab.texts(css("#coming")) == ["Next forecast at 08:45"]
}

test "the page fits a phone, and a bus can be sent from there" with test_tabs {
  tab = open_game()
  tab.resize(390, 800)
  tab.click("Bus 20")
  expect not tab.overflows_horizontally(css("html"))
    and not tab.overflows_horizontally(css("aside"))
  expect tab.bounding_box(css("#map")).height > 250.0 and not tab.is_disabled("Zoom out")
  tab.click("Send to Vetch Sands")
  expect orders_given(tab) == [(19, 52)]
}

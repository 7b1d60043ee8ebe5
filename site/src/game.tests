import test_tabs { BrowserTab, TestColor, css, open_tab, wait }
import ./helpers { open_game, text_of }
import ./rules/helpers as rule_helpers { at }

with test_tabs

const catching_up = "This day has been played in another tab, so it goes on from there."

// A few of a canvas's pixels, which are enough to tell one picture from another.
fn picture(tab: BrowserTab, canvas: Str) -> List<TestColor> {
  box = tab.bounding_box(css(canvas))
  [(0.5, 0.15), (0.45, 0.35), (0.6, 0.3), (0.3, 0.75)].map(
    ((across, down)) => tab.color_at(css(canvas), box.width * across, box.height * down)
  )
}

fn tile_pictures(tab: BrowserTab) -> List<List<TestColor>> {
  List.filled_by(tab.count(css("nav canvas")), group => picture(tab, "#tile-{group + 1} canvas"))
}

fn subject_of(tab: BrowserTab, number: Int) -> Text {
  (tab.attribute(css("#tile-{number} canvas"), "aria-label") else "").cut_text(" over").0
}

test "going back to an eclipse shows its own photographs" {
  set_time_limit(300s)
  tab = open_game(second: at(12, 58))
  tab.visit("/?eclipse=42")
  for label in ["Stop the clock for news", "Fast", "Play"] { tab.click(label) }
  wait(55s)
  for label in ["Back to the map", "Menu", "Back to eclipse 1"] { tab.click(label) }
  wait(2s)
  expect tab.texts(css(".tally"))[..11].join(",")
    == "0 s,0 s,0 s,444 s,444 s,440 s,440 s,437 s,437 s,443 s,443 s"
  for number in 1..=11 {
    expect subject_of(tab, number) == (if number <= 3 { "Dark clouds" } else { "The eclipsed sun" })
  }

  pictures = tile_pictures(tab)
  tab.reload()
  wait(2s)
  expect pictures.size == 11 and tile_pictures(tab) == pictures
}

test "a tab that catches up shows the photographs of the day that it has caught up with" {
  set_time_limit(300s)
  (tab, behind) = (open_game(second: at(12, 58)), open_tab("/"))
  behind.resize(1380, 860)
  behind.set_frame_rate(4)
  for label in ["Menu", "Start this eclipse again", "Give it up", "Stop the clock for news"] {
    tab.click(label)
  }

  for label in ["Bus 1", "Send to Damson Wood", "Fast", "Play"] { tab.click(label) }
  wait(36s)
  tab.click("Slow")
  expect test_tabs.becomes_true(60s, () => text_of(tab, "#clock") == "12:54")
  tab.click("Pause")
  behind.click("Play")
  wait(2s)
  expect behind.is_visible(catching_up) and text_of(behind, "#tile-1 .tally") == "382 s"
  expect subject_of(behind, 1) == "The eclipsed sun" and tile_pictures(behind) == tile_pictures(tab)
}

import test_tabs { BrowserTab, css, open_blank_tab, open_tab, wait }
import ../helpers { Kept, catching_up, click_each, moves_made, open_game, store_days, text_of }
import ../rules/eclipse { day_length }
import ../rules/eclipse_one {
  at, call_at, damson_wood, gorse_cove, lark_tor, order_at, teasel_tor, vetch_sands,
}

with test_tabs

// Opens the menu, and returns the eclipses that it leads back to.
fn ways_back(tab: BrowserTab) -> List<Int> {
  tab.click("Menu")
  tab.texts(css("[role=menuitem]"))[3..].map(item => {
    item.strip_prefix("Back to eclipse ")?.to_int() else panic("the menu says {item}")
  })
}

test "a reload comes back to the same moment, with the clock stopped" {
  set_time_limit(120s)
  tab = open_game(second: 3600)
  tab.click("Play")
  wait(1300ms)
  tab.click("Pause")
  paused_at = text_of(tab, "#clock")
  expect "09:00" < paused_at < "09:05"
  tab.reload()
  expect text_of(tab, "#clock") == paused_at and tab.is_visible("Play")
}

test "the pause is saved, however the clock was stopped" {
  set_time_limit(120s)
  tab = open_game(second: 3600)
  tab.click("Play")
  wait(1300ms)
  labels: List<Str> = each(
    ["Menu", "Start this eclipse again", "Keep playing"],
    ["Menu", "Another eclipse", "Keep playing"],
    ["Menu", "Another eclipse"],
  )
  click_each(tab, labels)
  paused_at = text_of(tab, "#clock")
  expect "09:00" < paused_at < "09:05"
  tab.reload()
  expect text_of(tab, "#clock") == paused_at
}

test "a reload keeps each order at the second that it was given" {
  set_time_limit(120s)
  tab = open_game(second: 3600)
  for number in [20, 3] {
    tab.click("Bus {number}")
    tab.click("Send to {tab.texts(css("td .name"))[4]}")
    tab.click("Play")
    wait(1300ms)
    tab.click("Pause")
  }

  // The table has the time at which the picked bus could be ready at each field.
  (moves, tiles, panel) = (moves_made(tab), text_of(tab, ".tile"), text_of(tab, "aside"))
  expect moves is [:order(19, _), :order(2, _)]
  tab.reload()
  tab.click("Bus 3")
  expect moves_made(tab) == moves
  expect text_of(tab, ".tile") == tiles and text_of(tab, "aside") == panel
}

test "a link opens its own eclipse, and a bad one opens the day that was being played" {
  set_time_limit(120s)
  tab = open_game(second: 3600)
  tab.visit("/?eclipse=42")
  expect tab.has_text(css(".title"), "Eclipse 42, over") and text_of(tab, "#clock") == "08:00"
  for address in ["/?eclipse=0", "/?eclipse=moon", "/?eclipse=1"] {
    tab.visit(address)
    expect tab.has_text(css(".title"), "Eclipse 1, over") and text_of(tab, "#clock") == "09:00"
  }
}

test "a save that has been tampered with does no harm" {
  set_time_limit(120s)
  (tab, key) = (open_blank_tab(), each("progress", "day/1"))
  for text in [
    "nonsense",
    `{"seed":0}`,
    `{"seed":1,"orders":[{"second":0,"group":70,"field":999,"is_call":true}]}`,
    `{"seed":1,"orders":[{"second":0,"group":70,"field":999,"is_take_back":true}]}`,
    `{"seed":1,"orders":[{"second":0,"group":0,"field":999,"is_take_back":true}]}`,
    `{"seed":1,"second":-5,"orders":[{"second":-9,"group":70,"field":999}]}`,
  ] {
    tab.store(:local, key, text)
    tab.visit(if key == "progress" { "/" } else { "/?eclipse=1" })
    expect text_of(tab, "#clock") == "08:00"
  }
}

test "playing an eclipse from a link leaves the day that was under way as it was" {
  set_time_limit(120s)
  tab = open_game(second: 3600)
  tab.click("Bus 4")
  tab.click("Send to Damson Wood")
  tab.visit("/?eclipse=42")
  tab.click("Play")
  tab.visit("/?eclipse=1")
  tab.click("Bus 4")
  expect text_of(tab, "#clock") == "09:00"
  expect text_of(tab, "[aria-current=true] .name") == "Damson Wood"
}

test "a tab that has fallen behind doesn't undo another's orders" {
  set_time_limit(120s)
  tab = open_game()
  behind = open_tab("/")
  tab.click("Bus 4")
  tab.click("Send to Damson Wood")
  labels: List<Str> =
    each(["Play"], ["Bus 1", "Send to Gorse Cove"], ["Menu", "Start this eclipse again"])
  click_each(behind, labels)
  expect moves_made(tab) == [:order(3, damson_wood)]

  expect behind.is_visible(catching_up)
  behind.click("Bus 20")
  behind.click("Send to Vetch Sands")
  expect moves_made(tab) == [:order(3, damson_wood), :order(19, vetch_sands)]
}

test "when two tabs run the same day at once, one of them stops" {
  set_time_limit(120s)
  tabs = [open_game(), open_tab("/")]
  tabs[1].set_frame_rate(4)
  for tab in tabs { tab.click("Play") }
  wait(4s)
  states = tabs.map(tab => (text_of(tab, ".play"), tab.is_visible(catching_up)))
  expect states.sorted() == [("Pause", false), ("Play", true)]
}

test "two tabs can run different eclipses at once, and both are kept" {
  set_time_limit(120s)
  tabs = [open_game(second: 3600), open_tab("/?eclipse=42")]
  tabs[1].set_frame_rate(4)
  for tab in tabs { tab.click("Play") }
  wait(2500ms)
  for tab in tabs { tab.click("Pause") }
  times = tabs.map(tab => text_of(tab, "#clock"))
  expect times[0] > "09:05" and times[1] > "08:05"
  tabs[0].visit("/?eclipse=42")
  tabs[1].visit("/?eclipse=1")
  expect tabs.map(tab => text_of(tab, "#clock")) == times.reversed()
}

test "a save that fails isn't taken for another tab's" {
  set_time_limit(120s)
  tab = open_game(second: 3600)
  tab.set_storage_full(true)
  click_each(tab, [
    "Bus 4",
    "Send to Damson Wood",
    "Menu",
    "Start this eclipse again",
    "Give it up",
  ])
  click_each(tab, ["Bus 1", "Send to Gorse Cove", "Bus 4", "Send to Damson Wood"])
  expect tab.is_visible("Your changes couldn't be saved on this device.")
  tab.set_storage_full(false)
  click_each(tab, ["Bus 20", "Send to Vetch Sands"])
  expect moves_made(tab) == [:order(0, gorse_cove), :order(3, damson_wood), :order(19, vetch_sands)]
    and not tab.is_visible(catching_up)
}

test "the menu leads back to each other day that's under way" {
  set_time_limit(120s)
  tab = open_game(second: 3600)
  tab.visit("/?eclipse=42")
  tab.click("Play")
  wait(1300ms)
  for (seed, earliest, latest) in [(1, "09:00", "09:00"), (42, "08:01", "08:04")] {
    expect ways_back(tab) == [seed]
    tab.click("Back to eclipse {seed}")
    wait(1s)
    expect earliest <= text_of(tab, "#clock") <= latest and text_of(tab, ".play") == "Play"
    expect tab.address() == "/?eclipse={seed}"
  }
}

test "a reload keeps the hold, the calls and the warning, and starting again gives six calls" {
  set_time_limit(300s)
  moves = [order_at(at(10, 15), 11, teasel_tor)]
  tab = open_game(second: at(10, 31), moves: moves)
  click_each(tab, ["Bus 12", "Hold a space", "Fast", "Play"])

  // The clock stops for the forecast.
  wait(4s)
  tab.reload()
  expect text_of(tab, "#clock") == "11:00" and text_of(tab, "#calls") == "5"
  expect text_of(tab, "#tile-12 .held") == "Held" and text_of(tab, "li.trouble time") == "10:31"
  expect text_of(tab, "li.trouble button") == "Bus 12 will find no room at Teasel Tor."

  click_each(tab, ["Stop the clock for news", "Fast", "Play"])
  wait(35s)
  expect text_of(tab, ".album h2") == "6,101 seconds of totality"
  expect tab.texts(css(".album dd"))[0] == "5,711 s"
  tab.click("Try this eclipse again")
  expect text_of(tab, "#clock") == "08:00" and text_of(tab, "#calls") == "6"
}

test "a call is saved at once, and a tab that has fallen behind doesn't undo it" {
  set_time_limit(120s)
  tab = open_game()
  behind = open_tab("/")
  click_each(tab, ["Bus 1", "Hold a space"])
  click_each(behind, ["Bus 2", "Hold a space"])
  expect behind.is_visible(catching_up) and text_of(behind, "#calls") == "5"
  expect text_of(behind, ".tile:has(.held) b") == "1"
}

test "a day that was saved before there were calls opens with all six, and with its warnings" {
  set_time_limit(120s)
  tab = open_blank_tab()
  tab.store(
    :local,
    "progress",
    `{"seed":1,"second":9600,"orders":[{"second":8100,"group":11,"field":20}],"earlier":[]}`,
  )
  tab.visit("/")
  expect text_of(tab, "#clock") == "10:40" and text_of(tab, "#calls") == "6"
  expect text_of(tab, "li.trouble button") == "Bus 12 will find no room at Teasel Tor."
}

test "a reload keeps what can be taken back, and what has been" {
  set_time_limit(300s)
  moves = [
    order_at(at(10, 15), 11, teasel_tor),
    call_at(at(10, 31), 11, teasel_tor),
    order_at(at(10, 31), 11, lark_tor),
  ]

  tab = open_game(second: at(10, 36), moves: moves)
  click_each(tab, ["Bus 12", "Take back"])
  tab.reload()
  tab.click("Bus 12")
  expect text_of(tab, "#call") == "It holds a space at Teasel Tor."
    and text_of(tab, "#calls") == "5"
  expect text_of(tab, "#way-back") == "Its last order has been taken back already."

  click_each(tab, ["Let go of this bus", "Stop the clock for news", "Fast", "Play"])
  wait(38s)
  expect text_of(tab, ".album h2") == "6,101 seconds of totality"
}

test "an order in an old save can be taken back, but not by a tab that has fallen behind" {
  set_time_limit(120s)
  tab = open_blank_tab()
  tab.store(
    :local,
    "progress",
    `{"seed":1,"second":8100,"orders":[{"second":8100,"group":11,"field":20,"is_call":false}]}`,
  )
  tab.visit("/")
  behind = open_tab("/")
  click_each(tab, ["Bus 12", "Send to Marten Pass"])
  behind.click("Bus 12")
  expect text_of(behind, "#way-back") == "Go back to Lark Tor."
  behind.click("Take back")
  expect behind.is_visible(catching_up) and moves_made(tab).size == 2
  behind.click("Bus 12")
  expect text_of(behind, "#way-back") == "Go back to Teasel Tor."
}

// A browser takes a moment to pass a save from one window to another. Here each window has storage
// of its own, so that the moment lasts until `pass_on_saves`.
data Windows { tabs: List<BrowserTab>, before: Map<Text, Text> }

// The first is on eclipse 1 at the plain address, and the second has followed a link.
fn Windows.new(second: Int, link: Str = "/?eclipse=42") -> Windows {
  tabs: List<BrowserTab> = [open_blank_tab(), open_blank_tab(browser: "unheard")]
  for index, tab in tabs {
    tab.set_frame_rate(4)
    store_days(tab, Kept { seed: 1, second }, [Kept { seed: 42, second }])
    tab.visit(if index == 0 { "/" } else { link })
  }

  Windows { before: storage_of(tabs[0]), tabs }
}

fn storage_of(tab: BrowserTab) -> Map<Text, Text> {
  Map.of(tab.stored_keys(:local), key => (key, tab.stored(:local, key) else ""))
}

// Where both have written to one key, the second window's write is the later.
fn Windows.pass_on_saves(self) {
  for after in @tabs.map(storage_of) {
    for key in @before.keys() + after.keys() {
      if after.get(key) == @before.get(key) { continue }
      for tab in @tabs { tab.store(:local, key, after.get(key)) }
    }
  }
}

test "two windows that give orders on different eclipses at the same instant both keep them" {
  set_time_limit(120s)
  windows = Windows(0)
  for tab in windows.tabs {
    tab.click("Bus 4")
    tab.click("Send to {tab.texts(css("td button[aria-current=false] .name"))[0]}")
  }

  fields = windows.tabs.map(tab => text_of(tab, "[aria-current=true] .name"))
  windows.pass_on_saves()
  for tab in windows.tabs {
    tab.click("Play")
    expect not tab.is_visible(catching_up)
    tab.click("Pause")
  }

  for index, tab in windows.tabs {
    tab.reload()
    tab.click("Bus 4")
    expect text_of(tab, "[aria-current=true] .name") == fields[index]
    expect ways_back(tab) == [[42, 1][index]]
  }
}

fn day_shown(tab: BrowserTab) -> Text { text_of(tab, ".title p, #clock, #calls, .tile, .album dd") }

type Reason = call | pause | end_of_day | starting_again | another_eclipse

fn cause_save(tab: BrowserTab, reason: Reason) {
  match reason {
    :call => click_each(tab, ["Bus 1", "Hold a space"])
    :pause | :end_of_day => {
      tab.click("Play")
      wait(2s)
      if reason == :pause { tab.click("Pause") }
    }
    :starting_again => click_each(tab, ["Menu", "Start this eclipse again", "Give it up"])
    :another_eclipse => click_each(tab, ["Menu", "Another eclipse", "Give it up"])
  }
}

test "whatever two windows save at the same instant, each keeps its day and its best score" {
  set_time_limit(300s)
  (second, reasons) = each(
    (0, [Reason.call, Reason.pause]),
    (3600, [Reason.starting_again, Reason.call]),
    (3600, [Reason.pause, Reason.another_eclipse]),
    (day_length - 20, [Reason.end_of_day, Reason.end_of_day]),
  )
  windows = Windows(second)
  for index, tab in windows.tabs { cause_save(tab, reasons[index]) }
  shown = windows.tabs.map(day_shown)
  windows.pass_on_saves()
  for index, tab in windows.tabs {
    tab.reload()
    expect day_shown(tab) == shown[index]
  }
}

test "of two saves of one eclipse at the same instant, the later stands, and the other is told" {
  set_time_limit(120s)
  windows = Windows(0, link: "/?eclipse=1")
  for index, tab in windows.tabs { click_each(tab, ["Bus {index + 1}", "Hold a space"]) }

  windows.pass_on_saves()
  for tab in windows.tabs { tab.click("Play") }
  expect windows.tabs.map(tab => tab.is_visible(catching_up)) == [true, false]
  expect windows.tabs.all(tab => text_of(tab, ".tile:has(.held) b") == "2")
}

test "the days and best scores that were all saved under one key still open" {
  set_time_limit(300s)
  tab = open_blank_tab()
  tab.set_frame_rate(4)
  tab.store(
    :local,
    "progress",
    `{"seed":42,"second":18660,"orders":[],"earlier":[{"seed":1,"second":17880,"orders":[]}]}`,
  )
  tab.store(:local, "bests", `[{"seed":1,"score":7000},{"seed":42,"score":2894}]`)
  tab.visit("/")
  expect text_of(tab, ".title p") == "Eclipse 42, over Pellam"
  expect text_of(tab, ".album h2") == "2,894 seconds of totality"
  expect tab.texts(css(".album dd"))[2] == "2,894 s"
  click_each(tab, ["Back to the map", "Menu", "Back to eclipse 1"])
  expect text_of(tab, "#clock") == "12:58" and text_of(tab, "#score") == "3,863"

  // A worse day doesn't replace the best score, and one that's given up doesn't come back.
  click_each(tab, ["Fast", "Play"])
  wait(10s)
  expect tab.texts(css(".album dd"))[2] == "7,000 s"
  tab.click("Chase another eclipse")
  tab.visit("/?eclipse=1")
  expect text_of(tab, "#clock") == "08:00"
  tab.click("Menu")
  expect tab.count(css("[role=menuitem]")) == 3
}

test "the menu follows what other tabs save, and a day that's given up takes no room" {
  set_time_limit(120s)
  (tab, other) = (open_game(), open_tab("/?eclipse=42"))
  click_each(other, ["Bus 1", "Hold a space"])
  expect ways_back(tab) == [42]
  click_each(other, ["Menu", "Another eclipse", "Give it up"])
  expect tab.count(css("[role=menuitem]")) == 3
  expect tab.stored_keys(:local) == ["day/1", "recent"]
  tab.visit("/")
  expect text_of(tab, ".title p") == text_of(other, ".title p")
}

test "a tab that missed another's save still doesn't undo it" {
  set_time_limit(120s)
  tab = open_blank_tab()
  tab.visit("/?eclipse=1")
  tab.store(:local, each("day/1", "progress"), `{"seed":1,"second":3600}`, is_heard: false)
  tab.click("Play")
  expect tab.is_visible(catching_up) and text_of(tab, "#clock") == "09:00"
}

test "a call, an order and a taking back are saved in just these words" {
  set_time_limit(120s)
  tab = open_tab("/?eclipse=1")
  click_each(tab, ["Bus 1", "Hold a space", "Send to Gorse Cove", "Take back"])
  expect tab.stored_keys(:local) == ["day/1", "recent"] and tab.stored(:local, "recent") == "[1]"
  expect tab.stored(:local, "day/1")
    == `{"seed":1,"second":0,"orders":[`
      + `{"second":0,"group":0,"field":1,"is_call":true,"is_take_back":false},`
      + `{"second":0,"group":0,"field":0,"is_call":false,"is_take_back":false},`
      + `{"second":0,"group":0,"field":1,"is_call":false,"is_take_back":true}]}`
}

test "a saved entry that has both flags is a call, and its field is ignored" {
  set_time_limit(120s)
  tab = open_blank_tab()
  day = `{"seed":1,"second":60,"orders":[{"second":0,"group":0,"field":0},`
    + `{"second":0,"group":0,"field":53,"is_call":true,"is_take_back":true}]}`
  tab.store(:local, "day/1", day)
  tab.visit("/?eclipse=1")
  tab.click("Bus 1")
  expect text_of(tab, "#clock") == "08:01" and text_of(tab, "#calls") == "5"
  expect text_of(tab, "#call") == "It holds a space at Gorse Cove."
  expect text_of(tab, "#way-back") == "Go back to Clover Cove."

  tab.click("Play")
  expect moves_made(tab) == [:order(0, gorse_cove), :call(0, gorse_cove)]
}

test "old and new saves share the menu, and the old are never written" {
  set_time_limit(120s)
  tab = open_blank_tab()
  older = `{"seed":7,"second":3600,"orders":[],"earlier":[`
    + `{"seed":1,"second":1800,"orders":[]},{"seed":9,"second":600,"orders":[]}]}`
  store_days(tab, Kept { seed: 42, second: 900 }, [Kept { seed: 1, second: 7200 }])
  tab.store(:local, "recent", "[42]")
  tab.store(:local, "progress", older)
  tab.visit("/")
  expect text_of(tab, ".title p") == "Eclipse 42, over Pellam" and text_of(tab, "#clock") == "08:15"
  expect ways_back(tab) == [1, 7, 9]
  tab.click("Back to eclipse 1")
  expect text_of(tab, "#clock") == "10:00"
  expect tab.stored(:local, "recent") == "[1,42]" and tab.stored(:local, "progress") == older
}

test "a day is under way once it has been begun, until it ends" {
  set_time_limit(120s)
  tab = open_blank_tab()
  store_days(tab, Kept { seed: 5, second: 0, moves: [order_at(0, 0, 0)] }, [
    Kept { seed: 4, second: 0 },
    Kept { seed: 3, second: day_length - 1 },
    Kept { seed: 2, second: day_length },
  ])
  tab.visit("/?eclipse=1")
  expect ways_back(tab) == [5, 3]

  // A day's own key hides an older version's, and it's listed even if "recent" has lost it.
  tab.store(:local, "recent", "[5]")
  tab.store(:local, "progress", `{"seed":4,"second":60,"earlier":[{"seed":6,"second":60}]}`)
  tab.reload()
  expect ways_back(tab) == [5, 3, 6]
}

test "a save makes its eclipse the latest, and leaves the other days as they were" {
  set_time_limit(120s)
  tab = open_blank_tab()
  store_days(tab, Kept { seed: 1, second: 60 }, [7, 42].map(seed => Kept { seed, second: 30 }))
  (seed, recent) = each((1, "[1,7,42]"), (42, "[42,1,7]"), (9, "[9,1,7,42]"))
  tab.visit("/?eclipse={seed}")
  before = storage_of(tab)
  click_each(tab, ["Bus 1", "Hold a space"])
  changed = storage_of(tab).filter((key, text) => key != "recent" and text != before.get(key))
  expect changed.keys() == ["day/{seed}"] and before.keys().all(key => storage_of(tab).has(key))
  expect tab.stored(:local, "recent") == recent
  tab.visit("/")
  expect text_of(tab, ".title p").starts_with("Eclipse {seed},") and text_of(tab, "#calls") == "5"
}

test "a tab that has fallen behind leaves its day without a word, and without undoing it" {
  set_time_limit(120s)
  tab = open_game(second: at(9, 0))
  store_days(tab, Kept { seed: 1, second: at(10, 0) }, [Kept { seed: 42, second: at(8, 15) }])
  for (seed, time) in [(42, "08:15"), (1, "10:00")] {
    click_each(tab, ["Menu", "Back to eclipse {seed}"])
    expect text_of(tab, "#clock") == time and tab.count(css(".toasts > *")) == 0
  }
}

test "saves that fail bring up one toast, which outlasts the day" {
  set_time_limit(120s)
  toast = "Your changes couldn't be saved on this device.|×"
  tab = open_game()
  tab.set_storage_full(true)
  click_each(tab, ["Bus 1", "Hold a space", "Bus 2", "Hold a space"])
  expect text_of(tab, "#calls") == "4" and text_of(tab, ".toast > *") == toast
  click_each(tab, ["Menu", "Start this eclipse again", "Give it up"])
  expect text_of(tab, "#calls") == "6" and text_of(tab, ".toast > *") == toast
}

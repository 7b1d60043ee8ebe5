# Reviews

## 2027-01-09, at 360cd58

### Bugs

**1. After a change of day, the tiles show the other day's photographs.**

- Input: play eclipse 1 with no orders, and pause at 12:58. Open `?eclipse=42`, and play it to the
  end with no orders. Press "Back to the map", and choose "Back to eclipse 1" from the menu.
- Right: each tile shows what its own group saw (SPEC.md). Buses 1 to 3 scored 0 under cloud, and
  buses 4 to 11 saw the corona. A reload shows just that.
- Seen: tiles 1 to 11 keep eclipse 42's photographs, above eclipse 1's scores. Buses 1 to 3 show a
  clear corona over "0 s", and buses 5 and 8 to 11 show only cloud over 437 to 444 s.
- It also happens when a tab catches up. Open that 12:58 day in two tabs. In the first, start it
  again, send bus 1 to Damson Wood at 08:00, and play to 12:54. Press Play in the second. Its tile 1
  says "382 s" under the old day's picture of cloud, while the first tab's shows the corona.

**2. A small one: the pause that "Keep playing" leaves isn't saved.**

- Input: on eclipse 1, press Play at 09:00. At 09:04, choose "Start this eclipse again" from the
  menu, and answer "Keep playing". The day is now paused at 09:04. Reload.
- Right: 09:04, since README.md says that it saves at each pause.
- Seen: 09:00. No order is lost, and at most five minutes of the day.

### For the owner to decide

- **A slip can still cost a held space for good.** The ticket has the bus hold its space again, with
  no time limit, but README.md refuses that while the field is full. On eclipse 1, send bus 12 to
  Teasel Tor at 10:15, hold a space at 10:31, and slip to Ember Meadow at 11:29. The space is gone
  27 seconds later, which is a sixth of a real second at the Steady pace, so nobody could press U in
  time. Sent back by hand at 11:30, the bus scores 0, where it would have had 390.
- **A bus can be turned away with no warning.** No warning is given from 12:36, or while a tile says
  "Too late". On eclipse 3, send bus 1 to Ferry Wood at 11:00, with "15 min to spare". The roads
  then make it too late, which only its tile and panel say, and it's turned away at 12:42. This
  follows README.md.

### What else was tried, and held

- Four whole days of random orders, calls and takings back in Chromium, with reloads, on eclipses
  3, 12, 777 and 9999. The scores and calls matched a replay of the save, no field was overfull, and
  each reload kept the tiles and what could be taken back. Also 240 random steps, with no panic.
- A double click on a row as the table sorts itself again, Space with the focus on a tile, a row
  or "Hold a space", sorting the table, saving a photograph, full storage (the page says so), and a
  menu of 38 unfinished days.
- All twenty buses' panels at 390 by 800 with a touch screen, which show two whole rows.
- README.md's gap that a plan doesn't foresee buses turned away elsewhere. On 60 eclipses, every bus
  was sent to its best field at 10:15. Of 601 turnings away, 51 had no warning, but each of those
  buses' plans said "No room" or "Too late" a minute before.
- Not tried: two tabs saving within a few milliseconds, and any browser but Chromium.

## 2027-01-09, a second review, at 4bab14a

The code hasn't changed since the review above, so its two bugs stand. All of this was seen in
Chromium, on the site that `stet release` writes. Positions are CSS pixels from the window's corner.

### Bugs

**1. On a phone, a tap on a field's card sends the bus to a field that's hidden behind it.**

- Input: eclipse 1 at 10:15, at 390 by 800 with a touch screen. Tap bus 12's tile, send it to Teasel
  Tor from the table, and hold a space. Slip, by tapping Ember Meadow on the map. Its card comes up
  over the foot of the map. Tap the card's words "70% clear".
- Right: no order, since the finger is on Ember Meadow's card and on no field. The panel should
  still say "Go back to Teasel Tor, and hold its space again."
- Seen: the bus is sent to Anvil Glade, which the card covers. "Take back" now leads only to Ember
  Meadow, so the hold and its call are lost for good, even with the clock stopped.
- The card also stays up after the slip is taken back, and the same tap then sends the bus to Anvil
  Glade, though that can be taken back.

**2. A press on the rim of the picked bus goes to whatever is under it.**

- Input: eclipse 1 at 10:15, at 1380 by 860. Pick bus 6. Press on its right-hand outline or white
  border, at (343, 334) or (345, 334), and drag to Nettle Tor.
- Right: bus 6 goes, since that's the bus under the pointer ("Drag a bus to a field", README.md).
- Seen: bus 7 goes, and starts packing up, while bus 6 stays.
- Or send bus 12 to Teasel Tor and hold a space. Click its lower right corner, at (555, 405), or the
  border between its wheels, at (542, 410). That should give no order, as a click on its middle
  gives none. It's sent back to Lark Tor, and its hold ends. A tap on the phone does the same.
- The rim is only some four pixels wide, and each of these orders can be taken back.

**3. A small one: a day's news stays on the screen in the next eclipse.**

- Input: on eclipse 1, send bus 12 to Teasel Tor at 10:15, and play until it's turned away at 12:12.
  Within six seconds, choose "Another eclipse" and "Give it up".
- Right: no warning, since nothing has happened on the new day.
- Seen: at 08:00 on another continent, "Teasel Tor is full. Bus 12 is heading for Marten Pass.",
  with its "Show bus 12" button, until its time runs out.

### For the owner to decide

- **Two windows do lose each other's saves, even on different eclipses.** README.md names this gap
  as "a few milliseconds", but a save was lost to one 25 ms later. Run eclipse 1 at Steady in one
  window, with no stops for news. In another, give an order on eclipse 42 about once a second. In
  three runs of four, within 43 orders, eclipse 1 stopped, went back to its last save but one, and
  said "This day has been played in another tab", which it hadn't. At Fast it stopped 26 times in
  395 orders. No order was lost in these runs.
- **Reloading the plain address can change the eclipse.** Open `/`, and make a call on eclipse 12.
  Open `?eclipse=42` in another tab, and press Play. Reload the first tab, and it's on eclipse 42.
  The menu does lead back to 12.
- **Holding Space down flips the clock at each repeat of the key,** so a long press to pause may
  leave it running.
- **A short phone shows little of the table.** Until the panel is scrolled, there's one row at 390
  by 664, part of one at 844 by 390, and none at 375 by 553. The ticket asks only for 390 by 800.

### What else was tried, and held

- The browser's Back button, to a page that was left paused or running, after play on the same
  eclipse or another. Storage that's blocked (the page says so), and nine odd addresses. A save
  that's cut short opens a new day of eclipse 12, with no word but no panic.
- A day of late orders on eclipse 5, played through the shadow. Its tiles, album and postcards are
  the same to the pixel after a reload, and its twenty captions fit the album's pictures and scores.
- A drag that's put back, ends off the map, or is joined by the right button. Dimmed zoom buttons,
  Space after a click on each of eight controls, Ctrl+H, a capital H, and turning the phone round.
- Thirty-one new eclipses in a row, which left the script's heap under 5 MB and the save no larger.
- The rules in site/src/rules were read against SPEC.md and the ticket, and I found no fault. I
  didn't run them on more days than these.
- Not tried: a real phone, and any browser but Chromium.

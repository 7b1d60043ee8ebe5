# Reviews

## 2027-01-09, at 360cd58

### Bugs

**1. After a change of day, the tiles show the other day's photographs.**

- Input: play eclipse 1 with no orders, and pause at 12:58. Open `?eclipse=42`, and play it to the
  end with no orders. Press "Back to the map", and choose "Back to eclipse 1" from the menu.
- Right: each tile shows what its own group saw (SPEC.md). Buses 1 to 3 scored 0 under cloud, and
  buses 4 to 11 saw the corona. A reload shows just that.
- Seen: tiles 1 to 11 keep eclipse 42's photographs, above eclipse 1's scores. Buses 1 to 3 show a
  clear corona over "0 s", and buses 5 and 8 to 11 show only cloud over 437 to 444 s.
- It also happens when a tab catches up. Open that 12:58 day in two tabs. In the first, start it
  again, send bus 1 to Damson Wood at 08:00, and play to 12:54. Press Play in the second. Its tile 1
  says "382 s" under the old day's picture of cloud, while the first tab's shows the corona.

**2. A small one: the pause that "Keep playing" leaves isn't saved.**

- Input: on eclipse 1, press Play at 09:00. At 09:04, choose "Start this eclipse again" from the
  menu, and answer "Keep playing". The day is now paused at 09:04. Reload.
- Right: 09:04, since README.md says that it saves at each pause.
- Seen: 09:00. No order is lost, and at most five minutes of the day.

### For the owner to decide

- **A slip can still cost a held space for good.** The ticket has the bus hold its space again, with
  no time limit, but README.md refuses that while the field is full. On eclipse 1, send bus 12 to
  Teasel Tor at 10:15, hold a space at 10:31, and slip to Ember Meadow at 11:29. The space is gone
  27 seconds later, which is a sixth of a real second at the Steady pace, so nobody could press U in
  time. Sent back by hand at 11:30, the bus scores 0, where it would have had 390.
- **A bus can be turned away with no warning.** No warning is given from 12:36, or while a tile says
  "Too late". On eclipse 3, send bus 1 to Ferry Wood at 11:00, with "15 min to spare". The roads
  then make it too late, which only its tile and panel say, and it's turned away at 12:42. This
  follows README.md.

### What else was tried, and held

- Four whole days of random orders, calls and takings back in Chromium, with reloads, on eclipses
  3, 12, 777 and 9999. The scores and calls matched a replay of the save, no field was overfull, and
  each reload kept the tiles and what could be taken back. Also 240 random steps, with no panic.
- A double click on a row as the table sorts itself again, Space with the focus on a tile, a row
  or "Hold a space", sorting the table, saving a photograph, full storage (the page says so), and a
  menu of 38 unfinished days.
- All twenty buses' panels at 390 by 800 with a touch screen, which show two whole rows.
- README.md's gap that a plan doesn't foresee buses turned away elsewhere. On 60 eclipses, every bus
  was sent to its best field at 10:15. Of 601 turnings away, 51 had no warning, but each of those
  buses' plans said "No room" or "Too late" a minute before.
- Not tried: two tabs saving within a few milliseconds, and any browser but Chromium.

# Reviews

## 2027-01-07, at 1437b6b (after spares)
One minor bug, which needs a very large network. No wrong figure, panic or broken rule about spares.

### What was tried
All of it on the built program, in a terminal.
- 840 screens of 120 random networks, against a model written for this review: the cities' figures,
  the repair list and the cursor's line. They had spares, zones, populations, ties, grids across the
  180th meridian, new heartbeats, and `c`, `z`, `a` and `x`. All agreed.
- A station and then its spare going silent as time passes, and spares with bad or repeated codes.
- Outlines through the places' middles, across the 180th meridian, and round each pole.
- Odd lines in the log: escapes, bad UTF-8, `nan`, huge delays, time zones, CR LF and half a line.
- A log that's renamed, removed, emptied, replaced, relinked or turned into a pipe while in use, and
  one of 1 GB, which is read in 2 s. A network file that's cut short, or written out twice.
- Long codes, odd names, the mouse, keys under the help, and terminals from 1 by 1 to 200 by 60.
- The largest grid, with 1,700 stations, 1,700 spares and delays that change every second.

Setting the computer's clock back wasn't tried.

### Bugs
**1. Holding `c` on a large network freezes the screen, and silent stations go on reading on time.**
- Input: the network of test/run.py without zones or spares (500 by 500, 1,700 stations), but with
  100 cities, a range of 300 km and `silent_after_seconds` of 10. Once it has started, give every
  station one heartbeat, and no more. A second later, hold `c` for 1.5 s, which is 50 presses. That's
  how the keys get to the middle of the cities' list.
- Right answer: `1700 silent` and an uncovered map, about 10 s after the heartbeats. NOTES.md says
  that a station goes silent on time (rule 5), and that the log is read twice a second. With one
  press of `c`, it comes at 11 s.
- What it did: it showed `1700 on time  0 late  0 silent` until 26 s after the heartbeats. At 11 s it
  drew a new screen, for another city, that still said so. The only sign was that the clock at the
  top had stopped. With test/run.py's own 20 cities and 100 km, holding `c` for 5 s put the silence
  off until 13 s.

### For the owner to decide
README.md or NOTES.md names each of these, or the ticket asks for it, so they aren't counted as bugs.
Each was seen on the zoned sample, and could mislead a technician.
1. **Codes that differ in the middle look alike in the repair list.** At 80 columns,
   `NET1.ALDR.00.HHZ` and `NET1.MILL.00.HHZ` are both `NET1.…0.HHZ`. That's the usual order of a
   seismic code, with the station in the middle. Only the selected station's line tells them apart.
2. **A dead spare goes unnoticed.** With both spares never heard, the screen reads `25 on time` and
   `0 silent`, with nothing to repair. It shows only when that station is selected.
3. **A late station with a working spare looks harmless.** With DUNE 9 s late and its spare on time,
   nothing is lost, and DUNE reads `late 9.0s` and regains 0.00s. That's right only if the real
   network takes whichever report comes first. It's the open question in NOTES.md.
4. **A station that's hours late counts as working.** With every station 2 h late, the cursor's line
   says `12/12 work`, the places show 0 and aren't uncovered, and every repair regains 0.00s.
5. **A restart can revive a station.** MILL's only line was dated 5 s ahead, so it was skipped and
   MILL was silent. After a restart 4 s later, the same line made MILL on time.
6. **Some changes to the log are missed, with no notice.** In each of these, a heartbeat was never
   read, and its station kept its old status:
   - the log's first line was rewritten in place, with a delay of 9.0
   - the log was emptied just after a line was added, as `copytruncate` does
   - after a rotation, a line went to the old log when the new one already had something in it
7. **Digits other than 0 to 9 are written on the map.** A city called `２３`, in full-width digits,
   puts that over uncovered places, where it can pass for a warning time.

## 2027-01-07, at afac301 (the same code, where the review above didn't look)
One more minor bug, which needs the clock to be set back. No wrong figure or panic. The bug and the
seven gaps above still stand.

### What was tried
- Setting the clock back by 3 s to an hour, at several points between heartbeats. This ran the real
  `main` on a simulated clock, in a test that isn't committed. All the rest was on the built program.
- Ctrl-Z, `bg` and `fg`, closing the terminal, resizing it while in use, pasted text, `NO_COLOR`, and
  keys that the help doesn't list. Pipes, a folder and swapped files as the arguments.
- 150 networks at the ends of the file's ranges, with odd names and 60 random keys each. None panicked.
- 40 odd network files: numbers in other forms, wrong types, deep nesting, a byte order mark and UTF-16.
- Heartbeats dated from the year 0 to 9999, a leap second, and other ways to write a time or a delay.
- 750,000 heartbeats over 100 rotations. All 1,500 bad lines among them were counted, and neither
  memory nor the number of open files grew.
- Holding the arrows and `j` on the largest grid while a late station's delay changes every second.
  Keys lagged by 0.1 s, or by 2 s with 100 cities and a range of 300 km.
- A grid 4,300 km long, 1,400 silent stations, and outages of whole regions.

### Bugs
**1. If the clock is set back by a little more than the time between heartbeats, the next ones are
dropped, and working stations stay silent.**
- Input: `equator_json` from src/fixtures.tests, with `silent_after_seconds` of 90. Its four stations
  each send a delay of 1 every 30 s, stamped by this computer's clock. They're heard at 0 s, and at
  1 s the clock is set back by 31 s.
- Right answer: `4 silent` until the heartbeats at 30 s, and then `4 on time`. README.md says that
  "if setting the clock back leaves a heartbeat over 2 s ahead, the next one replaces it", and this
  left them 30 s ahead. NOTES.md has a station silent "until it's heard again". It does that when
  the clock is set back by 20 s, 40 s or an hour.
- What it did: it showed `4 silent` until the heartbeats at 60 s, and no line was counted as skipped.
  At 45 s the cursor's place was uncovered, and the silent CCC read `heard 14s ago`. It's the same
  with 32 s, and with 6 s for heartbeats that are 5 s apart.
- A dropped heartbeat can also hide a fault. With the 31 s taken off at 29.7 s instead, AAA's next
  heartbeat, with a delay of 9, was dropped, and it read on time for 30 s more. NOTES.md allows
  that one, since the latest heartbeat goes by its date.

### For the owner to decide
Each of these is in NOTES.md or looks deliberate, and could mislead a technician. They were seen on
the samples, at 80 by 24.
1. **Repairing the selected station can scroll every fault out of the list.** With DUNE and ZINC
   silent, select ZINC, and let it be heard again. The list follows it to the bottom and stays there,
   showing nine rows of `on time`, even after MILL and IRON turn late. The counts and the map do show
   the faults. Once a station has been selected, no key makes the list follow its top again.
2. **An outage that takes several repairs looks hardly worth repairing.** On the zoned sample, with
   ALDR, BLUF, CAPE, GLEN and HAWK silent and Offshore chosen, Port Alder has lost 5.88s. The best
   repair regains 0.13s, and the other four 0.029s each, as each is judged alone.
3. **A zone that's mostly off the grid puts its whole weight on the sliver that's on it.** Add one of
   weight 1 and reach 400 km, from 45.9°N to 50°N and 124.3°W to 130°W. It holds one place, which gets
   a quarter of all the weight. With DUNE and CAPE silent, Port Alder's warning goes from 5.2s to
   10.2s, and CAPE takes DUNE's place at the top of the list.
4. **A longitude that has lost its minus sign is accepted with no notice.** With DUNE at 124.05°E in
   sample/network.json, it's in range of no place, so its silence costs 0.00s where it should cost
   0.16s. The only sign is that it has no pin.
5. **An edited network file is ignored with no notice** until the program is restarted. After
   `required_detections` went from 4 to 12, the screen kept its old figures.
6. **Some text is cut at 80 columns,** always with a `…`. On the long grid, a city's Worst read
   `1169.…`. A station with a code of 22 characters and no spare read `A repair covers 1,…`. With
   codes of 12 characters and over 1,000 repairs, `on spare` read `sp…`, where NOTES.md says `spare`.

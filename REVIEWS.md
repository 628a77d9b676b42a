# Reviews

## 2027-01-07, at 1437b6b (after spares)
One minor bug, which needs a very large network. No wrong figure, panic or broken rule about spares.

### What was tried
All of it on the built program, in a terminal.
- 840 screens of 120 random networks, against a model written for this review: the cities' figures,
  the repair list and the cursor's line. They had spares, zones, populations, ties, grids across the
  180th meridian, new heartbeats, and `c`, `z`, `a` and `x`. All agreed.
- A station and then its spare going silent as time passes, and spares with bad or repeated codes.
- Outlines through the places' middles, across the 180th meridian, and round each pole.
- Odd lines in the log: escapes, bad UTF-8, `nan`, huge delays, time zones, CR LF and half a line.
- A log that's renamed, removed, emptied, replaced, relinked or turned into a pipe while in use, and
  one of 1 GB, which is read in 2 s. A network file that's cut short, or written out twice.
- Long codes, odd names, the mouse, keys under the help, and terminals from 1 by 1 to 200 by 60.
- The largest grid, with 1,700 stations, 1,700 spares and delays that change every second.

Setting the computer's clock back wasn't tried.

### Bugs
**1. Holding `c` on a large network freezes the screen, and silent stations go on reading on time.**
- Input: the network of test/run.py without zones or spares (500 by 500, 1,700 stations), but with
  100 cities, a range of 300 km and `silent_after_seconds` of 10. Once it has started, give every
  station one heartbeat, and no more. A second later, hold `c` for 1.5 s, which is 50 presses. That's
  how the keys get to the middle of the cities' list.
- Right answer: `1700 silent` and an uncovered map, about 10 s after the heartbeats. NOTES.md says
  that a station goes silent on time (rule 5), and that the log is read twice a second. With one
  press of `c`, it comes at 11 s.
- What it did: it showed `1700 on time  0 late  0 silent` until 26 s after the heartbeats. At 11 s it
  drew a new screen, for another city, that still said so. The only sign was that the clock at the
  top had stopped. With test/run.py's own 20 cities and 100 km, holding `c` for 5 s put the silence
  off until 13 s.

### For the owner to decide
README.md or NOTES.md names each of these, or the ticket asks for it, so they aren't counted as bugs.
Each was seen on the zoned sample, and could mislead a technician.
1. **Codes that differ in the middle look alike in the repair list.** At 80 columns,
   `NET1.ALDR.00.HHZ` and `NET1.MILL.00.HHZ` are both `NET1.…0.HHZ`. That's the usual order of a
   seismic code, with the station in the middle. Only the selected station's line tells them apart.
2. **A dead spare goes unnoticed.** With both spares never heard, the screen reads `25 on time` and
   `0 silent`, with nothing to repair. It shows only when that station is selected.
3. **A late station with a working spare looks harmless.** With DUNE 9 s late and its spare on time,
   nothing is lost, and DUNE reads `late 9.0s` and regains 0.00s. That's right only if the real
   network takes whichever report comes first. It's the open question in NOTES.md.
4. **A station that's hours late counts as working.** With every station 2 h late, the cursor's line
   says `12/12 work`, the places show 0 and aren't uncovered, and every repair regains 0.00s.
5. **A restart can revive a station.** MILL's only line was dated 5 s ahead, so it was skipped and
   MILL was silent. After a restart 4 s later, the same line made MILL on time.
6. **Some changes to the log are missed, with no notice.** In each of these, a heartbeat was never
   read, and its station kept its old status:
   - the log's first line was rewritten in place, with a delay of 9.0
   - the log was emptied just after a line was added, as `copytruncate` does
   - after a rotation, a line went to the old log when the new one already had something in it
7. **Digits other than 0 to 9 are written on the map.** A city called `２３`, in full-width digits,
   puts that over uncovered places, where it can pass for a warning time.

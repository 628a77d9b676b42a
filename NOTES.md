# Notes

## Open questions about the spec
- If the selected station goes from `spare down` to `late`, has a heartbeat "ended" its `spare down`?
  For now it stays selected, since nothing has been repaired.
- Should numerals that aren't decimal digits, such as `三`, `Ⅻ`, `²` or `㉓`, keep a name off the map?
  For now they don't. The ticket names decimal digits, and `三` is in ordinary names such as `三沢`.

## Rules that must always hold
1. A silent station never counts toward the required number of detections. Only its spare can.
2. Losing a station or a spare never improves a warning time on the screen, nor shrinks the seconds
   lost, whichever zones are chosen.
3. A place with too few working stations is shown as uncovered, with no number.
4. A warning is the time from the alert, which waits for the last of the required reports, until
   the shaking reaches the city.
5. A station or a spare that stops its heartbeats goes silent on time, whatever else is in the log,
   and whatever keys are pressed.
6. The repair list puts first the repair that regains most, and each repair regains what it says,
   whichever zones are chosen.
7. Every number on the map is one tile's own figure, whole, and an uncovered place has none, whatever
   the stations and cities are called, in any script. That's so on both maps, at every size of
   terminal.
8. A line with a negative delay never keeps a station or a spare working.
9. The warning at a place that doesn't count for a city never affects that city's Warning, Lost or
   Worst, nor the seconds that a repair regains for it.
10. A station and its spare never count as two detections.
11. A silent spare never stands in.
12. A network with no spares gives the same answers as it did before there were spares.
13. Setting the clock back never revives a silent station or spare by itself, nor keeps it silent
    once it's heard again.

## Other rules
- One detection range serves all stations, whatever the earthquake's magnitude.
- A station that's on time counts at its allowed delay, even when its heartbeats are quicker. So the
  figures err on the safe side, and every second lost is the fault of a late or silent station.
- A late station counts as working, at its measured delay, however late it is, unless its spare is
  quicker. So its places may show 0 s of warning, and aren't uncovered.
- The rules here for a station's lines and its silence hold for a spare too.
- The selected station's line gives its spare's measured delay, even if that's on time. To fit a
  spare into 80 columns, the line's phrases are shortened from the last to the first, and then the
  middle of the code is left out. A shortened phrase gives a delay of 100 s or more in larger units.
- A figure for a city or a repair is an average over the places that count, weighted by their
  shares. An uncovered place gives no warning, and stays in the average, so that losing a station
  can't raise it. Shares are exact fractions, and only the final time is rounded.
- A zone's weight is shared among the grid's places that it holds, even those too far from a city
  to count for it. A place within 0.2 mm of an outline is on it.
- An outline that touches itself, or runs back along itself, is refused. A corner that's repeated
  straight away, or at the end, is accepted.
- An outline that goes right round the globe holds the pole that it's nearer to on average, or the
  north in a tie.
- An edge between corners exactly 180° apart goes as the numbers are written, so it doesn't cross the
  180th meridian.
- Silence goes by this computer's clock. Setting that back by less than a heartbeat's age puts off
  its station's silence by as much.
- A line that was dated in the future may count if it's read again once its date has come, as after
  a restart or a rewrite of the log.
- The log has to grow by appending. A new version that has the same last 256 bytes in the same
  position passes for the old, and isn't read again.
- A heartbeat dated over 2 s ahead of this computer's clock is skipped, and so is a line that can't
  be read, is over 1 MB or names no known station. The screen counts these, and shows the last.
- A line with a negative delay is skipped and counted too, so its station goes silent. The reason
  names the station, as in `ALDR's delay is negative`. A delay of `-0.00` is zero, and is accepted.
- Blank lines and lines that start with `#` are ignored. A line isn't read until its newline is there.
- A working station's latest heartbeat goes by its date, and not by the order of the lines. In a tie,
  the longer delay wins. Delays are rounded to a millisecond.
- A station that has gone silent works again at any good line that's neither too old nor over 2 s
  ahead, even one that's dated before its last heartbeat, or repeats it. Setting the clock back
  silences any station whose heartbeat is then over 2 s ahead.
- The log is read twice a second, and after a key that changes the figures. It has to be an ordinary
  file. If it can't be read at the start, the program exits with 1. Later, the screen says so, and
  stations go silent as time passes.
- A log that's renamed or removed is followed until the new log has something in it, and is then
  read to its end. A log that's emptied in place loses the lines of up to the last half second.
- The network file is read only at the start. A mistake in it, such as an unknown field or a
  repeated code, exits with 1. Its times have at most three decimal places. The message is about the
  first mistake, and names its zone, city or spare. `zones`, `population` and `spare` may be left
  out, but not null.
- Places are at the middles of the grid's cells. A grid whose `east` is less than its `west` crosses
  the 180th meridian. Stations and cities outside the grid count, but aren't drawn.
- Each repair is judged as if it were the only one, so the seconds regained needn't add up to the
  seconds lost. The order goes by the gain before rounding. Ties go to the repair that covers more
  places, then to the one that more uncovered places need along with others, and then by the order
  of the network file. Those places are counted over the whole grid, whichever zones are chosen.
- The selection follows the list's first row until the user selects a station or switches one off.
  It then stays with that station, also through `x` and `u`, until Escape, or until a heartbeat puts
  the station back on time, or its spare's ends its `spare down`. No heartbeat moves it while the
  station is switched off.
- No key is dropped, not even a repeat. Those that come while the figures are being worked out take
  effect together, in order. One that goes by the repair list, such as `j`, waits for the list that
  the keys before it leave, and the screen is refreshed in between. While keys are waiting, the mouse
  in the repair list goes by the row that's highlighted, so a click on that row does nothing.
- Alt and a key is read as Escape and then that key.
- The repair list shows a code whole if it fits beside the list's longest state. If not, `…` stands
  for its middle, and at least its first four and last five characters show. A code of 12 characters
  or fewer is always whole, and the list's seconds are never cut.
- Where a state such as `late 14.0s` or `silent 30s` doesn't fit beside the codes, it's written with
  the map's mark, as `!14.0s` or `×30s`. If even that doesn't fit, it's written without its time.
  Where `on spare` doesn't fit, it reads `spare`, and `spare down` reads `×spare`.
- `spare down` has the color for late. Its stations are in the network file's order.
- A city reads `uncovered` when all of the places that count for it are. If none counts, it reads
  `too far`, with no figures, and no repair regains anything for it.
- The cities' title says `all zones`, `whole grid`, or a zone's number and name. A network without
  zones always has `whole grid`.
- A tile is faded if none of its places counts for the chosen city. Its figure is still the worst of
  all of its places. The legend has a row about fading whenever the network has zones.
- Times on the screen are rounded down.
- The map names the selected station and the chosen city. In place of a name with a decimal digit of
  any script, it writes `station` or `city`. The rest of the screen has the real names.
- A tile that's too narrow for its number has the legend's mark. So does one whose number would be
  under a pin or its name, or straight after a name that has a `<`.
- On a crowded map, stations that are on time aren't marked.

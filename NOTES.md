# Notes

## Rules that must always hold
1. A silent station or spare never counts toward the required number of detections, and a station
   and its spare never count as two.
2. Losing a station or a spare never improves a warning time on the screen, nor shrinks the seconds
   lost, whichever zones are chosen.
3. A place with too few working stations is shown as uncovered, with no number, and every number on
   the map is one tile's own figure, whole. That's so on both maps, at every size of terminal, and
   whatever the stations and cities are called, in any script.
4. A warning is the time from the alert, which waits for the last of the required reports, until
   the shaking reaches the city.
5. A station or a spare that stops its heartbeats goes silent on time, whatever keys are pressed and
   whatever else is in the log, including its own lines with a negative delay.
6. Setting the clock back never revives a silent station or spare by itself, nor keeps it silent
   once it's heard again.
7. The repair list puts first the repair that regains most, and each repair regains what it says,
   whichever zones are chosen.
8. The warning at a place that doesn't count for a city never affects that city's Warning, Lost or
   Worst, nor the seconds that a repair regains for it.

## Other rules
These are the ones that neither SPEC.md nor README.md gives.

### The network file
- It's read only at the start. A mistake in it, such as an unknown field or a repeated code, exits
  with 1. The message is about the first mistake, and names its zone, city or spare.
- Its times have at most three decimal places. A field that may be left out may not be null.
- Places are at the middles of the grid's cells. A grid whose `east` is less than its `west` crosses
  the 180th meridian. Stations and cities outside the grid count, but aren't drawn.
- A place within 0.2 mm of an outline is on it. An outline may repeat a corner straight away, or at
  the end, but may not run back along itself.
- An outline that goes right round the globe holds the pole that it's nearer to on average, or the
  north in a tie. An edge between corners exactly 180° apart doesn't cross the 180th meridian.

### The log and the clock
- The log has to be an ordinary file. If it can't be read at the start, the program exits with 1.
  Later, the screen says so, and stations go silent as time passes.
- A log that's renamed or removed is followed until the new log has something in it, and is then
  read to its end. A new version that has the same last 256 bytes in the same position passes for
  the old, and isn't read again.
- Blank lines and lines that start with `#` are ignored. A line isn't read until its newline is there.
- A line is skipped if it can't be read, is over 1 MB or names no known station or spare. The screen
  counts these along with those that are dated ahead or have a negative delay, and shows the last
  with its reason, as in `ALDR's delay is negative`.
- Delays are rounded to a millisecond. A delay of `-0.00` is zero, and is accepted.
- Silence goes by this computer's clock. Setting that back by less than a heartbeat's age puts off
  its sensor's silence by as much.
- A line that was dated in the future may count if it's read again once its date has come.

### The repair list
- Ties go to the repair that covers more places, then to the one that more uncovered places need
  along with others, and then by the order of the network file. Those places are counted over the
  whole grid, whichever zones are chosen.
- A code is whole if it fits beside the list's longest state. The list's seconds are never cut.
- Where a state such as `late 14.0s` or `silent 30s` doesn't fit beside the codes, it's written with
  the map's mark, as `!14.0s` or `×30s`. If even that doesn't fit, it's written without its time.
  Where `on spare` doesn't fit, it reads `spare`, and `spare down` reads `×spare`.
- `spare down` has the color for late. Its stations are in the network file's order.

### The selection and the keys
- The selection follows the list's first row until the user selects a station or switches one off.
  It then stays with that station, also through `x` and `u`, until Escape or a repair.
- A repair, for the selection, is a heartbeat that puts the station back on time, or one from its
  spare that takes it from `spare down` to `on time`. A station that goes from `spare down` to `late`
  stays selected, and so does one that's switched off, whatever is heard.
- No key is dropped, not even a repeat. Those that come while the figures are being worked out take
  effect together, in order. One that goes by the repair list, such as `j`, waits for the list that
  the keys before it leave, and the screen is refreshed in between.
- While keys are waiting, the mouse in the repair list goes by the row that's highlighted, so a click
  on that row does nothing.
- Alt and a key is read as Escape and then that key.

### The map and the rest of the screen
- The map names the selected station and the chosen city. In place of a name with a decimal digit of
  any script, it writes `station` or `city`. Other numerals, such as `三` and `Ⅻ`, don't keep a name
  off the map. The rest of the screen has the real names.
- A tile that's too narrow for its number has the legend's mark. So does one whose number would be
  under a pin or its name, or straight after a name that has a `<`.
- A faded tile keeps its figure. The legend has a row about fading whenever the network has zones.
- On a crowded map, stations that are on time aren't marked.
- The cities' title says `all zones`, `whole grid`, or a zone's number and name. Their table shows at
  most six, and scrolls to the chosen one.
- The selected station's line gives its spare's measured delay, even if that's on time. To fit a
  spare into 80 columns, the line's phrases are shortened from the last to the first, and then the
  middle of the code is left out. A shortened phrase gives a delay of 100 s or more in larger units.
- Times on the screen are rounded down.

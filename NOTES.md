# Notes

## Open questions about the spec
- **Which stations can detect an earthquake?** The spec has places with too few working stations,
  but gives no reach. The network file supplies one range for all stations, whatever the magnitude.
- **What does a station that is on time count as?** It counts at its allowed delay, even when its
  heartbeats are quicker. So the figures err on the safe side, and every second lost is the fault of
  a station that is late or silent.
- **How does a grid become one figure for a city or a repair?** It is the average over all of the
  grid's places, each as likely as the next. An uncovered place gives no warning, and stays in the
  average. Leaving it out would let the loss of a station raise the average.

## Rules that must always hold
1. A silent station never counts toward the required number of detections.
2. Losing a station never improves a warning time on the screen, nor shrinks the seconds lost.
3. A place with too few working stations is shown as uncovered, with no number.
4. A warning is the time from the alert, which waits for the last of the required reports, until
   the shaking reaches the city.
5. A station that stops sending heartbeats goes silent on time, whatever else is in the log.
6. The repair list puts first the repair that regains most, and each repair regains what it says.

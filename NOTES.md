# Notes

## Open questions about the spec
- **Is a pattern tied to the clock?** Taken as no, since a real watch starts its pattern whenever
  it's switched on. So a pattern is rejected if any of its shifts would push off a pixel that's lit
  at any time of day, even if the two never meet in the preview's own run. The alternative is to
  reject it only if they do meet.
- **When does a pattern start, for its wear?** At midnight, though a real one may start at any time,
  and that can change the verdict. For a dot that's lit from 00:00 to 12:00, `every 360: 0,0 0,0 1,0
  1,0` ties with `still`, and the same pattern begun six hours earlier is 50% cooler. The alternative
  is to show each pattern's worst start.
- **What is the worst minute?** Taken as the one with the most pixels lit, and the earliest of a tie.
- **How much is too much?** More than the design's `limit`, a share of the pixels on the round
  screen. It's 15% unless the design says otherwise.
- **How small is a small grid?** Up to 64 pixels across, which a large terminal can still show twice.
- **Should a design's size be limited in other ways?** Taken as no. So the file is read whole, even if
  it never ends, and patterns can be as many and as long as they like. With the largest screen nearly
  all lit, the program needs about 600 MB to reload. There, `e` or `r` at the end of 365 days holds up
  the keys for about 7 seconds for each pattern that doesn't come round with the clock in that time.
- **Is a blank line in an icon an unlit row?** Taken as no. It's skipped, so the rows below it move up.

## Rules that must always hold
1. Each pixel's lit minutes are the same at every playback speed, and after any pause, step or jump.
2. A pattern that pushes a lit pixel outside the round screen is rejected, and never runs.
3. A pixel under several elements wears by one minute each minute, like any other lit pixel.
4. Patterns are compared fairly: over the same minutes, and with no lit pixel lost or added.
5. No minute has more pixels lit than the one that's called the worst.
6. A reload never mixes the old design's wear with the new one's, and a broken file changes nothing.

## Other rules that a user would notice
- A run starts at midnight, playing at an hour a second, and stops at its end. Space then replays it.
- The counts cover the minutes before the one on the face, so they're all 0 at the start.
- The face is the same every day. A pattern carries on through midnight without restarting.
- A pixel is on the screen if its center is inside the circle. A design that lights one outside it,
  before any shift, is refused with its line and the time.
- `during` includes its first time but not its second, and may run past midnight. An hour may have
  one digit, but the minutes need two.
- Steps and jumps pause the run, and going back takes away the wear of the minutes undone.
- `w` and `n` stay within the current day. After the day's last crowded stretch, or at the end of the
  run, `n` goes back to the day's first. It does nothing if too much is never lit.
- A reload keeps the minute, the speed, the pause and the watched pattern. If that pattern's name is
  gone, it shows `still`.
- A design can come through a pipe at the start, but only a plain file can be reloaded.
- Pattern names can't repeat, and the built-in ones can't be redefined.
- Heat colors are scaled to the whole run, and are the same under every pattern.
- Hottest pixels that tie are listed in reading order.
- The share of the screen that's lit is rounded up, and a pattern's percentages are rounded down.
- The chart's bars go from the day's least lit to its most. A column is red if any of its minutes is
  over the limit.
- At the end of the run, the face and its share are midnight's, and the chart's marker is at 24:00.
- The pictures grow with the terminal. If they don't fit, it says how much room they need, and the
  numbers carry on. A terminal of under 10 rows may have no room to say so.
- In 80 by 24, a pattern's name can have 18 letters, and a wider terminal shows more. In a smaller
  one, text that doesn't fit ends in `…`.
- The program exits with 1 if it can't load the design or use the terminal, with 2 for a wrong command
  line, and with 130 after Ctrl-C.

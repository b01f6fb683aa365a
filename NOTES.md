# Notes

## Open questions about the spec
None.

## Rules that must always hold
1. A pixel's wear is exactly the sum of its brightness over the minutes so far, at every speed and
   after any pause, step, jump, reload or change of view. Nothing is rounded on the way.
2. A pattern that pushes a lit pixel outside the round screen is rejected, and never runs. However dim
   a pixel is, it's lit, so brightness never changes what's rejected or refused.
3. Overlapping elements wear a pixel only as much as the brightest of them.
4. Patterns are compared fairly: over the same minutes, and with no wear lost or added.
5. No minute has a higher share lit than the one that's called the worst. The share is the sum of the
   pixels' brightnesses, out of the round screen at full brightness.
6. A reload never mixes the old design's wear with the new one's, and a broken file changes nothing.
7. Making anything dimmer never adds to any pixel's wear, under any pattern.
8. The undimmed view has the pictures, figures and jumps of the same design with no `brightness` and
   no `dim`.
9. Whether a `dim` line with `above` applies in a minute never depends on the speed, the pattern, the
   order of the lines or the minutes before.
10. A design with no `above` is dimmed by the clock alone, however much of it is lit.
11. No row that follows a commented-out `icon at` line is added to an icon that already had rows.
12. In 40 by 10 or more, the screen never shows part of a number, a time or a place.
13. In 16 colors or more, on the face and in a rejection's picture, only full brightness is white, a
    brighter pixel never looks darker, and the dimmest can be told from an unlit one.

## Other rules that a user would notice
- A run starts at midnight, playing at an hour a second, and stops at its end. Space then replays it.
- The counts cover the minutes before the one on the face, so they're all 0 at the start.
- The face is the same every day. A pattern starts with the run, at midnight, and carries on through
  later midnights without restarting.
- A real watch starts its pattern at any time. So a pattern is rejected if any of its shifts would push
  off a pixel that's lit at any time of day, even if the two never meet in the preview's own run.
- Only the screen's size is limited. The file is read whole, even if it never ends, and patterns can be
  as many and as long as they like. With the largest screen nearly all lit, the program needs about
  700 MB to reload, or 1.2 GB in the undimmed view. There, `e`, `r` or `b` at the end of 365 days holds
  up the keys for about 7 seconds for each pattern that doesn't come round with the clock in that time.
- The percentage after `brightness`, `dim to` or `above` is digits alone, with no sign.
- Lighting fewer pixels isn't dimming. It can stop a line with `above` from applying, and so add to the
  wear of the pixels that are left.
- A pixel is on the screen if its center is inside the circle. A design that lights one outside it,
  before any shift, is refused with its line and the time.
- `during` includes its first time but not its second, and may run past midnight. An hour may have
  one digit, but the minutes need two.
- Steps and jumps pause the run, and going back takes away the wear of the minutes undone.
- Of the minutes that tie for the highest share, the earliest is the worst.
- `w` and `n` stay within the current day. After the day's last crowded stretch, or at the end of the
  run, `n` goes back to the day's first. It does nothing if too much is never lit.
- A reload keeps the minute, the speed, the pause, the view and the watched pattern. If that pattern's
  name is gone, it shows `still`.
- After a reload that works, "Reloaded" stays for about 2 seconds from when its result is drawn, paused
  or playing. The help or a failed reload replaces it.
- A run opens dimmed. `b` keeps the minute, the speed, the pause and the watched pattern, and the top
  line says "undimmed" for as long as that view is on.
- A design can come through a pipe at the start, but only a plain file can be reloaded, and never as
  `/dev/stdin`. Standard input has to be either the terminal or the design. `-` is refused.
- Pattern names can't repeat, and the built-in ones can't be redefined.
- Heat colors are scaled to the whole run at full brightness, and are the same under every pattern and
  in both views. Any wear at all shows. The legend has the colors of the whole minutes that it lists.
- Wear is shown in whole minutes, rounded down, and is never labeled as time lit. Order, ties, colors
  and percentages come from the exact amounts.
- Hottest pixels that tie are listed in reading order.
- The share of the screen that's lit is rounded up, and a pattern's percentages are rounded down.
- The chart's bars go from the day's least lit to its most. A column is red if any of its minutes is
  over the limit.
- At the end of the run, the face and its share are midnight's, and the chart's marker is at 24:00.
- The pictures grow with the terminal. If they don't fit, it says how much room they need, and the
  numbers carry on. A terminal of under 10 rows may have no room to say so.
- In 80 by 24, a pattern's name can have 18 letters, and a wider terminal shows more. In a smaller
  one, text that doesn't fit ends in `…`, which never touches a figure. A row of the hottest pixels or
  the legend is shown whole if it has room, and nothing marks the rows that are left out.
- A figure that a dialog would partly cover is hidden until the dialog closes.
- The program exits with 1 if it can't load the design or use the terminal, with 2 for a wrong command
  line, and with 130 after Ctrl-C.

# Notes

## Rules that must always hold
1. A pixel's wear is exactly the sum of its brightness over the minutes so far, at every speed and
   after any pause, step, jump, reload or change of view. Nothing is rounded on the way.
2. A pattern that pushes a lit pixel outside the round screen is rejected, and never runs, however dim
   that pixel is.
3. Overlapping elements wear a pixel only as much as the brightest of them.
4. Patterns are compared fairly: over the same minutes, and with no wear lost or added.
5. No minute has a higher share lit than the one that's called the worst.
6. A reload never mixes the old design's wear with the new one's, and a broken file changes nothing.
7. Making anything dimmer never adds to any pixel's wear, under any pattern.
8. The undimmed view has the pictures, figures and jumps of the same design with no `brightness` and
   no `dim`.
9. Whether a `dim` line applies depends only on the time of day and, if it has `above`, on how many
   pixels are lit then. The speed, the pattern, the order of the lines and the minutes before play no part.
10. No row that follows a commented-out `icon at` line is added to an icon that already had rows.
11. In 40 by 10 or more, the screen never shows part of a number, a time or a place.
12. In 16 colors or more, on the face and in a rejection's picture, only full brightness is white, a
    brighter pixel never looks darker, and the dimmest can be told from an unlit one.

## Other rules that a user would notice

Designs:
- A pixel is on the screen if its center is inside the circle. A design that lights one outside it,
  however dimly and before any shift, is refused with its line and the time.
- The percentage after `brightness` or `dim to` has no sign, but the one after `limit` may have one.
  Any percentage may have leading zeros.
- `during` includes its first time but not its second, and may run past midnight. An hour may have
  one digit, but the minutes need two.
- Lighting fewer pixels isn't dimming. It can stop a line with `above` from applying, and so add to the
  wear of the pixels that are left.
- A comment's words start after its first `//`, so `/// icon at` and `// // icon at` don't end an icon.

Patterns:
- Pattern names can't repeat, and the built-in ones can't be redefined.
- The face is the same every day, but a pattern carries on through midnight without restarting.
- A real watch starts its pattern at any time. So a pattern is rejected even if the shift and the pixel
  that it would push off never meet in the preview's own run.

Loading and reloading:
- Only a plain file can be reloaded, and never as `/dev/stdin`. If the watched pattern's name is gone,
  a reload shows `still`. "Reloaded" then stays for about 2 seconds from when the result is drawn,
  paused or playing, unless the help or a failed reload replaces it for good.
- Any pipe will do at the start, but standard input has to be either the terminal or the design. `-` is
  refused.
- The program exits with 1 if it can't load the design or use the terminal, with 2 for a wrong command
  line, and with 130 after Ctrl-C.

Time and memory:
- Only the screen's size is limited. The file is read whole, even if it never ends, and patterns can be
  as many and as long as they like. Every pattern adds to the time that starting takes.
- Keys wait behind slow work, and so does Ctrl-C. Each repeat of a held `r` or `b` is a whole recount.
- With the largest screen nearly all lit, the program needs about 700 MB to reload, or 1.2 GB in the
  undimmed view. There, `e`, `r` or `b` at the end of 365 days takes about 7 seconds for each pattern
  that doesn't come round with the clock in that time.

Figures and colors:
- The figures cover the minutes before the one on the face, so there's no wear at the start.
- Wear is rounded down to be shown, and is never labeled as time lit. Order, ties, colors and
  percentages come from the exact amounts.
- The share of the screen that's lit is rounded up, and a pattern's percentages are rounded down.
- Heat colors are scaled to the whole run at full brightness, and are the same under every pattern and
  in both views. Any wear at all shows. The legend has the colors of the whole minutes that it lists.
- The chart's bars go from the day's least lit to its most. A column is red if any of its minutes is
  over the limit.
- At the end of the run, the face and its share are midnight's, and the chart's marker is at 24:00.
  That's still the last day for `w` and `n`, so `n` goes back to that day's first crowded stretch.
- The top line says "undimmed" for as long as that view is on.

Layout:
- The pictures grow with the terminal. If they don't fit, it says how much room they need, and the
  numbers carry on. A terminal of under 10 rows may have no room to say so.
- Text that doesn't fit ends in `…`, which never touches a figure. In 80 columns, a pattern's name can
  have 18 letters, and `1000% hotter than still` loses its last letters. A wider terminal shows more.
- A row of the hottest pixels or the legend is shown whole if it has room, and nothing marks the rows
  that are left out.
- A figure that a dialog would partly cover is hidden until the dialog closes.

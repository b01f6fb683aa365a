# Watch Face Wear Preview

An always-on watch face lights the same pixels for days on end. Those pixels wear faster than the rest,
and can leave a permanent ghost of the face on the screen. This program shows a designer where that
ghost would form, and what would reduce it.

You describe a face in a small text file, which is called a *design*. The program plays it through
accelerated days in your terminal, beside a heat map of how much each pixel has worn. It lists the
hottest pixels, charts the times when too much is lit, and compares several *patterns*, which nudge the
face around to spread the wear.

## An example

1. **Open a design.** Run these commands in a terminal of 256 colors that's at least 80 by 24.

       stet build
       cp examples/runner.face tmp/my.face
       tmp/main tmp/my.face

   The face starts at midnight, and plays at an hour a second.

2. **Press `e` to go to the end** of the seven days, and read the patterns' rows.

       ▸ still      ■■■■■■■■■■■■■■■■ peak  10,080 min 100% wear 25 pixels this hot
         sway       ■■■■■■■■■■■■■■■■ peak  10,080 min 100% wear 5 pixels this hot
         orbit      ■■■■■■■■■■■■■■■  peak   8,960 min  88% wear 11% cooler than still
         wander     ■■■■■■■■■■       peak   6,240 min  61% wear 38% cooler than still
         leap       rejected: shift 0,-5 pushes pixel 11,4 off the screen

   A minute at full brightness is a minute of *wear*, and a minute at 25% is a quarter of one. A
   pattern's *peak* is the wear of its hottest pixel, in whole minutes and as a share of the minutes so
   far. Lower is better. If this face stays still, 25 of its pixels are lit all week. `wander` does
   best, and `leap` is rejected because it would push part of the face off the round screen. Press ↓
   three times to see the heat map of `wander`.

3. **Press `w` to look at the worst minute,** which has the highest share lit.

       Lit 15.5% TOO MUCH  Worst 07:08, 15.5%  Over 15%: 8 min/day, 53 so far

   The *share that's lit* is the sum of the pixels' brightnesses, out of the whole round screen at full
   brightness. Here the alarm's bell takes it over the limit of 15% for 8 minutes each day.

4. **Edit the design, and press `r` to reload it.** Leave the program running, and add a line in your
   editor or from another terminal.

       echo 'dim to 80%' >> tmp/my.face

   After `r`, the run is at the same minute, and no minute is over the limit.

       Lit 12.4%           Worst 07:08, 12.4%  Over 15%: 0 min/day, 0 so far

   Press `e` again to see that the peak of `wander` has fallen from 6,240 to 4,992. Press `q` to quit.

## Running it

| Key | What it does |
|-|-|
| Space | Pause or play. A run stops at its end, and Space then plays it again. |
| `+` `-` | Change the speed, from a minute to a day each second. `=` does what `+` does. |
| ← → | Step a minute back or forward. Going back takes that minute's wear away. |
| ↑ ↓ | Choose the pattern to watch. |
| `w` | Jump to the worst minute. |
| `n` | Jump to the next time that too much is lit. |
| `s` `e` | Jump to the start or the end of the run. |
| `b` | Switch to the undimmed view, or back. |
| `r` | Reload the design. |
| `?` `q` | List the keys, or quit. |

A run opens with the design's own dimming. The *undimmed view* is the same design with no `brightness`
and no `dim`. There a pixel's wear is its plain lit minutes, so `b` shows what the dimming gains.

A run is 7 days, or from 1 to 365 with `--days`. There are two more designs to try. The first is dimmed
at night and fits in 80 by 24, and the second has hands and needs 104 by 31.

    tmp/main examples/night.face
    tmp/main examples/pilot.face --days 30

## Writing a design

A design is UTF-8 text, in which a comment starts with `//`. Its `digits`, `hand` and `icon` lines are
the things that light pixels, and this page calls them *elements*.

    // Places are X,Y from the top left, counting from 0.
    screen 27
    limit 12%
    dim to 25% during 22:00-07:00
    digits HH:MM at 5,11 brightness 60%
    hand minute at 13,13 length 10
    icon at 12,19 during 22:00-07:00
      .##
      ##.
      .##
    pattern hop every 15: 0,0 2,0 0,2 -2,0

| Line | What it means |
|-|-|
| `screen N` | The round screen is N pixels across, from 1 to 64. Only this line is required. |
| `limit N%` | Too much is lit when more than this share of the screen is. N is a whole number from 0 to 100, and the default is 15. |
| `digits FORMAT at X,Y` | Each digit is 3 by 5 pixels. FORMAT is made of `HH` (24 hours), `hh` (12 hours), `MM`, `:` and fixed digits. Add `scale N` to enlarge them. |
| `hand hour at X,Y length N` | An `hour` or a `minute` hand turns on that pixel. |
| `icon at X,Y` | The icon is the rows below this line, where `#` is lit and `.` isn't. Indent them all alike. A blank line is skipped, so write `.` for an unlit row. |
| `dim to N%` | Every element is dimmed to this share of its own brightness, wherever the line is. If several apply, only the lowest counts. |
| `dim to N% above M%` | This does the same, but only in the minutes when more than M% of the screen's pixels are lit. |
| `pattern NAME every N: X,Y ...` | The face is shifted by each X,Y in turn, for N minutes each. |

An element may have `brightness N%`, after any scale or length. The default is 100%. Here and in
`dim to`, N is a whole number from 1 to 100. Where elements overlap, a pixel is as bright as the
brightest. However dim it is, it's lit, and has to stay on the screen.

End an element or a `dim` line with `during HH:MM-HH:MM` to have it for only part of each day. To end at
midnight, write `00:00`, since `24:00` is refused. With `above`, `during` comes last, and the line
applies only when both hold.

Four patterns are built in, and take a step each minute: `still` doesn't move, `sway` goes a pixel
left and right, `orbit` covers a 3 by 3 square, and `wander` covers a disc 5 pixels wide.

## Fine points

### Pipes

A design that's piped in, or redirected with `<`, takes its keys from the terminal, and can't be
reloaded.

    cat examples/runner.face | tmp/main /dev/stdin

### Commenting out an icon

Once an icon has a row, a line that's only a comment, and whose first two words are `icon at`, ends that
icon. A row after it is refused, unless a new `icon` line comes between. So to comment out an icon, put
`//` before its rows too. No other comment ends an icon.

### When `above` holds

To tell whether `above M%` holds in a minute, count the pixels that the elements light in that minute.
**Each counts once and in full, whatever its `brightness` and whatever any `dim` does to it.** It holds
if that's more than M% of the round screen's pixels. So it goes by the share in the undimmed view,
before that's rounded up to be shown, and turning something down never switches the line off. Exactly
M% isn't more: `screen 10` has 80 pixels, so `above 10%` takes 9 of them, even at `brightness 1%`. M is
a whole number from 0 to 100 with no sign, and is separate from `limit`.

Of all the `dim` lines that apply in a minute, with `above` or without, only the lowest counts. The
face, the wear, the share that's shown, the chart, the limit, `w` and `n` go by the face as it's finally
dimmed.

### When a pattern starts

Every pattern starts at midnight, though a real watch may start it at any time, and that can decide a
comparison. For a dot that's lit from 00:00 to 12:00, `every 360: 0,0 0,0 1,0 1,0` ties with `still`,
but would be 50% cooler if it began six hours earlier.

### Colors

The pictures need a terminal of 256 colors to be read well. In 16, wear of 50% and of 100% look alike,
and with `NO_COLOR`, lit pixels may not show.

## What's proved

`stet prove --thorough` proves the rules below. The proofs begin after a design has been read, and end
before anything is drawn. They take as given which pixels each element covers in each minute, and which
key does what. Those are only tested.

### Wear

- A pixel's wear is exactly the sum of its brightness on the shifted face, over the minutes so far. So
  it's the same at every speed, and after any pause, step, jump, reload or change of view.
- A pixel is lit when any element covers it. It's exactly as bright as the brightest that does, dimmed
  by the lowest `dim` that applies, however many elements overlap there.
- A `dim` with `above M%` applies exactly when more than M% of the screen's pixels are lit, and its
  `during` holds if it has one. Each lit pixel counts in full, however dim, so this isn't the share
  that the dimmed view shows. The speed, the pattern and the minutes before play no part.
- Without `above`, how much is lit makes no difference to the dimming.
- The order of the elements and of the `dim` lines changes no pixel's brightness.
- Turning an element down, or lowering, lengthening or adding a `dim`, never adds to any pixel's wear,
  under any pattern, even in a design with `above`.
- The ranking of hottest pixels has every pixel with any wear, once, with its exact wear. It's hottest
  first, with ties in reading order. A peak is the highest wear.

### Patterns

- A pattern is rejected exactly when one of its shifts would push a pixel that's ever lit outside the
  circle, and a rejected pattern never counts any wear. The reason that's given is true: that pixel is
  lit at that time, and that shift pushes it off.
- Brightness and dimming never change which patterns are rejected.
- The patterns that aren't rejected have all run the same face for the same minutes. Each leaves the
  same total wear as the unshifted face.

### Too much lit

- A minute is over the limit exactly when its pixels' brightnesses add up to more than that share of
  the round screen at full brightness, and the count of such minutes so far is exact.
- A jump to the worst minute stays in the day. No time of day has a higher share lit, and no earlier
  one has as high a share.
- A jump to the next time that too much is lit lands where a stretch of such minutes begins, and skips
  none. It stays in the day, so after the last stretch it goes back to the first. It does nothing if too
  much is never lit.

### Playing and reloading

- Each tick of the timer plays the speed's number of minutes, or none during a pause. A step or a jump
  pauses at the minute that was asked for. None of them goes before the run's start or past its end.
- Changing the speed or the watched pattern changes nothing else. Pausing or playing keeps the minute,
  except that a finished run starts again. No tick, pause, step or jump changes the design or the view.
- The undimmed view runs the face of the same design with no `brightness` and no `dim`, with the same
  limit and patterns. Changing the view keeps the minute, the speed, the pause and the watched pattern.
- After a reload, the limit, the patterns and all the wear are the new design's, up to the same minute.
  The speed, the pause and the view are kept, and so is the watched pattern if its name is still there.
- If the file can't be loaded, a reload changes nothing but the notice that says so.
- A reload reads the file only after finding that it's a plain one, and not a pipe or a device.

## What's only tested

`stet test --thorough --scripts` runs the tests, which include the example at the top of this page.

- **Reading a design,** including which files count as broken, and **which pixels an element covers,**
  have fixed cases. Hands also get generated lengths, icons generated rows with comments among them, and
  every time of day is read.
- **Which key does what** is compared with a model, on generated runs of keys, ticks and edits to the
  file. So is how long a reload's notice stays. How often the timer ticks has fixed cases.
- **The face, the heat map and a rejection's picture** are read back from the terminal, and each pixel
  is compared with a model of one partly dimmed design, at chosen minutes and two zooms. So are the six
  hottest pixels that are listed. The grays are checked at every brightness, in 16 colors and in more.
- **The undimmed view's screen** is compared with that of the plain design, for four designs. That a
  run opens dimmed, and that the screen says "undimmed", are checked with the keys.
- **The chart** is checked column by column for one crowded minute, at generated times and widths. The
  marker is compared with the clock. The figures, the patterns' rows, the rounding of wear to whole
  minutes and the heat colors have fixed cases.
- **The layout** is checked at generated sizes: that nothing is cut off in 80 by 24 or more, for a face
  of one pixel and names of up to 18 letters, and that the room it asks for is exactly what the pictures
  need. From 40 by 10 up, the screens of two designs are read back to see that no figure is cut, whether by
  the terminal's edge or by a dialog.
- **The built program** is run on a real terminal, once with the largest screen for the most days, in
  both views, and with designs on standard input.

The program isn't proved free of panics. Indexes, overflow and `require` lines are checked at run
time, and a proof says nothing about a call that fails one.

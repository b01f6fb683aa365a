# Watch Face Wear Preview

Plays an always-on watch face through accelerated days, beside a heat map of how much each pixel has
worn. It lists the hottest pixels, charts the times when too much is lit, and runs several
patterns for nudging the face around side by side.

    stet build
    tmp/main examples/runner.face
    tmp/main examples/night.face
    tmp/main examples/pilot.face --days 30
    cat examples/runner.face | tmp/main /dev/stdin

A run is 7 days, or from 1 to 365 with `--days`. The first two examples fit in 80 by 24, and the
third in 104 by 31. `night.face` is the one that's dimmed. A design that's piped in, or redirected
with `<`, takes its keys from the terminal, and can't be reloaded.

The pictures need a terminal of 256 colors to be read well. In 16, wear of 50% and of 100% look alike,
and with `NO_COLOR`, lit pixels may not show.

| Key | |
|-|-|
| Space | Pause or play |
| `+` `-` | Change the speed, from a minute to a day each second |
| ← → | Step a minute back or forward |
| ↑ ↓ | Choose the pattern to watch |
| `w` | Jump to the worst minute, which has the highest share lit |
| `n` | Jump to the next time that too much is lit |
| `s` `e` | Jump to the start or the end of the run |
| `b` | Switch to the undimmed view, or back |
| `r` | Reload the design |
| `?` `q` | List the keys, or quit |

A minute at full brightness is a minute of *wear*, and a minute at 25% is a quarter of one. Each
pattern's row shows its *peak*, which is the wear of its hottest pixel, in whole minutes and as a share
of the minutes so far. Lower is better.

The *share that's lit* is the sum of the pixels' brightnesses, out of the whole round screen at full
brightness.

The *undimmed view* is the same design with no `brightness` and no `dim`. There a pixel's wear is its
plain lit minutes, so `b` shows what the dimming gains.

## A design

    // Places are X,Y from the top left, counting from 0.
    screen 27
    limit 12%
    dim to 25% during 22:00-07:00
    digits HH:MM at 5,11 brightness 60%
    hand minute at 13,13 length 10
    icon at 12,19 during 22:00-07:00
      .##
      ##.
      .##
    pattern hop every 15: 0,0 2,0 0,2 -2,0

| Line | |
|-|-|
| `screen N` | A round screen, from 1 to 64 pixels across. Only this line is required. |
| `limit N%` | Too much is lit when more than this share of the screen is. The default is 15%. |
| `digits FORMAT at X,Y` | Digits of 3 by 5 pixels. FORMAT is made of `HH` (24 hours), `hh` (12 hours), `MM`, `:` and fixed digits. Add `scale N` to enlarge them. |
| `hand hour at X,Y length N` | An `hour` or a `minute` hand, which turns on that pixel. |
| `icon at X,Y` | The rows below it, where `#` is lit and `.` isn't. Indent them all alike. A blank line is skipped, so write `.` for an unlit row. |
| `dim to N%` | Dims every element to this share of its own brightness, wherever the line is. If several apply, only the lowest counts. |
| `dim to N% above M%` | The same, but only in the minutes when more than M% of the screen's pixels are lit. |
| `pattern NAME every N: X,Y ...` | Shifts the face by each X,Y in turn, for N minutes each. |

Once an icon has a row, a line that's only a comment, and whose first two words are `icon at`, ends that
icon. A row after it is refused, unless a new `icon` line comes between. So to comment out an icon, put
`//` before its rows too. No other comment ends an icon.

A `digits`, `hand` or `icon` line may have `brightness N%`, after any scale or length. The default is
100%. Here and in `dim to`, N is a whole number from 1 to 100. Where elements overlap, a pixel is as
bright as the brightest. However dim it is, it's lit, and has to stay on the screen.

End a `digits`, `hand`, `icon` or `dim` line with `during HH:MM-HH:MM` to have it for only part of each
day. With `above`, `during` comes last, and the line applies only when both hold.

To tell whether `above M%` holds in a minute, count the pixels that the elements light in that minute.
**Each counts once and in full, whatever its `brightness` and whatever any `dim` does to it.** It holds
if that's more than M% of the round screen's pixels. So it goes by the share in the undimmed view,
before that's rounded up to be shown, and turning something down never switches the line off. Exactly
M% isn't more: `screen 10` has 80 pixels, so `above 10%` takes 9 of them, even at `brightness 1%`. M is
a whole number from 0 to 100 with no sign, and is separate from `limit`.

Of all the `dim` lines that apply in a minute, with `above` or without, only the lowest counts. The
face, the wear, the share that's shown, the chart, the limit, `w` and `n` go by the face as it's finally
dimmed.

Four patterns are built in, and take a step each minute: `still` doesn't move, `sway` goes a pixel
left and right, `orbit` covers a 3 by 3 square, and `wander` covers a disc 5 pixels wide.

Every pattern starts at midnight, though a real watch may start it at any time, and that can decide a
comparison. For a dot that's lit from 00:00 to 12:00, `every 360: 0,0 0,0 1,0 1,0` ties with `still`,
but would be 50% cooler if it began six hours earlier.

## What's proved

The proofs begin after a design has been read, and end before anything is drawn. They take as given
which pixels each element covers in each minute, and which key does what. Those are only tested.

Wear:
- A pixel's wear is exactly the sum of its brightness on the shifted face, over the minutes so far. So
  it's the same at every speed, and after any pause, step, jump, reload or change of view.
- A pixel is lit when any element covers it. It's exactly as bright as the brightest that does, dimmed
  by the lowest `dim` that applies, however many elements overlap there.
- A `dim` with `above M%` applies exactly when more than M% of the screen's pixels are lit, and its
  `during` holds if it has one. Each lit pixel counts in full, however dim, so this isn't the share
  that the dimmed view shows. The speed, the pattern and the minutes before play no part.
- Without `above`, how much is lit makes no difference to the dimming.
- The order of the elements and of the `dim` lines changes no pixel's brightness.
- Turning an element down, or lowering, lengthening or adding a `dim`, never adds to any pixel's wear,
  under any pattern, even in a design with `above`.
- The ranking of hottest pixels has every pixel with any wear, once, with its exact wear. It's hottest
  first, with ties in reading order. A peak is the highest wear.

Patterns:
- A pattern is rejected exactly when one of its shifts would push a pixel that's ever lit outside the
  circle, and a rejected pattern never counts any wear. The reason that's given is true: that pixel is
  lit at that time, and that shift pushes it off.
- Brightness and dimming never change which patterns are rejected.
- The patterns that aren't rejected have all run the same face for the same minutes. Each leaves the
  same total wear as the unshifted face.

Too much lit:
- A minute is over the limit exactly when its pixels' brightnesses add up to more than that share of
  the round screen at full brightness, and the count of such minutes so far is exact.
- A jump to the worst minute stays in the day. No time of day has a higher share lit, and no earlier
  one has as high a share.
- A jump to the next time that too much is lit lands where a stretch of such minutes begins, and skips
  none. It stays in the day, so after the last stretch it goes back to the first. It does nothing if too
  much is never lit.

Playing and reloading:
- Each tick of the timer plays the speed's number of minutes, or none during a pause. A step or a jump
  pauses at the minute that was asked for. None of them goes before the run's start or past its end.
- Changing the speed or the watched pattern changes nothing else. Pausing or playing keeps the minute,
  except that a finished run starts again. No tick, pause, step or jump changes the design or the view.
- The undimmed view runs the face of the same design with no `brightness` and no `dim`, with the same
  limit and patterns. Changing the view keeps the minute, the speed, the pause and the watched pattern.
- After a reload, the limit, the patterns and all the wear are the new design's, up to the same minute.
  The speed, the pause and the view are kept, and so is the watched pattern if its name is still there.
- If the file can't be loaded, a reload changes nothing but the notice that says so.
- A reload reads the file only after finding that it's a plain one, and not a pipe or a device.

## What's only tested

- **Reading a design,** including which files count as broken, and **which pixels an element covers,**
  have fixed cases. Hands also get generated lengths, icons generated rows with comments among them, and
  every time of day is read.
- **Which key does what** is compared with a model, on generated runs of keys, ticks and edits to the
  file. So is how long a reload's notice stays. How often the timer ticks has fixed cases.
- **The face, the heat map and a rejection's picture** are read back from the terminal, and each pixel
  is compared with a model of one partly dimmed design, at chosen minutes and two zooms. So are the six
  hottest pixels that are listed. The grays are checked at every brightness, in 16 colors and in more.
- **The undimmed view's screen** is compared with that of the plain design, for four designs. That a
  run opens dimmed, and that the screen says "undimmed", are checked with the keys.
- **The chart** is checked column by column for one crowded minute, at generated times and widths. The
  marker is compared with the clock. The figures, the patterns' rows, the rounding of wear to whole
  minutes and the heat colors have fixed cases.
- **The layout** is checked at generated sizes: that nothing is cut off in 80 by 24 or more, for a face
  of one pixel and names of up to 18 letters, and that the room it asks for is exactly what the pictures
  need. From 40 by 10 up, the screens of two designs are read back to see that no figure is cut, whether by
  the terminal's edge or by a dialog.
- **The built program** is run on a real terminal, once with the largest screen for the most days, in
  both views, and with designs on standard input.

The program isn't proved free of panics. Indexes, overflow and `require` lines are checked at run
time, and a proof says nothing about a call that fails one.

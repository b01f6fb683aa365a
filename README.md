# Watch Face Wear Preview

Plays an always-on watch face through accelerated days, beside a heat map of how long each pixel has
been lit. It lists the hottest pixels, charts the times when too much is lit, and runs several
patterns for nudging the face around side by side.

    stet build
    tmp/main examples/runner.face
    tmp/main examples/pilot.face --days 30

A run is 7 days, or from 1 to 365 with `--days`. It needs a color terminal. The first example fits in
80 by 24, and the second in 104 by 31.

| Key | |
|-|-|
| Space | Pause or play |
| `+` `-` | Change the speed, from a minute to a day each second |
| ← → | Step a minute back or forward |
| ↑ ↓ | Choose the pattern to watch |
| `w` | Jump to the worst minute, which has the most lit |
| `n` | Jump to the next time that too much is lit |
| `s` `e` | Jump to the start or the end of the run |
| `r` | Reload the design |
| `?` `q` | List the keys, or quit |

Each pattern's row shows its *peak*, which is the lit minutes of its hottest pixel. Lower is better.

## A design

    // Places are X,Y from the top left, counting from 0.
    screen 27
    limit 12%
    digits HH:MM at 5,11
    hand minute at 13,13 length 10
    icon at 12,19 during 22:00-07:00
      .##
      ##.
      .##
    pattern hop every 15: 0,0 2,0 0,2 -2,0

| Line | |
|-|-|
| `screen N` | A round screen, from 1 to 64 pixels across. Only this line is required. |
| `limit N%` | Too much is lit when more than this share of the screen is. The default is 15%. |
| `digits FORMAT at X,Y` | Digits of 3 by 5 pixels. FORMAT is made of `HH` (24 hours), `hh` (12 hours), `MM`, `:` and fixed digits. Add `scale N` to enlarge them. |
| `hand hour at X,Y length N` | An `hour` or a `minute` hand, which turns on that pixel. |
| `icon at X,Y` | The rows below it, where `#` is lit and `.` isn't. |
| `pattern NAME every N: X,Y ...` | Shifts the face by each X,Y in turn, for N minutes each. |

End a `digits`, `hand` or `icon` line with `during HH:MM-HH:MM` to show it for only part of each day.

Four patterns are built in, and take a step each minute: `still` doesn't move, `sway` goes a pixel
left and right, `orbit` covers a 3 by 3 square, and `wander` covers a disc 5 pixels wide.

## What's proved

- A pixel's count is exactly the number of minutes so far in which the shifted face lit it. So it's
  the same at every speed, and after any pause, step or jump.
- A pixel is lit when any element covers it, and gains at most one minute each minute, however many
  elements overlap there.
- A pattern is rejected exactly when one of its shifts would push a pixel that's ever lit off the
  screen, and a rejected pattern never counts any wear.
- All the other patterns have run the same face for the same minutes, and a peak is the highest count.
- After a jump to the worst minute, no time of day has more pixels lit.
- After a reload, all the wear is the new design's, up to the same minute.

## What's only tested

The proofs take as given which pixels an element covers, and which are inside the round screen. Those
are tested, and so are reading a design, keeping the old one if that fails, finding the minutes over
the limit, the list of hottest pixels, that every pattern leaves the same total wear, the keys, and all
that's drawn. The program isn't proved free of panics: indexes and overflow are checked at run time.

# Reviews

## 2027-01-07, of 3d3b93e
No wrong figure, lost wear or panic was found. There are four small bugs, and some questions for the
owner.

### What was tried
Everything was run on the built program, in a terminal.
- 60 generated runs of 22 steps, with overlapping elements, `brightness`, `during`, `above`, shuffled
  lines, play, jumps, `b` and reloads of new designs. After each step the clock, the shares, the minutes
  over the limit, each pattern's row and the hottest pixels matched a separate model.
- Odd files: empty, not UTF-8, with CRLF, doubled, with huge numbers, and with escapes in a name.
- Reloads through a link that had changed, from a folder that had been moved or replaced, from a pipe,
  and with 30 patterns reordered or removed.
- Terminals from 1 by 1 to 500 by 150, in full color, 256 colors, 16 and none. Each speed was timed.
- `screen 64` nearly all lit for 365 days, also with 500 patterns, and with an icon for each pixel and
  1,440 `dim` lines. No key took over 15 seconds.

### Bugs, worst first
1. **A design can't be piped in on standard input.**
   - Input: `cat examples/runner.face | tmp/main /dev/stdin`, in a terminal.
   - Right: it plays, since NOTES.md says "A design can come through a pipe at the start".
   - Seen: `wear: can't use the terminal: the path or the operation is invalid`, and exit 1, though the
     terminal is fine. `-` is refused too. `tmp/main <(cat examples/runner.face)` does work.
2. **In 16 colors, a pixel at 77% to 99% is white.**
   - Input: `screen 10` and `icon at 3,4 brightness 80%` with two rows of `####`, run with `TERM=xterm`
     and an empty `COLORTERM`. `TERM=screen` and `TERM=linux` do the same.
   - Right: a gray. NOTES.md says "Only full brightness is white", and README.md asks only for "a color
     terminal".
   - Seen: bright white (color code 97), just as at 100%. At 76% it's gray, and 256 colors are right.
3. **A slow reload isn't confirmed.**
   - Input: the `full.face` that test/largest.py first writes, plus `pattern odd every 367: 0,0 1,0`, with
     `--days 365`. Press `e`, wait, and press `r`.
   - Right: "Reloaded. …" stays long enough to read, as it does after a quick reload. Nothing else tells
     the designer that the wait is over, if the figures are the same.
   - Seen: after 8.3 seconds it's shown for 3 milliseconds. After a reload of 1.4 seconds it's shown for 0.6.
4. **A pattern's row is cut off in 80 columns when it's 1000% hotter or more.**
   - Input: `screen 30`, eleven icons of one `#` from `icon at 9,14 during 0:00-1:00` to
     `icon at 19,14 during 10:00-11:00`, and
     `pattern chase every 60: 5,0 4,0 3,0 2,0 1,0 0,0 -1,0 -2,0 -3,0 -4,0 -5,0`, with `--days 1`. Press `e`.
   - Right: `1000% hotter than still`, since NOTES.md has text cut off only in less than 80 by 24.
   - Seen: `1000% hotter than sti…`. The figure is right.

### For the owner to decide
Each of these does what README.md or NOTES.md says, but could mislead or hurt a designer.
- **Should `above` go by brightness?** It counts dim pixels in full, so it can apply while the share that's
  shown is well under M%. Light 9 pixels of `screen 10`, and add `dim to 60%` and `dim to 20% above 10%`.
  Before the second line takes effect the share is 6.8%, yet it applies, and a day's peak is 288. By the
  ticket's "before any line with `above` takes effect" it would be 864, three times as much. NOTES.md
  gives the reason, which is rule 7. For the same design without `dim to 60%`, and with `dim to 50% above
  10%`, unlighting one pixel doubles the peak, from 720 to 1,440. That's so under either reading.
- **Should rows be refused when their `icon` line has been commented out?** They now join the icon above,
  with no warning. Take `screen 12` and `icon at 3,4` with `####`, then a blank line, and
  `// icon at 4,8 during 06:00-07:00` with two rows of `##`, all indented alike. Pixels 3,5 to 4,6, which
  nobody drew, are lit all day and get full wear.
- **Should patterns be compared at other starting times?** For a dot that's lit from 00:00 to 12:00,
  `every 360: 0,0 0,0 1,0 1,0` ties with `still`, and `every 360: 0,0 1,0 1,0 0,0`, which is the same
  pattern six hours on, is 50% cooler. Rejection allows for any start, but the ranking doesn't, and the
  screen doesn't say so.
- **Should a long recount show that it's working, and let Ctrl-C through?** In bug 3's design, `e`, `b` and
  `r` each freeze the screen for 8 seconds, with up to 1.2 GB in use, and Ctrl-C waits too. NOTES.md says that
  each such pattern adds as much again.
- **Should the file's size be limited?** `tmp/main /dev/zero` had taken 500 MB when it was killed after half
  a second.

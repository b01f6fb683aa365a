# Reviews

## 2027-01-07, of 3d3b93e
No wrong figure, lost wear or panic was found. There are four small bugs, and some questions for the
owner.

### What was tried
Everything was run on the built program, in a terminal.
- 60 generated runs of 22 steps, with overlapping elements, `brightness`, `during`, `above`, shuffled
  lines, play, jumps, `b` and reloads of new designs. After each step the clock, the shares, the minutes
  over the limit, each pattern's row and the hottest pixels matched a separate model.
- Odd files: empty, not UTF-8, with CRLF, doubled, with huge numbers, and with escapes in a name.
- Reloads through a link that had changed, from a folder that had been moved or replaced, from a pipe,
  and with 30 patterns reordered or removed.
- Terminals from 1 by 1 to 500 by 150, in full color, 256 colors, 16 and none. Each speed was timed.
- `screen 64` nearly all lit for 365 days, also with 500 patterns, and with an icon for each pixel and
  1,440 `dim` lines. No key took over 15 seconds.

### Bugs, worst first
1. **A design can't be piped in on standard input.**
   - Input: `cat examples/runner.face | tmp/main /dev/stdin`, in a terminal.
   - Right: it plays, since NOTES.md says "A design can come through a pipe at the start".
   - Seen: `wear: can't use the terminal: the path or the operation is invalid`, and exit 1, though the
     terminal is fine. `-` is refused too. `tmp/main <(cat examples/runner.face)` does work.
2. **In 16 colors, a pixel at 77% to 99% is white.**
   - Input: `screen 10` and `icon at 3,4 brightness 80%` with two rows of `####`, run with `TERM=xterm`
     and an empty `COLORTERM`. `TERM=screen` and `TERM=linux` do the same.
   - Right: a gray. NOTES.md says "Only full brightness is white", and README.md asks only for "a color
     terminal".
   - Seen: bright white (color code 97), just as at 100%. At 76% it's gray, and 256 colors are right.
3. **A slow reload isn't confirmed.**
   - Input: the `full.face` that test/largest.py first writes, plus `pattern odd every 367: 0,0 1,0`, with
     `--days 365`. Press `e`, wait, and press `r`.
   - Right: "Reloaded. …" stays long enough to read, as it does after a quick reload. Nothing else tells
     the designer that the wait is over, if the figures are the same.
   - Seen: after 8.3 seconds it's shown for 3 milliseconds. After a reload of 1.4 seconds it's shown for 0.6.
4. **A pattern's row is cut off in 80 columns when it's 1000% hotter or more.**
   - Input: `screen 30`, eleven icons of one `#` from `icon at 9,14 during 0:00-1:00` to
     `icon at 19,14 during 10:00-11:00`, and
     `pattern chase every 60: 5,0 4,0 3,0 2,0 1,0 0,0 -1,0 -2,0 -3,0 -4,0 -5,0`, with `--days 1`. Press `e`.
   - Right: `1000% hotter than still`, since NOTES.md has text cut off only in less than 80 by 24.
   - Seen: `1000% hotter than sti…`. The figure is right.

### For the owner to decide
Each of these does what README.md or NOTES.md says, but could mislead or hurt a designer.
- **Should `above` go by brightness?** It counts dim pixels in full, so it can apply while the share that's
  shown is well under M%. Light 9 pixels of `screen 10`, and add `dim to 60%` and `dim to 20% above 10%`.
  Before the second line takes effect the share is 6.8%, yet it applies, and a day's peak is 288. By the
  ticket's "before any line with `above` takes effect" it would be 864, three times as much. NOTES.md
  gives the reason, which is rule 7. For the same design without `dim to 60%`, and with `dim to 50% above
  10%`, unlighting one pixel doubles the peak, from 720 to 1,440. That's so under either reading.
- **Should rows be refused when their `icon` line has been commented out?** They now join the icon above,
  with no warning. Take `screen 12` and `icon at 3,4` with `####`, then a blank line, and
  `// icon at 4,8 during 06:00-07:00` with two rows of `##`, all indented alike. Pixels 3,5 to 4,6, which
  nobody drew, are lit all day and get full wear.
- **Should patterns be compared at other starting times?** For a dot that's lit from 00:00 to 12:00,
  `every 360: 0,0 0,0 1,0 1,0` ties with `still`, and `every 360: 0,0 1,0 1,0 0,0`, which is the same
  pattern six hours on, is 50% cooler. Rejection allows for any start, but the ranking doesn't, and the
  screen doesn't say so.
- **Should a long recount show that it's working, and let Ctrl-C through?** In bug 3's design, `e`, `b` and
  `r` each freeze the screen for 8 seconds, with up to 1.2 GB in use, and Ctrl-C waits too. NOTES.md says that
  each such pattern adds as much again.
- **Should the file's size be limited?** `tmp/main /dev/zero` had taken 500 MB when it was killed after half
  a second.

## 2027-01-07, of abca0b3
This second review looked where the first didn't: at the pictures, the chart, signals and repeated keys.
No wrong figure, wrong picture, lost wear or panic was found. There are two more small bugs, and three
more questions. The code hasn't changed since the first review, so its findings are still open.

### What was tried
Everything was run on the built program, in a terminal.
- 480 screens from 60 generated designs, with hands, digits of each kind and scale, icons and dims, resized
  before each step. Every pixel of the face, the heat map and a rejection's picture was read back and checked
  against a separate model, as were the hottest pixels and each column of the chart. All agreed.
- A reload of `runner.face` cut short at each of its 501 bytes. Odd text: tabs, a lone CR, UTF-16, repeated
  clauses, `24:00`, wide letters in names, and file names that are very long or aren't UTF-8.
- Ctrl-Z with `fg` and `bg`, four signals, a closed terminal, one that stops reading, piped output, the
  mouse, a paste, 600 keys at once, and wrong command lines.
- 160 reloads and changes of view in a row, with memory leveling off. The largest face stays within the
  1.2 GB in NOTES.md. Also 100 layers of gray, a pattern of 525,600 shifts, and 2,000 patterns.

### Bugs, worst first
1. **In a short terminal, the last figure in the right-hand list loses a digit, though it fits.**
   - Input: `tmp/main examples/night.face` in 80 by 14, and press `w`.
   - Right: `11,4         96`, like the four rows above it. NOTES.md says that "the numbers carry on", and
     has `…` only for text that doesn't fit.
   - Seen: `11,4         9…`. A figure of one digit is lost altogether: in 80 by 12, after `s` and 50 steps,
     pixel 9,4 has `…` in place of 4. The legend's figures lose a digit too, as in `5,04…`.
2. **A second reload soon after the first is barely confirmed.**
   - Input: `screen 29` and `digits HH:MM at 6,12`. Press `e` and `r`, and 1.8 seconds later `r` again.
   - Right: "Reloaded. …" stays for 2 seconds after the second `r`, as it does after a single one.
   - Seen: it's gone 0.2 seconds after the second `r`. The reload itself is right. Unlike the first review's
     bug 3, this needs no slow reload, so try both when either is fixed.

### For the owner to decide
- **Should a held `r` count once?** Each repeat is a whole reload, and every other key waits behind them.
  With `screen 64` and `digits HH:MM at 6,24 scale 3`, holding `r` for 2 seconds, at 30 repeats a second,
  held up the next key for 12 seconds in one try, and Ctrl-C for 6 in another.
- **Should the program warn when the terminal has too few colors?** README.md asks only for "a color
  terminal". In 16 colors (`TERM=xterm`, with an empty `COLORTERM`) the heat map has five, and all wear from
  about 42% to 100% is one yellow. So it can't show the gain from `still`'s 100% to `wander`'s 61% on
  `runner.face`. With `NO_COLOR=1`, lit pixels can vanish. On `screen 10` in 80 by 16, `icon at 3,4` and
  `icon at 3,5 brightness 90%`, each with `####`, give the same face as the first icon alone.
- **Should many patterns load faster, or show progress?** NOTES.md sets no limit on them, and warns only of
  patterns that don't come round with the clock. But each costs 15 to 35 milliseconds on `screen 64`, at the
  start and at each `b`, even if it comes round daily. With the digits above and 2,000 patterns of 24 hourly
  shifts of up to 2 pixels, nothing is drawn for 31 seconds, and `b` at the end of 365 days takes 39.

import colors
import extra/tui

// Returns the red, green and blue of one of a terminal's grays, from 0 to 255.
fn lightness(ink: Ink) -> Int {
  match ink.color {
    :numbered(231) => 255
    :numbered(number) if number >= 232 => 8 + 10 * (Int(number) - 232)
    else => panic("it isn't a gray")
  }
}

test "a brighter pixel never looks darker, and is the stronger one in a cell that it's lighter in" {
  for shown in 1..full_brightness {
    (dimmer, brighter) = (ink(shown), ink(shown + 1))
    expect lightness(dimmer) <= lightness(brighter)
    expect (brighter.strength - dimmer.strength).sign()
      == (lightness(brighter) - lightness(dimmer)).sign()
  }
}

fn in_16_colors(ink: Ink) -> Text {
  tui.format_runs([tui.Run { text: "█", style: tui.Style { color: ink.color } }], :ansi16)
}

test "the dimmest pixel is plainly lighter than an unlit one, even in 16 colors" {
  expect lightness(ink(1)) >= lightness(picture.unlit) + 60 and ink(1).strength > 0
  expect in_16_colors(ink(1)) != in_16_colors(picture.unlit)
}

test "the usual levels look different" {
  shown: List<Brightness> = [1, 100, 1000, 2500, 5000, 7500, 9999, 10_000]
  expect shown.map(each => lightness(ink(each))) == [88, 98, 128, 158, 178, 208, 218, 255]
}

// Returns the lightness that a terminal is sent for this ink, as a character or as a background.
// Of the 16 colors, 8 is bright black and 15 is bright white.
fn lightness_sent(ink: Ink, palette: colors.ColorSupport, is_background: Bool) -> Int {
  style = if is_background {
    tui.Style { background: ink.color }
  } else {
    tui.Style { color: ink.color }
  }

  var terminal = tui.Pane.new(1, 1, 0)
  _ = terminal.push(tui.format_runs([tui.Run { text: "▀", style }], palette))
  sent = terminal.frame(0).runs()[0][0].style
  match if is_background { sent.background } else { sent.color } {
    :black => 0
    :numbered(8) => 127
    :white => 229
    :numbered(15) => 255
    color => lightness(Ink { ..ink, color })
  }
}

test "in 16 colors or more, only full brightness is white, and brighter never looks darker" {
  palette: colors.ColorSupport = each(:ansi16, :ansi256, :true_color)
  is_background = each(false, true)
  var before = lightness_sent(picture.unlit, palette, is_background) + 1
  for shown in 1..=full_brightness {
    sent = lightness_sent(ink(shown), palette, is_background)
    expect sent >= before and (sent == 255) == (shown == full_brightness)
    before = sent
  }
}

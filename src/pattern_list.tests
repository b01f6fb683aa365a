import ./helpers { app_of, render_once, single_spaced }

// Two dots take turns. `meet` brings them onto one pixel, and `far` pushes one off the screen.
const turns = """
  screen 9
  icon at 4,4 during 00:00-16:00
    #
  icon at 5,4 during 16:00-00:00
    #
  pattern meet every 480: 0,0 0,0 -1,0
  pattern far every 1: 0,0 4,0
  """

fn listed(selected: Size, minute: Int, text: Str = turns) -> List<Text> {
  var app = app_of(text)
  app.select(selected)
  app.jump_to(minute)
  frame = render_once(app, :pattern_list, (90, 5))

  // This leaves out the last column, which has the scroll bar.
  var cropped = tui.Frame.new((89, 5))
  cropped.put_frame(0, 0, frame)
  cropped.text().lines().map(line => single_spaced(line))
}

test "each row has its own peak, as a share of the minutes so far and against the still face's" {
  expect listed(1, 1440) == [
    "still ■■■■■■■■■■■ peak 960 min 66% wear 1 pixel this hot",
    "▸ sway ■■■■■■■ peak 600 min 41% wear 37% cooler than still",
    "orbit ■■ peak 160 min 11% wear 83% cooler than still",
    "wander ■ peak 69 min 4% wear 92% cooler than still",
    "meet ■■■■■■■■■■■■■■■■ peak 1,440 min 100% wear 50% hotter than still",
  ]
}

test "the list scrolls to the watched pattern, and a rejected one has no wear to show" {
  expect listed(5, each(0, 1440)).last()
    == "▸ far rejected: shift 4,0 pushes pixel 5,4 off the screen"
}

test "a row's percentages and ties come from the exact wear, and not from its whole minutes" {
  text = "screen 9\nicon at 2,4 brightness 30%\n#\nicon at 6,4 brightness 29%\n#"
  expect listed(0, 2, text)[..2] == [
    "▸ still ■■■■■ peak 0 min 30% wear 1 pixel this hot",
    "sway ■■■ peak 0 min 15% wear 50% cooler than still",
  ]
}

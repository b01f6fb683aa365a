// What the tests of several modules share.
import extra/term_ui as ui
import extra/tui
import ./app { App, Days }
import ./crowding { Crowding }
import ./design
import ./panes
import ./pattern_list
import ./timeline
import ./view

pub fn app_of(text: Str, days: Days = 2) -> App { App.new(design.parse(text), days) }

pub fn crowding_of(text: Str) -> Crowding {
  parsed = design.parse(text)
  Crowding.new(parsed.face.value, parsed.limit)
}

// What to draw. A caller's closure wouldn't do, since the `with` in `render` wouldn't apply to it.
pub type ViewPart = whole | panes | timeline | pattern_list

// The whole view reloads its design from my.face.
pub fn render(edit session: ui.Session, edit app: App, part: ViewPart) -> tui.Frame {
  session.render((edit provider) => with ui.View = edit provider {
    match part {
      :whole => view.show(edit app, "my.face")
      :panes => panes.show(app)
      :timeline => timeline.show(app)
      :pattern_list => _ = pattern_list.show(app.comparison.trials, app.selected)
    }
  })
}

// Draws one frame, on a new terminal of this size.
pub fn render_once(take app: App, part: ViewPart, size: (Int, Int)) -> tui.Frame {
  var session = ui.Session.new(size)
  render(edit session, edit app, part)
}

pub fn single_spaced(line: Str) -> Text { line.words().list().join(" ") }

// A test that calls this runs once for each of these mistakes in a `brightness` or a `dim`.
pub fn each_wrong_dimming() -> Text {
  icon = "icon at 4,4 brightness"
  each(
    "{icon} 0%\n#",
    "{icon} 101%\n#",
    "{icon} 50\n#",
    "{icon} 12.5%\n#",
    "dim to 0%",
    "dim 50%",
    "dim to 50% above 101%",
    "dim to 50% above 10",
    "dim to 50% above +10%",
    "dim to 50% above 7.5%",
    "dim to 50% above",
    "dim to 50% during 12:00-22:00 above 10%",
  )
}

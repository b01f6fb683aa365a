// What the tests in this folder share. They type into the whole view, and read back its screen.
import system { FakeDisk }
import extra/term_ui as ui
import extra/tui
import ../app { App, Days }
import ../helpers { app_of, render, single_spaced }
import ../screen { Point }
import ../wear

// The view, on a terminal that the test types into.
pub type Preview { pub app: App, pub session: ui.Session }

pub fn Preview.new(text: Str, size: (Int, Int) = (80, 24), days: Days = 2) -> Preview {
  var preview = Preview { app: app_of(text, days), session: ui.Session.new(size) }
  _ = preview.frame()
  preview
}

pub fn Preview.frame(edit self) -> tui.Frame { render(edit @session, edit @app, :whole) }

// Returns the text on the terminal after these keys.
pub fn Preview.press(edit self, keys: Str) -> Text {
  @session.send_keys(keys)
  @frame().text()
}

pub fn Preview.wait(edit self, time: Duration) -> Text {
  for _ in 0..time.ms() / 50 {
    @session.advance(50ms)
    _ = @frame()
  }

  @frame().text()
}

pub fn Preview.resize(edit self, size: (Int, Int)) -> Text {
  @session.resize(size)
  @press("")
}

// Jumps to this minute, and returns the share that's shown as lit.
pub fn Preview.lit_at(edit self, minute: Int) -> Text {
  @app.jump_to(minute)
  line_with(@press(""), "Worst").words().list()[1]
}

// Returns a pixel's whole minutes under the watched pattern, even if it's too cool to be listed.
pub fn Preview.wear_at(self, x: Int, y: Int) -> Int {
  :running(run) = @app.trial() else panic("the pattern is rejected")
  wear.whole_minutes(run.amount_at(Point { x, y }))
}

// Returns the figures of a terminal that has room for everything.
pub fn Preview.all_figures(edit self) -> Set<Text> {
  Set.of(figures_in(@resize((200, 40))).map(found => found.0))
}

// A file whose tests press r provides a disk like this one, which is empty until a design is saved.
with Fs, Disk, FileInfo = FakeDisk.new()

pub fn save_design(text: Str) { Fs.files["my.face"] = copy text.bytes }

// What a terminal sends for the keys that have no letter.
pub const left = "\x1b[D"
pub const up = "\x1b[A"
pub const down = "\x1b[B"
pub const right = "\x1b[C"
pub const end_key = "\x1b[F"
pub const escape = "\x1b"

// Reading the screen

// Returns the line that has this text, with single spaces between its words.
pub fn line_with(shown: Str, text: Str) -> Text {
  line = shown.lines().first_where(line => line.contains(text)) else panic("no {text} in {shown}")
  single_spaced(line)
}

// Returns the hottest pixels that are listed, each with its minutes.
pub fn hottest(shown: Str) -> List<Text> {
  shown.lines()[2..8].filter_map(line => {
    [.., "██", pixel, minutes] = line.words().list() else return none
    if pixel.has(',') { "{pixel} {minutes}" } else { none }
  })
}

// Returns the whole minutes in a pattern's row.
pub fn peak_of(shown: Str, name: Str) -> Text {
  row = shown.lines().first_where(line => line.contains(" {name}  ") and line.contains("peak "))
  (_, some(rest)) = (row else panic("{name} has no row")).cut_text("peak ") else panic("no peak")
  rest.trim().cut(' ').0
}

// Returns each row's characters, padded to the terminal's width.
pub fn cells(shown: Str, columns: Size) -> List<List<Char>> {
  shown.lines().map(line => line.pad_end(columns).char_list())
}

// Returns each number, time and place on the screen, with its first column and its row.
pub fn figures_in(shown: Str) -> List<(Text, Int, Int)> {
  var found = List<(Text, Int, Int)>()
  for row, line in shown.lines() {
    var figure = ""
    for column, glyph in "{line} ".char_list() {
      if glyph is '0'..='9' | ',' | '.' | ':' | '%' | '-' | '<' {
        figure.push_char(glyph)
        continue
      }

      if figure.bytes.any(byte => byte.is_digit()) {
        found.push(
          (figure.trim_suffix(",").trim_suffix(".").trim_suffix(":"), column - figure.size, row)
        )
      }

      figure.clear()
    }
  }

  found
}

// Designs and runs

pub const clock_face = """
  screen 29
  digits HH:MM at 6,12
  """

pub const dot_face = """
  screen 29
  icon at 14,14
    #
  """

pub const plain_dot = "screen 9\nicon at 4,4\n#"
pub const quarter_dot = "screen 9\nicon at 4,4 brightness 25%\n#"

pub const night_example = embed "../../examples/night.face"
pub const pilot_example = embed "../../examples/pilot.face"
pub const runner_example = embed "../../examples/runner.face"

// This is small enough to be pictured in a narrow terminal, and has long figures everywhere.
pub const long_figures = """
  screen 7
  limit 10%
  icon at 2,3 brightness 77% during 10:47-23:59
    ###
    #.#
  pattern back every 7: -1,-1
  pattern far every 1: -63,-63
  pattern near every 1: 0,0 -3,1
  """

// Returns the same design with no `brightness` and no `dim`.
pub fn without_dimming(text: Str) -> Text {
  text.lines()
    .filter(line => not line.starts_with("dim "))
    .map(line => {
      (before, some(after)) = line.cut_text(" brightness ") else return "{line}"
      "{before}{after.cut('%').1 else panic("a brightness ends in %")}"
    })
    .join("\n")
}

// Each has its own texts: the pictures or a request for room, and the wear or a rejection.
pub table Scene    | is_small: Bool | keys: Str {
  pictured         | true           | "ew{down}{down}{down}{down}"
  rejected         | true           | "e{end_key}{up}"
  scrolled_back    | true           | "eb{end_key}{up}{up}{up}"
  cramped          | false          | "ew"
  cramped_rejected | false          | "eb{end_key}"
}

pub fn Scene.preview(self) -> Preview {
  text = if @is_small { long_figures } else { runner_example.utf8_lossy() }
  var preview = Preview.new(text, days: 365)
  _ = preview.press(@keys)
  preview
}

pub type RunMinute = Int where 0 <= it <= 2880

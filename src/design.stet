// Reads a design file. README.md describes the format.
import ./brightness { Dim, Level, Percent }
import ./clock { TimeOfDay, Window }
import ./element { Element, Field, Hand, Shape }
import ./face { Face }
import ./pattern { MinutesPerShift, Pattern }
import ./screen { Point, Screen, max_diameter }

// Every design is tried with these. The first never moves, and the others are measured against it.
const built_in_patterns = [
  "pattern still every 1: 0,0",
  "pattern sway every 1: 0,0 1,0 0,0 -1,0",
  "pattern orbit every 1: 0,0 1,0 1,1 0,1 -1,1 -1,0 -1,-1 0,-1 1,-1",
  "pattern wander every 1: 0,0 1,-1 1,-2 0,-2 -1,-2 0,-1 -1,-1 -2,-1 -2,0 -2,1 -1,0 -1,1 -1,2 0,2 0,1 1,2 2,1 1,1 2,0 2,-1 1,0",
]

const default_limit = 15

pub data Design { face: Frozen<Face>, limit: Percent, patterns: List<Pattern> }

// `line_number` is none for something that the whole file lacks.
pub data Mistake { line_number: Int?, message: Text }

Mistake is Shown {
  fn text(self) -> Text {
    if @line_number is some(number) { "line {number}: {@message}" } else { @message }
  }
}

type BadLine { message: Text }
type Placed { line_number: Int, element: Element }

// An `icon` line and its rows so far, which all have this indent. It's placed once it has ended.
type OpenIcon { line_number: Int, element: Element, rows: List<Text> = [], indent: Text = "" }

// The icon that a row of pixels would join, or else why there's none.
type IconState = open(OpenIcon) | closed | commented_out

// What the lines so far have said.
type Draft {
  screen: Screen? = none,
  limit: Percent? = none,
  placed: List<Placed> = [],
  dims: List<Dim> = [],
  patterns: List<Pattern> = [],
  icon: IconState = :closed,
}

pub fn parse(text: Str) -> Design {
  var draft = Draft {}
  for line in built_in_patterns {
    draft.read(line, 0) catch e { panic("a built-in pattern is wrong: {e.message}") }
  }

  for index, line in text.trim_prefix("\u{feff}").lines() {
    (content, comment) = line.cut_text("//")
    if content.is_blank() and comment is some(remark) { draft.read_comment(remark) }
    draft.read(content.trim_end(), index + 1) catch e {
      fail Mistake { line_number: index + 1, message: e.message }
    }
  }

  draft.close_icon()
  draft.finish()
}

fn Draft.read(edit self, line: Str, line_number: Int) {
  row = line.trim_start()
  if row.starts_with("#") or row.starts_with(".") {
    return @add_icon_row(line.trim_suffix(row), row)
  }

  words = line.words().list()
  keyword = words.first() else return
  @close_icon()
  match keyword {
    "screen" => {
      if @screen is not none { fail BadLine { message: "the screen is given twice" } }
      @screen = parse_screen(words)
    }
    "limit" => {
      if @limit is not none { fail BadLine { message: "the limit is given twice" } }
      @limit = parse_limit(words)
    }
    "digits" | "hand" => @placed.push(Placed { line_number, element: parse_element(words) })
    "icon" => @icon = :open(OpenIcon { line_number, element: parse_element(words) })
    "dim" => @dims.push(parse_dim(words))
    "pattern" => {
      added = parse_pattern(line)
      if @patterns.any(other => other.name == added.name) {
        fail BadLine { message: "there's already a pattern called {added.name}" }
      }

      @patterns.push(added)
    }
    else => fail expected("screen, limit, digits, hand, icon, dim or pattern")
  }
}

// An icon line that's been commented out ends the icon above, so that its rows can't join that one.
// Before an icon's first row, it's just another place that was tried for the same icon.
fn Draft.read_comment(edit self, comment: Str) {
  :open(icon) = @icon else return
  if not icon.rows.is_empty() and comment.words().list() is ["icon", "at", ..] {
    @close_icon()
    @icon = :commented_out
  }
}

fn Draft.add_icon_row(edit self, indent: Str, row: Str) {
  match edit @icon {
    :open(icon) => icon.add_row(indent, row)
    :closed => fail BadLine {
      message: "a row of pixels has to follow an icon line, and a comment starts with //",
    }
    :commented_out => fail BadLine { message: "the icon is commented out, but this row isn't" }
  }
}

fn OpenIcon.add_row(edit self, indent: Str, row: Str) {
  if not row.bytes.all(byte => byte is '#' | '.') { fail expected("only # and . in an icon's row") }
  if @rows.is_empty() { @indent = indent }
  if indent != @indent {
    fail BadLine { message: "an icon's rows have to line up, so write . for an unlit pixel" }
  }

  @rows.push(row)
}

// Places the icon that's open, if there is one.
fn Draft.close_icon(edit self) {
  :open(icon) = @icon else return
  element = Element { ..icon.element, shape: :icon(icon.rows) }
  @placed.push(Placed { line_number: icon.line_number, element })
  @icon = :closed
}

fn Draft.finish(self) -> Design {
  round = @screen
    else fail Mistake { line_number: none, message: "the design needs a line such as `screen 29`" }
  if @placed.first_where(each => each.element.shape is :icon([])) is some(empty) {
    fail Mistake {
      line_number: empty.line_number,
      message: "the icon has no rows of # and . below it",
    }
  }

  drawn = Face.new(round, @placed.map(each => each.element), @dims) catch e {
    fail Mistake {
      line_number: @placed[e.element].line_number,
      message: "pixel {e.pixel} is outside the round screen at {clock.format(e.time)}",
    }
  }

  Design { face: Frozen.of(drawn), limit: @limit else default_limit, patterns: @patterns }
}

fn expected(what: Str) -> BadLine { BadLine { message: "expected {what}" } }

fn parse_number(word: Str, low: Int, high: Int, what: Str) -> Int {
  claim if succeeds { low <= result <= high }

  if word.to_int() is some(number) and low <= number <= high { return number }
  fail expected("{what} from {low} to {high}")
}

fn parse_screen(words: [Str]) -> Screen {
  [_, diameter] = words else fail expected("`screen DIAMETER`")
  Screen { diameter: parse_number(diameter, 1, max_diameter, "a diameter") }
}

fn parse_element(words: [Str]) -> Element {
  (rest, window) = cut_ending(words, "during")
  (shape, level) = cut_ending(rest, "brightness")
  var element = parse_shape(shape)
  if level is some(word) { element.brightness = parse_level(word) }
  if window is some(word) { element.during = parse_window(word) }
  element
}

fn parse_dim(words: [Str]) -> Dim {
  (rest, window) = cut_ending(words, "during")
  (start, share) = cut_ending(rest, "above")
  [_, "to", level] = start else fail expected("`dim to N% [above M%] [during HH:MM-HH:MM]`")
  var dim = Dim { level: parse_level(level) }
  if share is some(word) { dim.above = parse_above(word) }
  if window is some(word) { dim.during = parse_window(word) }
  dim
}

// If the words end in `keyword VALUE`, returns the ones before that, and the value.
fn cut_ending(words: [Str], keyword: Str) -> ([Str], Str?) {
  if words.size > 2 and words.last_items(2) is [found, value] and found == keyword {
    return (words[..words.size - 2], value)
  }

  (words, none)
}

fn parse_level(word: Str) -> Level { parse_unsigned_percent(word, 1) }

fn parse_above(word: Str) -> Percent { parse_unsigned_percent(word, 0, " after `above`") }

// A sign is refused, since on a line about brightness +20% could be meant as a fifth more.
fn parse_unsigned_percent(word: Str, low: Int, context: Str = "") -> Int {
  if word.strip_suffix("%")?.parse_digits(10) is some(number) and low <= number <= 100 {
    return Int(number)
  }

  fail expected("a whole percentage from {low}% to 100%{context}")
}

// Unlike those, a limit may have a sign. It's read like the design's plain numbers, and
// `limit +20%` has always loaded, so refusing it would break designs that work.
fn parse_limit(words: [Str]) -> Percent {
  [_, share] = words else fail expected("`limit N%`")
  parse_number(
    share.strip_suffix("%") else fail expected("`limit N%`"),
    0,
    100,
    "a whole percentage",
  )
}

fn parse_shape(words: [Str]) -> Element {
  match words {
    ["digits", format, "at", place] => place_at(place, :digits(parse_fields(format), 1))
    ["digits", format, "at", place, "scale", scale] => place_at(
      place,
      :digits(parse_fields(format), parse_number(scale, 1, max_diameter, "a scale")),
    )
    ["digits", ..] =>
      fail expected("`digits HH:MM at X,Y [scale N] [brightness N%] [during HH:MM-HH:MM]`")
    ["hand", name, "at", place, "length", length] => {
      hand = Hand.from_name(name) else fail expected("an hour or a minute hand")
      place_at(place, :hand(hand, parse_number(length, 1, max_diameter, "a length")))
    }
    ["hand", ..] =>
      fail expected("`hand hour|minute at X,Y length N [brightness N%] [during HH:MM-HH:MM]`")
    ["icon", "at", place] => place_at(place, :icon([]))
    else => fail expected("`icon at X,Y [brightness N%] [during HH:MM-HH:MM]`")
  }
}

fn place_at(word: Str, take shape: Shape) -> Element {
  place = parse_point(word, 0)
  Element { x: place.x, y: place.y, shape }
}

fn parse_point(word: Str, low: Int) -> Point {
  (x, some(y)) = word.cut(',') else fail expected("X,Y with no space, such as 2,1")
  Point {
    x: parse_number(x, low, max_diameter - 1, "X"),
    y: parse_number(y, low, max_diameter - 1, "Y"),
  }
}

fn parse_fields(format: Str) -> List<Field> {
  var fields = List<Field>(), rest = format.bytes
  while not rest.is_empty() {
    (field, size): (Field, Size) = match rest {
      ['H', 'H', ..] => (:hour_24, 2)
      ['h', 'h', ..] => (:hour_12, 2)
      ['M', 'M', ..] => (:minute, 2)
      [':', ..] => (:colon, 1)
      [digit, ..] if digit.is_digit() => (:fixed(Int(digit - '0')), 1)
      else => fail expected("digits made of HH, hh, MM, colons and 0 to 9")
    }

    fields.push(field)
    rest = rest[size..]
  }

  // Drawing them to find this out could take gigabytes, at a large scale.
  if fields.size > max_diameter {
    fail BadLine { message: "the digits are wider than any screen" }
  }

  fields
}

fn parse_window(word: Str) -> Window {
  (start, some(end)) = word.cut('-') else fail expected("two times, such as 22:00-07:00")
  window = Window { start: parse_time(start), end: parse_time(end) }
  if window.start == window.end { fail expected("two different times after `during`") }
  window
}

fn parse_time(word: Str) -> TimeOfDay {
  form = "a time such as 07:30"
  (hour, some(minute)) = word.cut(':') else fail expected(form)
  has_only_digits =
    hour.bytes.all(byte => byte.is_digit()) and minute.bytes.all(byte => byte.is_digit())
  if not (has_only_digits and hour.size <= 2 and minute.size == 2) { fail expected(form) }
  parse_number(hour, 0, 23, "an hour") * 60 + parse_number(minute, 0, 59, "a minute")
}

fn parse_pattern(line: Str) -> Pattern {
  form = "`pattern NAME every MINUTES: X,Y X,Y ...`"
  (heading, some(steps)) = line.cut(':') else fail expected(form)
  [_, name, "every", minutes] = heading.words().list() else fail expected(form)
  minutes_per_shift = MinutesPerShift.of(minutes.to_int() else fail expected(form))
    else fail expected("at least 1 minute for each shift")

  var shifts = List<Point>()
  for step in steps.words() { shifts.push(parse_point(step, 1 - max_diameter)) }
  if shifts.is_empty() { fail expected("at least one shift after the colon") }
  Pattern { name, minutes_per_shift, shifts }
}

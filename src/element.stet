// The parts of a face, which are digits, hands and icons, and the pixels that each one lights.
import math { tau }
import ./brightness { Level }
import ./clock { TimeOfDay, Window }
import ./screen { Point, max_diameter }

pub type Coordinate = Int where 0 <= it < max_diameter
pub type Length = Int where 1 <= it <= max_diameter
pub type Digit = Int where 0 <= it <= 9

pub type Field = hour_24 | hour_12 | minute | colon | fixed(Digit)
pub type Hand = hour | minute

pub type Shape =
  | digits(List<Field>, scale: Length)
  | hand(Hand, length: Length)
  | icon(rows: List<Text>)

// A hand turns on the pixel at `x` and `y`. For other shapes, that's their top left.
pub data Element {
  x: Coordinate,
  y: Coordinate,
  shape: Shape,
  brightness: Level = 100,
  during: Window? = none,
}

// Returns the pixels that the element lights at this time, whether or not they're on the screen.
pub fn Element.pixels(self, time: TimeOfDay) -> List<Point> {
  if @during is some(window) and not window.has(time) { return [] }

  pixels = match @shape {
    :digits(fields, scale) => bitmap_pixels(digit_rows(fields, time), scale)
    :hand(hand, length) => line_to(hand_tip(hand, length, time))
    :icon(rows) => bitmap_pixels(rows, 1)
  }

  pixels.map(pixel => pixel.plus(Point { x: @x, y: @y }))
}

// Each # in the rows lights a square that's `scale` pixels wide.
fn bitmap_pixels(rows: [Text], scale: Length) -> List<Point> {
  var pixels = List<Point>()
  for y in 0..rows.size * scale {
    row = rows[y / scale]
    for x in 0..row.size * scale {
      if row[x / scale] == '#' { pixels.push(Point { x, y }) }
    }
  }

  pixels
}

type Glyph = [Str; 5]

const blank_glyph: Glyph = ["...", "...", "...", "...", "..."]
const colon_glyph: Glyph = [".", "#", ".", "#", "."]

table digit_glyph(digit: Digit) -> Glyph {
  0 => ["###", "#.#", "#.#", "#.#", "###"]
  1 => [".#.", "##.", ".#.", ".#.", "###"]
  2 => ["###", "..#", "###", "#..", "###"]
  3 => ["###", "..#", "###", "..#", "###"]
  4 => ["#.#", "#.#", "###", "..#", "..#"]
  5 => ["###", "#..", "###", "..#", "###"]
  6 => ["###", "#..", "###", "#.#", "###"]
  7 => ["###", "..#", "..#", "..#", "..#"]
  8 => ["###", "#.#", "###", "#.#", "###"]
  9 => ["###", "#.#", "###", "..#", "###"]
}

fn field_glyphs(field: Field, time: TimeOfDay) -> List<Glyph> {
  match field {
    :hour_24 => [digit_glyph(time / 60 / 10), digit_glyph(time / 60 % 10)]
    :hour_12 => {
      hour = (time / 60 + 11) % 12 + 1
      [if hour < 10 { blank_glyph } else { digit_glyph(1) }, digit_glyph(hour % 10)]
    }
    :minute => [digit_glyph(time % 60 / 10), digit_glyph(time % 10)]
    :colon => [colon_glyph]
    :fixed(digit) => [digit_glyph(digit)]
  }
}

// Sets the glyphs side by side, one pixel apart.
fn digit_rows(fields: [Field], time: TimeOfDay) -> List<Text> {
  glyphs = fields.flat_map(field => field_glyphs(field, time))
  List.filled_by(5, y => glyphs.map(glyph => glyph[y]).join("."))
}

// Returns the tip's place, relative to the pivot. The hour hand moves a little every minute.
fn hand_tip(hand: Hand, length: Length, time: TimeOfDay) -> Point {
  period = match hand {
    :hour => 720
    :minute => 60
  }

  angle = tau * F64(time % period) / F64(period)
  Point { x: scaled(length, angle.sin()), y: scaled(length, -angle.cos()) }
}

// The ratio is rounded to millionths first. Otherwise the sine of 30 degrees comes out just under a
// half and the cosine of 60 just over, and the hands would wear one side of the face more.
fn scaled(length: Length, ratio: F64) -> Int {
  millionths = (ratio * 1e6).round().to_int(-1_000_000, 1_000_000) else panic("a sine is within 1")
  divide_rounded(length * millionths, 1_000_000)
}

// Returns an unbroken line from 0,0 to `tip`, with both of its ends.
fn line_to(tip: Point) -> List<Point> {
  steps = max(tip.x.abs(), tip.y.abs())
  var pixels: List<Point> = [Point { x: 0, y: 0 }]
  for step in 1..=steps {
    pixels.push(Point {
      x: divide_rounded(tip.x * step, steps),
      y: divide_rounded(tip.y * step, steps),
    })
  }

  pixels
}

// A half rounds away from 0, so that mirrored hands light mirrored pixels.
fn divide_rounded(amount: Int, divisor: Int) -> Int {
  require divisor > 0

  amount.sign() * ((2 * amount.abs() + divisor) / (2 * divisor))
}

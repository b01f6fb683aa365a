// Draws the round screen on the terminal. Each cell holds two pixels, one above the other, which
// makes them about square.
import extra/tui { Color, Frame, Style }
import ./screen { Point, Screen }

// How a pixel looks. Of the two in a cell, the stronger is drawn as the character and the other as
// its background, so that shapes still show on a terminal with no colors. Strength 0 is unlit.
pub data Ink { color: Color, strength: Int }

pub const unlit = Ink { color: :numbered(234), strength: 0 }
const outside = Ink { color: :usual, strength: -1 }

// Returns the columns and rows that a picture takes, when each pixel is `zoom` columns wide.
pub fn size(screen: Screen, zoom: Int) -> (Int, Int) {
  (screen.diameter * zoom, (screen.diameter * zoom).ceil_div(2))
}

pub fn draw(edit frame: Frame, screen: Screen, zoom: Int, ink_of: fn(Point) -> Ink) {
  (columns, rows) = size(screen, zoom)
  for row in 0..rows {
    for column in 0..columns {
      upper = Point { x: column / zoom, y: 2 * row / zoom }
      lower = Point { x: column / zoom, y: (2 * row + 1) / zoom }
      (glyph, style) = cell(
        if screen.has(upper) { ink_of(upper) } else { outside },
        if screen.has(lower) { ink_of(lower) } else { outside },
      )
      frame.put(column, row, glyph, style)
    }
  }
}

fn cell(upper: Ink, lower: Ink) -> (Str, Style) {
  if upper == lower {
    (
      if upper.strength > 0 { "█" } else { " " },
      Style { color: upper.color, background: upper.color },
    )
  } else if upper.strength > lower.strength {
    ("▀", Style { color: upper.color, background: lower.color })
  } else {
    ("▄", Style { color: lower.color, background: upper.color })
  }
}

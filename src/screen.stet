// The watch's round screen, which fills a square grid of pixels.

pub const max_diameter = 64

// A pixel's place, counted right and down from the grid's top left, or a shift by that much.
pub data Point { x: Int, y: Int }

Point is Shown {
  fn text(self) -> Text { "{@x},{@y}" }
}

pub fn Point.plus(self, shift: Point) -> Point { Point { x: @x + shift.x, y: @y + shift.y } }

pub type Diameter = Int where 1 <= it <= max_diameter
pub data Screen { diameter: Diameter }

// A pixel is on the screen if its center is inside the circle.
pub fn Screen.has(self, pixel: Point) -> Bool {
  if not (0 <= pixel.x < @diameter and 0 <= pixel.y < @diameter) { return false }

  // These are in half pixels, since the screen's center may lie between pixels.
  across = 2 * pixel.x + 1 - @diameter
  down = 2 * pixel.y + 1 - @diameter
  across * across + down * down <= @diameter * @diameter
}

// Returns the screen's pixels in reading order.
pub fn Screen.pixels(self) -> List<Point> {
  claim every pixel: Point {
    if @has(pixel) { result.has(pixel) }
  }

  var pixels = List<Point>()
  for y in 0..@diameter {
    for x in 0..@diameter {
      invariant every pixel: Point {
        if @has(pixel) and (pixel.y < y or pixel.y == y and pixel.x < x) { pixels.has(pixel) }
      }

      if @has(Point { x, y }) { pixels.push(Point { x, y }) }
    }
  }

  pixels
}

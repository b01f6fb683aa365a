// The watch's round screen, which fills a square grid of pixels.

pub const max_diameter = 64

// A pixel's place, counted right and down from the grid's top left, or a shift by that much.
pub data Point { x: Int, y: Int }

Point is Shown {
  fn text(self) -> Text { "{@x},{@y}" }
}

pub fn Point.plus(self, shift: Point) -> Point { Point { x: @x + shift.x, y: @y + shift.y } }

pub type Diameter = Int where 1 <= it <= max_diameter
pub data Screen { diameter: Diameter }

// A pixel is on the screen if its center is inside the circle.
pub fn Screen.has(self, pixel: Point) -> Bool {
  // This is (x + 1/2 - r)² + (y + 1/2 - r)² <= r², times 4, with no test of the grid's edges.
  claim result
    == ((2 * pixel.x + 1 - @diameter).power(2) + (2 * pixel.y + 1 - @diameter).power(2)
      <= @diameter * @diameter)

  if not (0 <= pixel.x < @diameter and 0 <= pixel.y < @diameter) { return false }

  // These are in half pixels, since the screen's center may lie between pixels.
  across = 2 * pixel.x + 1 - @diameter
  down = 2 * pixel.y + 1 - @diameter
  across * across + down * down <= @diameter * @diameter
}

// Reading order goes along each row, from the top one down.
pub spec fn Point.is_before(self, other: Point) -> Bool {
  @y < other.y or @y == other.y and @x < other.x
}

// Returns the screen's pixels in reading order.
pub fn Screen.pixels(self) -> List<Point> {
  claim every pixel: Point { result.has(pixel) == @has(pixel) }
  claim every later in 0..result.size {
    every earlier in 0..later { result[earlier].is_before(result[later]) }
  }

  var pixels = List<Point>()
  for y in 0..@diameter {
    for x in 0..@diameter {
      invariant every pixel: Point {
        pixels.has(pixel) == (@has(pixel) and pixel.is_before(Point { x, y }))
      }

      if @has(Point { x, y }) { pixels.push(Point { x, y }) }
    }
  }

  pixels
}

test "a small screen is its grid without the corners" {
  screen = Screen { diameter: 5 }
  expect screen.pixels().size == 21
  expect screen.has(Point { x: 1, y: 0 }) and not screen.has(Point { x: 0, y: 0 })
  expect screen.has(Point { x: 4, y: 3 }) and not screen.has(Point { x: 4, y: 4 })
}

test "a pixel is on the screen if it's within the radius" {
  diameter = each(1..=max_diameter)
  radius = F64(diameter) / 2.0
  for y in -2..66 {
    for x in -2..66 {
      distance = ((F64(x) + 0.5 - radius).powi(2) + (F64(y) + 0.5 - radius).powi(2)).sqrt()
      expect Screen { diameter }.has(Point { x, y }) == (distance <= radius)
    }
  }
}

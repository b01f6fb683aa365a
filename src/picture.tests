const white = Ink { color: :white, strength: 1 }

fn drawn(zoom: Int, is_lit: fn(Point) -> Bool) -> List<Text> {
  screen = Screen { diameter: 4 }
  var frame = Frame.new(size(screen, zoom))
  draw(edit frame, screen, zoom, pixel => if is_lit(pixel) { white } else { unlit })
  frame.text().lines().map(line => "{line.trim_end()}")
}

expect drawn(1, _ => true) == ["▄██▄", "▀██▀"]
expect drawn(2, _ => true) == ["  ████", "████████", "████████", "  ████"]
expect drawn(2, pixel => pixel == Point { x: 2, y: 1 })[1] == "    ██"

test "a cell has the colors of both its pixels" {
  expect cell(white, unlit) == ("▀", Style { color: :white, background: unlit.color })
  expect cell(unlit, white) == ("▄", Style { color: :white, background: unlit.color })
  expect cell(outside, unlit) == ("▄", Style { color: unlit.color })
}

import ./wear { full_wear }

test "the least wear shows, and only full brightness for the whole run gets the hottest color" {
  year = full_wear(525_600)
  little = each(1, full_wear(1))
  expect ink(0, year) == picture.unlit
  expect ink(little, year).color == :rgb(35, 25, 95)
  expect ink(year - little, year).color != :rgb(255, 255, 215)
  expect ink(year, year).color == :rgb(255, 255, 215)
}

// Returns the ink for these minutes at full brightness, in a run of one day.
fn ink_after(minutes: Int) -> Ink { ink(full_wear(minutes), full_wear(1440)) }

test "more wear never looks cooler" {
  for minutes in 0..1440 {
    expect ink_after(minutes).strength <= ink_after(minutes + 1).strength
  }
}

// The pictures' tests take these colors as given, and a strength isn't what the user sees.
test "each shade is lighter than the last" {
  lightness = List.filled_by(61, shade => {
    :rgb(red, green, blue) = color_of(shade) else panic("a shade is an RGB color")
    299 * Int(red) + 587 * Int(green) + 114 * Int(blue)
  })

  for shade in 1..lightness.size { expect lightness[shade - 1] < lightness[shade] }
  for minutes in 1..=1440 {
    expect ink_after(minutes).color == color_of(ink_after(minutes).strength - 1)
  }
}

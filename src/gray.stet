// The grays that show a pixel's brightness on the face.
import ./brightness { Brightness, full_brightness }
import ./picture { Ink }

// The terminal's colors between these are ever lighter grays. Those before them are too like an
// unlit pixel, and those after them turn white in 16 colors.
const darkest = 240
const lightest = 253
const grays = lightest - darkest + 1

// Only full brightness is white.
pub const white = Ink { color: :numbered(231), strength: grays + 1 }

pub fn ink(shown: Brightness) -> Ink {
  if shown == full_brightness { return white }

  // The square root gives the dim end more shades, as the eye does.
  shade = (shown * grays * grays / full_brightness).isqrt()
  Ink { color: :numbered(u8(darkest + shade)), strength: shade + 1 }
}

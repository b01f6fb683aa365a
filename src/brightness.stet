// How bright a pixel is.

// A percentage that follows `brightness` or `dim to`. Nothing can be dimmed until it's unlit.
pub type Level = Int where 1 <= it <= 100

// A brightness is in hundredths of a percent, so a level of a level needs no rounding.
pub const full_brightness = 100 * 100
pub type Brightness = Int where 1 <= it <= full_brightness

// The numbers that a drawing can hold, and why a call is refused.

// SVG only asks its viewers for single precision, so a larger number may be read as infinity.
pub const largest = 3.4e38

// In single precision, two points can't be told apart if they're closer than this fraction of their
// coordinates.
pub const viewer_precision = 2.5e-7

// On a page, this many pixels are taken for an error in our own arithmetic.
pub const pixel_blur = 1e-6

// The Text names the argument or the field that was refused. A character comes with its position in
// its label, counting characters from 1.
pub type Problem =
  | bad_number(Text)
  | no_stops
  | too_large
  | closed_outline
  | bad_character(Char, Int)
  | no_room

Problem is Shown {
  fn text(self) -> Text {
    match self {
      :bad_number(name) => "{name} is out of range, or isn't a number"
      :no_stops => "a gradient needs at least one stop"
      :too_large => "the drawing reaches beyond 3.4e38, which SVG can't hold"
      :closed_outline => "the outline is closed, so nothing more can be added to it"
      :bad_character(character, position) => {
        code = Int(character).hex(4).upper_ascii()
        "character {position} of the label, U+{code}, can't be drawn"
      }
      :no_room => "the page has no room for the drawing inside its margins"
    }
  }
}

// The claims spell out the limit for themselves, so that they'd notice a slip in `largest`.
pub spec fn is_number(number: F64) -> Bool { -3.4e38 <= number <= 3.4e38 }
pub spec fn is_length(number: F64) -> Bool { 0 <= number <= 3.4e38 }
pub spec fn is_fraction(number: F64) -> Bool { 0 <= number <= 1 }

// This is false for a NaN.
pub fn is_in_range(number: F64) -> Bool { -largest <= number <= largest }

pub fn check_between(name: Str, number: F64, low: F64, high: F64) fails Problem {
  claim succeeds == (low <= number <= high)

  if not low <= number <= high { fail :bad_number(name) }
}

pub fn check_number(name: Str, number: F64) fails Problem {
  check_between(name, number, -largest, largest)
}

pub fn check_length(name: Str, length: F64) fails Problem {
  check_between(name, length, 0, largest)
}

// Returns the least one that's no smaller than the number. Scaling by it rounds nothing.
pub fn power_of_two_from(number: F64) -> F64 { number.log2().ceil().exp2() }

// Every digit is written, so that a viewer draws the very shape that was measured. Adding 0 turns
// -0 into 0, so that equal numbers are spelled alike.
pub fn written(number: F64) -> Text { "{number + 0.0}" }

// A style as SVG spells it.

import ./numbers { written }
import ./style { Paint, Style }

// The attributes that a shape inherits from its groups, and their values where nothing sets them.
pub table Property | attribute: Str | initial: Str {
  fill             | "fill"         | "#000000"
  fill_opacity     | "fill-opacity" | "1"
}

pub const property_count = Property.all.size

pub type Value = plain(Text)

// A value for each Property, by its position. There's none for one that doesn't matter or isn't
// set.
pub type Look = [Value?; property_count]

pub const blank: Look = [none; property_count]

pub fn look_of(style: Style) -> Look {
  var look = blank
  look[Int(Property.fill)] = paint_value(style.visible_fill())
  if style.visible_fill() is not none {
    look[Int(Property.fill_opacity)] = :plain(written(style.fill_opacity))
  }

  look
}

fn paint_value(paint: read Paint?) -> Value {
  match paint {
    none => :plain("none")
    some(:color(rgb)) => :plain("#{rgb.hex(6)}")
  }
}

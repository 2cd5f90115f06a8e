// A style as SVG spells it.

import ./attributes { color, spaced }
import ./definitions { Definition }
import ./numbers { written }
import ./steps { Mark }
import ./style { Paint, Stroke }

// The attributes that a shape inherits from its groups, and their values where nothing sets them.
pub table Property | attribute: Str      | initial: Str {
  fill             | "fill"              | "#000000"
  fill_opacity     | "fill-opacity"      | "1"
  stroke           | "stroke"            | "none"
  stroke_opacity   | "stroke-opacity"    | "1"
  width            | "stroke-width"      | "1"
  cap              | "stroke-linecap"    | "butt"
  join             | "stroke-linejoin"   | "miter"
  miter_limit      | "stroke-miterlimit" | "4"
  dashes           | "stroke-dasharray"  | "none"
}

pub const property_count = Property.all.size

pub type Value = plain(Text) | link(Frozen<Definition>)

// A value for each Property, by its position. There's none for one that doesn't matter or isn't
// set.
pub type Look = [Value?; property_count]

pub const blank: Look = [none; property_count]

pub fn look_of(mark: Mark) -> Look {
  style = mark.style
  var look = blank
  set(edit look, :fill, :plain("none"))
  if style.visible_fill() is some(paint) {
    set(edit look, :fill, paint_value(paint))
    set(edit look, :fill_opacity, :plain(written(style.fill_opacity)))
  }

  set(edit look, :stroke, :plain("none"))
  if style.visible_stroke() is some(stroke) {
    set(edit look, :stroke, paint_value(mark.stroke_paint(stroke)))
    set_pen(edit look, stroke)
  }

  look
}

fn set_pen(edit look: Look, stroke: Stroke) {
  set(edit look, :stroke_opacity, :plain(written(stroke.opacity)))
  set(edit look, :width, :plain(written(stroke.width)))
  set(edit look, :cap, :plain(stroke.cap.name))
  set(edit look, :join, :plain(stroke.join.name))
  if stroke.join is :miter {
    set(edit look, :miter_limit, :plain(written(stroke.miter_limit)))
  }

  set(
    edit look,
    :dashes,
    :plain(if stroke.dashes.is_empty() { "none" } else { spaced(stroke.dashes) }),
  )
}

fn set(edit look: Look, property: Property, take value: Value) { look[Int(property)] = value }

fn paint_value(paint: Paint) -> Value {
  match paint {
    :color(rgb) => :plain(color(rgb))
    :gradient(gradient) => :link(gradient.definition)
  }
}

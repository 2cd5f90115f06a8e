// Finds the largest scale at which a drawing fits. A pinned label keeps its size, so that takes
// more than a division. Nor would a bisection do: labels that point at each other take less room as
// the drawing grows, and a clip may hide a label at one scale and show it at another.

import ./bounds { Axis, Bounds, enclose }
import ./numbers { pixel_blur }

// A length or a position in pixels, of which only one term grows with the drawing.
pub data Length { scaled: F64 = 0, fixed: F64 = 0 }

fn Length.at(self, scale: F64) -> F64 { @scaled * scale + @fixed }

fn Length.minus(self, other: Length) -> Length {
  Length { scaled: @scaled - other.scaled, fixed: @fixed - other.fixed }
}

// The most that the drawing may measure along an axis.
pub data Limit { axis: Axis, length: Length }

// A part of a drawing. `box` grows with the drawing, and so does the `window` that its clips leave.
// A pinned label's box is just its point, and its `ink` is measured from there.
pub data Part {
  box: Bounds,
  ink: Bounds = Bounds { left: 0, top: 0, right: 0, bottom: 0 },
  window: Bounds? = none,
}

// This ignores its window.
pub fn Part.at(self, scale: F64) -> Bounds { @box.scaled(scale).plus(@ink) }

pub fn Part.shows_at(self, scale: F64) -> Bool { are_positive(@overlaps(), scale) }

// Returns the box around what shows of the parts, or none if nothing does.
pub fn bounds_at(parts: [Part], scale: F64) -> Bounds? {
  enclose(shown_at(parts, scale).filter_map(each => {
    window = each.window else return each.at(scale)
    window.scaled(scale).overlap(each.at(scale))
  }))
}

fn shown_at(parts: [Part], scale: F64) -> List<Part> { parts.filter(each => each.shows_at(scale)) }

// Returns the largest scale, up to `most`, that keeps the parts within the limits, or none if no
// scale does.
pub fn largest_scale(parts: [Part], limits: [Limit], most: F64) -> F64? {
  var scale = most
  while scale > 0 {
    shown = shown_at(parts, scale)
    next = limits.filter_map(limit => next_scale(shown, limit, scale)).min() else return scale

    // Rounding mustn't keep it from moving on.
    scale = min(next, scale.nextafter(0))
  }

  none
}

// If the two outermost parts are too far apart, returns the next smaller scale at which they
// aren't, or at which one is hidden. That's 0 or less if there's no such scale.
fn next_scale(shown: [Part], limit: Limit, scale: F64) -> F64? {
  axis = limit.axis

  // At a vast scale, a label's ink would be lost beside its distance from the drawing's origin.
  origin = (try shown.first()).box.start(axis)
  first = try shown.min_by(each => {
    [own, clip] = each.starts(axis, origin)
    max(own.at(scale), clip.at(scale))
  })

  last = try shown.max_by(each => {
    [own, clip] = each.ends(axis, origin)
    min(own.at(scale), clip.at(scale))
  })

  // They break the limit for as long as all of these are positive.
  var excesses = first.overlaps() + last.overlaps()
  for start in first.starts(axis, origin) {
    for end in last.ends(axis, origin) { excesses.push(end.minus(start).minus(limit.length)) }
  }

  if not are_positive(excesses, scale) { return none }
  excesses.filter(each => each.scaled > 0).map(each => -each.fixed / each.scaled).max() else 0
}

fn are_positive(lengths: [Length], scale: F64) -> Bool {
  lengths.all(each => each.at(scale) > pixel_blur)
}

// These two return the part's own edge, and then its window's. Without one, they repeat its own.
fn Part.starts(self, axis: Axis, origin: F64 = 0) -> [Length; 2] {
  own = Length { scaled: @box.start(axis) - origin, fixed: @ink.start(axis) }
  [own, if @window is some(window) { Length { scaled: window.start(axis) - origin } } else { own }]
}

fn Part.ends(self, axis: Axis, origin: F64 = 0) -> [Length; 2] {
  own = Length { scaled: @box.end(axis) - origin, fixed: @ink.end(axis) }
  [own, if @window is some(window) { Length { scaled: window.end(axis) - origin } } else { own }]
}

// It shows if all of these are positive.
fn Part.overlaps(self) -> List<Length> {
  if @window is none { return [] }
  Axis.all.flat_map(axis => {
    ([start, window_start], [end, window_end]) = (@starts(axis), @ends(axis))
    [end.minus(window_start), window_end.minus(start)]
  })
}

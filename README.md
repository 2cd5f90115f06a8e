# drawing
A Stet package that builds SVG drawings and works out their frame. Add shapes wherever you like, place one drawing inside another, and get a standalone document whose view box holds all that can be seen. Equal gradients and clips are written once, and common styles are lifted onto groups.

Add it to your project with `stet add PATH/TO/THIS/FOLDER local/drawing`.

```stet
import local/drawing { Drawing, Gradient, Group, Shape, Stop, Stroke, Style, Transform }

fn main() {
  sky = Gradient.linear(Stop.evenly([0x88ccff, 0x2255aa]))
  edge = Stroke { paint: :color(0x112244), width: 4 }

  var badge = Drawing.new()
  badge.add(Shape.rect(0, 0, 80, 30, radius: 8), Style { fill: :gradient(sky), stroke: edge })

  var page = Drawing.new()
  page.place(badge)
  page.place(badge, Group { transform: Transform.rotate(90).then(Transform.translate(120, 0)) })
  Console.print(page.svg(margin: 5))
}
```
That prints:
```svg
<svg xmlns="http://www.w3.org/2000/svg" width="134" height="94" viewBox="-7 -7 134 94">
  <defs>
    <linearGradient id="d2ee031db-0" x1="0" y1="0" x2="1" y2="0">
      <stop offset="0" stop-color="#88ccff"/>
      <stop offset="1" stop-color="#2255aa"/>
    </linearGradient>
  </defs>
  <g fill="url(#d2ee031db-0)" stroke="#112244" stroke-width="4">
    <rect x="0" y="0" width="80" height="30" rx="8"/>
    <g transform="matrix(0 1 -1 0 120 0)">
      <rect x="0" y="0" width="80" height="30" rx="8"/>
    </g>
  </g>
</svg>
```
demo/main.stet is a longer program, with clips, arcs and dashes. It prints its SVG too.

## Calls
As in SVG, y points down, and angles are in degrees and turn clockwise.

| Call | What it does |
|-|-|
| `add(shape, style)` | Paints a shape over all that's there. |
| `place(other, group)` | Paints another drawing, as it is now, over all that's there. |
| `group(group, (edit inner) => …)` | Places what the closure draws. |
| `bounds()` | Returns the box around all that can be seen, or none. Use it to put drawings side by side. |
| `frame(margin)`, `svg(margin)` | Return the view box and the document. The margin is 0 by default. |

| To make | Write |
|-|-|
| A `Shape` | `Shape.rect`, `circle`, `ellipse`, `line`, `polyline`, `polygon`, or `Shape.path(outlines, rule)`. The rule `:even_odd` makes holes. |
| An `Outline` | `Outline.from(x, y)` or `from_arc`, then any of `.line_to`, `.quad_to`, `.curve_to` and `.arc`, and perhaps `.close()` |
| A `Style` | `Style { fill, fill_opacity, stroke }`. What you leave out isn't painted. |
| A `Stroke` | `Stroke { paint, width, opacity, cap, join, miter_limit, dashes }`. Only `paint` is required. |
| A `Paint` | `:color(0xRRGGBB)`, or `:gradient(g)` with `Gradient.linear(stops, from, to)` or `Gradient.radial(stops, center, radius)`. Those run from 0 to 1 across each shape, unless you pass `units: :drawing`. |
| A `Group` | `Group { transform, clip, opacity }`, each optional. The clip is any Shape, and is transformed with the group. |
| A `Transform` | `Transform.translate`, `scale`, `rotate` or `skew`, joined by `.then`, or `Transform { a, b, c, d, e, f }` |

A call fails with a `Problem` if it's given a NaN, a negative size, an opacity outside 0 to 1, a gradient with no stops, or a number beyond 3.4e38, which is all that SVG holds. There's no text, since its size depends on the viewer's fonts.

## How closely the frame fits
Each shape is measured through all its transforms at once, so turning a drawing doesn't pad it. The frame is then rounded outward: to whole units if it's 100 or more across, and otherwise to a hundredth of its size or less. It can have more room than that in these cases:
- Curves, round caps and round joins are measured with the whole round pen, which can add half the stroke's width beside a flat end. Dashes are measured as if there could be one anywhere on the path.
- A clipped shape takes the overlap of its box and the clip's box.
- A miter counts if some viewer may draw it, and they disagree about ones that are stretched.
- A radius or a segment under a thousandth of the stroke's width also counts as if it were 0, since a viewer may miss it, and draw a miter or a square cap there. A square dot that's slanted has room to face any way.
- A path counts even if it has no area to fill, or no length to stroke.

## What's proved
- `add` and `place` put their shapes after all the earlier ones, in order, unless they judge them invisible. If they refuse a call, they change nothing.
- Folding deep groups and lifting styles never lose, repeat or reorder a shape. After lifting, each shape has or inherits every style value that it had before.
- Every reference that's written is to a definition in the document's set, which can't hold two equal ones, and different definitions get different numbers in their ids.
- The frame holds `bounds()` despite rounding. Joining boxes loses no part of any, and cutting a box by a clip's box keeps exactly the points that are inside both.

## What's only tested
- The box of each shape and stroke, and following transforms and clips through groups. These are compared with sampled curves, and with the ink that librsvg draws for 800 random drawings. That script is skipped where librsvg isn't installed, and no browser was tried.
- Which shapes are invisible, which numbers are refused, and the document's text. Generated drawings are read back, and each shape's order, groups, style and references are compared with a plain list of what was added.
- Size. Half a million shapes take about 1.5 seconds and 430 MB.

It's checked at run time that a box's edges are numbers and in order, and that groups are closed in order.

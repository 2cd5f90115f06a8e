# drawing
A Stet package that builds SVG drawings and works out their frame. Add shapes and labels wherever you like, place one drawing inside another, and get a standalone document whose view box holds all that can be seen. Equal gradients and clips are written once, and common styles are lifted onto groups.

Add it to your project with `stet add PATH/TO/THIS/FOLDER local/drawing`.

```stet
import local/drawing { Drawing, Gradient, Group, Shape, Stop, Stroke, Style, Transform }

fn main() {
  sky = Gradient.linear(Stop.evenly([0x88ccff, 0x2255aa]))
  edge = Stroke { paint: :color(0x112244), width: 4 }

  var badge = Drawing.new()
  badge.add(Shape.rect(0, 0, 80, 30, radius: 8), Style { fill: :gradient(sky), stroke: edge })

  var page = Drawing.new()
  page.place(badge)
  page.place(badge, Group { transform: Transform.rotate(90).then(Transform.translate(120, 0)) })
  Console.print(page.svg(margin: 5))
}
```
That prints:
```svg
<svg xmlns="http://www.w3.org/2000/svg" width="134" height="94" viewBox="-7 -7 134 94">
  <defs>
    <linearGradient id="d2ee031db-0" x1="0" y1="0" x2="1" y2="0">
      <stop offset="0" stop-color="#88ccff"/>
      <stop offset="1" stop-color="#2255aa"/>
    </linearGradient>
  </defs>
  <g fill="url(#d2ee031db-0)" stroke="#112244" stroke-width="4">
    <rect x="0" y="0" width="80" height="30" rx="8"/>
    <g transform="matrix(0 1 -1 0 120 0)">
      <rect x="0" y="0" width="80" height="30" rx="8"/>
    </g>
  </g>
</svg>
```
demo/main.stet is a longer program, with clips, arcs, dashes and labels that show every character. It prints its SVG too.

## Calls
As in SVG, y points down, and angles are in degrees and turn clockwise.

| Call | What it does |
|-|-|
| `add(shape, style)` | Paints a shape over all that's there. |
| `label(label)` | Paints a [label](#labels) over all that's there. |
| `place(other, group)` | Paints another drawing, as it is now, over all that's there. |
| `group(group, (edit inner) => …)` | Places what the closure draws. |
| `bounds()` | Returns the box around all that can be seen, or none. Use it to put drawings side by side. |
| `frame(margin)`, `svg(margin)` | Return the view box and the document. The margin is 0 by default. |
| `svg(margin, width, height)` | Returns the document on a [page of that size](#asking-for-a-size). |

| To make | Write |
|-|-|
| A `Shape` | `Shape.rect`, `circle`, `ellipse`, `line`, `polyline`, `polygon`, or `Shape.path(outlines, rule)`. The rule `:even_odd` makes holes. |
| An `Outline` | `Outline.from(x, y)` or `from_arc`, then any of `.line_to`, `.quad_to`, `.curve_to` and `.arc`, and perhaps `.close()` at the end |
| A `Style` | `Style { fill, fill_opacity, stroke }`. What you leave out isn't painted. |
| A `Stroke` | `Stroke { paint, width, opacity, cap, join, miter_limit, dashes }`. Only `paint` is required. |
| A `Paint` | `:color(0xRRGGBB)`, or `:gradient(g)` with `Gradient.linear(stops, from, to)` or `Gradient.radial(stops, center, radius)`. Those run from 0 to 1 across each shape, unless you pass `units: :drawing`. As in SVG, one with a radius or a length of 0 is the color and opacity of its last stop all over, and is written with only that stop. With `:shape` units, a radius under 0.00001 counts as 0. |
| A `Group` | `Group { transform, clip, opacity }`, each optional. The clip is any Shape, and is transformed with the group. |
| A `Transform` | `Transform.translate`, `scale`, `rotate` or `skew`, joined by `.then`, or `Transform { a, b, c, d, e, f }` |

A call fails with a `Problem` if it's given a NaN, a negative size, an opacity outside 0 to 1, a gradient with no stops, or a number beyond 3.4e38, which is all that SVG holds. A line, a curve or an arc on an outline that's closed fails with `:closed_outline`, so begin another outline for it. Closing twice changes nothing.

## Asking for a size
A unit is a pixel, unless you give `svg` a width, a height or both, in whole pixels. For a drawing that's 30 by 12:

```stet
plan.svg(width: 600)                           // 600 by 240
plan.svg(height: 120)                          // 300 by 120
plan.svg(margin: 20, width: 400, height: 400)  // It runs from (20, 128) to (380, 272).
```

- **The page** is exactly that size, and its view box begins at 0, 0. The margin is then in the page's pixels.
- **The drawing** is placed in a group that scales it evenly and centers it, as large as the page and its margin allow. Your own `Drawing` is left as it was.
- **A side that you leave out** is as long as the scaled drawing and both margins need, rounded up, and at least 1.
- **If nothing limits the scale,** as for a level line at only a height, or a lone pinned label, the drawing isn't scaled. One with nothing to see gives an empty page.
- **Pinned labels** keep their size, in the page's pixels, and the rest of the drawing is scaled to leave them room. Other labels, strokes and clips are scaled with it. So a page shows pinned labels that a clip hides until it's enlarged, even if the drawing has no `bounds()`.
- **Refusals.** A side outside 1 to 1,000,000, or a bad margin, fails with `:bad_number`. A page whose margins meet, or that's too small for its pinned labels at any scale, fails with `:no_room`.

Pages have these limits:
- Far from the origin, a page leaves [room for a viewer's rounding](#far-from-the-origin), so that nothing is cut off. A plan of 30 by 12 at (500,000, 5,432,100.3), at a width of 600, is 600 by 344 and not 600 by 240. That goes by how large its coordinates are, even if a viewer would happen to read them exactly, so a chart in Unix time keeps that room too. It's still centered, and takes no room where its margin or the page's shape already leaves enough. A page takes none where the millionth is under a tenth of a pixel, or a thousandth of the drawing's length that way, or both a pixel and a thousandth of its longer side. Subtract an origin from your coordinates for an exact fit.
- A page goes by the drawing's bounds, so it has their [room to spare](#how-closely-the-frame-fits) too.
- Any height at all limits the scale, and so does any width. A line with only a fill, or a row of pinned labels, that you turn until it's level may keep a height of 1e-15 from rounding, and so may points at 0.3 and at 0.1 + 0.2. At only a height, its page is then vast, so give both sides.
- A pinned label's clip is scaled, so a small page may show less of the label, or none, in place of being refused.
- Pinned labels that their clips hide one by one as the page shrinks are slow, if they're the drawing's outermost parts. The time grows with the square of their number: 4,000 take 0.7 seconds, and 40,000 about a minute and a half.
- A side that's worked out may be over 1,000,000, and a viewer may not draw a page that's so large. If that side, the scale or the shift is more than SVG can hold, by itself or with the drawing's own groups, the call fails with `:too_large`.
- librsvg rounds some lengths in a shape's own units, however they're enlarged. It draws dashes solid if they repeat every 0.002 units or less, and may move the ends of a [gradient in those units](#gradients-in-the-drawings-units).

## Labels
Labels are in the package's own plain lettering. They're drawn as strokes, so no viewer's fonts matter, and they're grouped, clipped and placed like any shape. Bounds and frames go by their ink.

```stet
label = Label { text: "1234", at: (0, 0), size: 10, paint: :color(0xffffff), align: :center, anchor: :middle }
Bounds { left, top, right, bottom } = label.box()
badge.add(Shape.rect(left, top, right - left, bottom - top), Style { fill: :color(0x2255aa) })
badge.label(label)
```

| Field | What it is |
|-|-|
| `text`, `at`, `size`, `paint` | These are required. The size is a capital's height. |
| `opacity`, `is_bold` | A translucent label is no darker where its strokes cross. Bold has the same widths. |
| `align` | Each line starts at the point's x (`:start`, the default), is centered on it (`:center`) or ends at it (`:end`). |
| `anchor` | The point's y is the first `:baseline` (the default), or the box's `:top`, `:middle` or `:bottom`. |
| `angle` | Then turns the whole label about the point. |
| `is_pinned` | Its groups move its point, but never scale, turn, skew or mirror its letters. Its size and angle are those in the finished document, however its drawing is later placed. Its groups still clip it, fade it, and hide it if they flatten everything. Use this in a plan or a chart. |

- **Characters.** There are 167: printable ASCII, À to ÿ (U+00C0 to U+00FF), and ° ± ² ³ µ £ € − (U+2212). A newline begins another line, even at the end. Any other fails with `:bad_character(character, position)`, for the first one, counting characters from 1. A label of size 0, or with only spaces and newlines, draws nothing.
- **Measures.** A line is 1.8 sizes tall, with its baseline 1.4 below its top. A digit is 0.8 sizes wide, and a space 0.5. A line's width is the sum of its characters', and each one's ink stays inside its own width and line.
- **`label.box()`** is as wide as the widest line, and as tall as all the lines. It ignores the angle and any groups, and fails just as drawing the label would.
- **A gradient** runs across the whole label's ink. One with `units: :drawing` lies as it does on a shape added beside the label, pinned or not.
- **Screen readers** get each drawn label's exact text, from its `aria-label`.

Labels have these limits:
- There's one typeface, with no kerning or wrapping, and a viewer can't select or search its text. It's meant for 8 pixels and up, and librsvg paints nothing of a label under half a pixel.
- Text isn't normalized, so a tab, a carriage return, a no-break space or a combining accent is refused. Use the composed letter, such as é.
- In map coordinates the letters keep their form, but a viewer may shift a label as a whole, by as much as it rounds the point. The frame has room for that.
- A pinned label doesn't grow with its drawing, so scaling a drawing doesn't just scale its `bounds()`. Ask the drawing that it's placed in.
- A pinned label undoes its groups' transforms. Under a turn that's inside a strong stretch, that takes two matrices for each group. It's right in librsvg, but a viewer that also multiplies in single precision may lean the letters, by about a ten-millionth of the stretch.
- A character takes about 90 bytes. librsvg won't read one label of over 10 MB, which is about 110,000 characters, and may refuse any document that's as large.

## How closely the frame fits
Each shape is measured through all its transforms at once, so turning a drawing doesn't pad it. The frame is then rounded outward: to whole units if it's 100 or more across, and otherwise to a hundredth of its size or less. It can have more room than that in these cases:
- Curves, round caps and round joins are measured with the whole round pen, which can add half the stroke's width beside a flat end. Dashes are measured as if there could be one anywhere on the path.
- A clipped shape takes the overlap of its box and the clip's box, even in the corners that a round clip hides. A shape, a label or a clip whose box only touches the clip's takes no room, but is still written. An overlap of under a trillionth of the coordinates and shifts that place it may count as touching, unless the shape is at least half inside its clip.
- A miter counts if some viewer may draw it, and they disagree about ones that are stretched.
- A radius or a segment under a thousandth of the stroke's width also counts as if it were 0, since a viewer may miss it, and draw a miter or a square cap there. So does a segment under a four-millionth of its distance from the origin, which single precision may miss. A square dot that's slanted has room to face any way.
- A path counts even if it has no area to fill, like a line with only a fill, or no length to stroke. All of a shape counts, even where its gradient is clear, or its dashes are all gaps.

### Far from the origin
A viewer reads numbers to about seven digits, so it may move a plan at y = 5,432,100.3 by 0.2 units. Holding the ink outranks a close fit there. Each side of the frame may take extra room, on top of the margin, of up to a millionth of the largest coordinate or shift, as scaled, that goes into its position. It usually takes half of that, which is 2.7 units above and below that plan. Where the millionth comes to under a thousandth of the frame's longer side, that side takes none. `bounds()` never includes this room.

If the roundings of many nested groups add up to about that millionth or more, the side takes what they need, so that nothing is cut off. For a close fit, subtract an origin from your coordinates before you draw them.

A gradient that runs across a shape stays on it wherever librsvg's rounding moves it, and lies as it does near the origin. That holds up to about a trillion times the shape's size from the origin. A viewer that also reads paths, or multiplies transforms, in single precision may still move the two apart.

## Gradients on thin shapes
A *sliver* is a shape whose box is over 1,000 times as long as it's thick. One that its groups stretch out of that, such as an area chart in its own units, shows its gradient across its own box. There are two limits:
- A fill that stays a sliver, and is under 1/128 of its own units thick or too thin for single precision, may be left unpainted by librsvg. Give it a plain color, or `units: :drawing`.
- librsvg refuses a whole document for a gradient that's squeezed too thin. So wherever it's painted, a sliver's gradient is spread across at least 1/20,000 of a pixel, or 1/20,000 of the frame if the sliver is turned sideways. Only a deep zoom shows the difference. A slanted speck's gradient is spread in the same way.

However a shape is turned or mirrored, a gradient that runs across it never makes a document unreadable, at its own size or at any size from 16 pixels up.

## Gradients in the drawing's units
A gradient with `units: :drawing` paints all of its shape or label, however large the units are. There are three limits:
- One that's tiny beside the picture, under about a hundred-millionth of it, is lengthened to that. It's an edge or a dot either way, and only a deep zoom shows the difference.
- In small units, librsvg may move its ends by about 0.001. Under a strong stretch, that can turn a slanted one too.
- librsvg may leave it unpainted in a view that's over about three times as large as the document's own.

## Limits
- **There's no text in a viewer's fonts,** since no frame could promise to hold it. Give letters that a label doesn't have as outlines.
- **The frame takes no room for a viewer's stray spikes.** At a zoom where a segment or a radius is about 1/256 of a pixel, librsvg can misjudge its direction, and draw a miter or a square cap outside the frame. With a stroke 10 wide and a miter limit of 10, a segment of 0.0008 units at a corner gave a spike of 13 pixels. Strokes that are squashed onto a slanted line, to between a millionth and a hundred-thousandth of their size, scatter in the same way. Ink past the turn of a dashed line that doubles back is such a spike too, and so is a bevel that a viewer rounds into a miter in map coordinates.
- **A document that's too deep for some viewers isn't refused.** With about 190 or more clips or fades inside each other, it's valid, but librsvg won't read it. Groups that only transform can be nested to any depth.

## What's proved
These hold for every call that doesn't panic. They share two gaps, which are only tested. One is the geometry of a single shape, label or gradient: that it has the place and size that you gave, and that its box fits its ink. The other is how the document's text is spelled.
- **Order.** `add`, `place` and `group` put their shapes after all the earlier ones, in order, and inside just the groups that you gave. A call that fails changes nothing.
- **What's left out.** Those calls only leave out a shape or a group that can't be seen. That's one with no paint or only clear stops, an opacity, a width or a size of exactly 0, a path with no segments, or a transform that flattens it. Bounds, frames and documents also leave out a shape that its groups squash into a line, as far as single precision can tell. The rules below are about all the other shapes.
- **What's refused.** A style, a group, a gradient, a rectangle, a circle, an ellipse or an open outline's point is refused if it has a bad number or no stops, and never otherwise. A bad margin, a bad number for `.arc`, and any line, curve or arc on a closed outline, are always refused.
- **Labels.** `label` and `box` refuse a label if it has a bad number or a character that isn't listed above, and never otherwise. The first such character is named, with its position, and the drawing is unchanged. A label that's accepted goes after all the earlier shapes, with its text, paint and opacity, and counts as a shape in the rules below. It's only left out if it's clear, has only spaces and newlines, or is so small that its area works out to 0. A pinned one is measured with only its point moved by its groups.
- **A label's text.** Every character is given a place of its own width, in reading order and inside the label's box. Drawing the letters there, and the label's alignment, size and angle, are only tested. No text can end its attribute or begin a tag.
- **Outlines.** `.line_to` adds just its line. `.arc` keeps all that was drawn, and first adds a line to where the arc begins, if that's over a billionth of its radius away.
- **Bounds.** `bounds()` is the smallest box around the boxes of all the shapes. Each is taken with its stroke and under all its groups' transforms, and is cut by the box of each clip around it. A path's box skips no outline or segment.
- **What only touches a clip.** This is for boxes that have an area, and whose numbers SVG can hold. A shape or a clip is left out of the bounds if its box overlaps a clip's by at most half a trillionth of the largest coordinate or shift that places those two edges, and by under half of each box. It's kept if it overlaps by more than that half a trillionth, or is wholly inside. Finding that coordinate is only tested.
- **The frame,** which is the view box when you give no size, holds each of those boxes, with at least the margin on every side.
- **The frame's fit.** This is for a drawing that has bounds, where those, with any room for a viewer's rounding, and the margin are each within a billion units. Its frame isn't refused. Beyond the margin and that room, the frame adds at most one step of its [outward rounding](#how-closely-the-frame-fits) on the left and the top, and two on the other sides, plus 0.001 units. It takes no room for a viewer's rounding if no shape or clip needs any, by the rule under [Far from the origin](#far-from-the-origin). Finding the coordinates that go into that rule is only tested, and so is how much room other drawings get.
- **The document.** Without a size, `svg` succeeds whenever `frame` does, and uses that frame. Every shape is written once, in order, and every group that's begun is ended. Each shape has or inherits all of its style, and is under the same transforms, clips and fades, though neighboring transforms may be joined into one. The step that fits a paint to its shape is only tested.
- **Pages.** A page's view box begins at 0, 0, and has exactly the sides that you gave. A side that you left out is a whole number, and at least 1. The page has the same shapes as the document, in one more group that scales both axes alike, and doesn't turn, skew or mirror. It leaves out any that are then squashed into a line. A bad side or margin is always refused as a bad number, and margins that meet as having no room. It's only tested that nothing is cut off a page, that the drawing is centered and as large as it can be, and that a page with room isn't refused.
- **References.** Every reference is to one of the document's definitions. No two of those are equal, and each has its own number in its id.

## What's only tested
- **That a shape's box holds its ink,** and the arithmetic of transforms and arcs. These are compared with sampled edges, and with the ink that librsvg draws for 1,300 random drawings. That script is skipped where librsvg isn't installed, and no browser was tried. The known cases where librsvg draws outside the frame are under Limits.
- **The coordinates that decide what only touches a clip,** and that a page leaves out the same shapes. Shapes, strokes and nested clips on a grid are compared with whole numbers, under random scales, shifts and quarter turns.
- **The document's text:** how numbers, attributes and the view box are spelled, which groups get tags, that each definition in the set is written, that a group fades its shapes as a whole, and how a gradient is fitted to a level line, a thin or far shape, or large units. Generated drawings are read back by a strict XML and SVG reader, and compared with a plain list of what was added. librsvg also draws 100 stretched slivers, 100 gradients with no size, 300 in large units and 200 far from the origin, whose colors are checked, and 21,000 thin or squashed shapes.
- **Labels' letters:** their widths, that each has its ink inside its own box, and that no two look alike to librsvg at size 8. That they're easy to read was judged by eye. Generated texts are compared with their characters drawn one at a time, and an XML reader gets their text back.
- **That a viewer sees a pinned label's letters unchanged,** and where a label's gradient lies. Labels under random transforms are read back in single and double precision, and librsvg draws 100 pinned ones with gradients, 100 in map coordinates and 1,000 squashed ones.
- **The room for a viewer's rounding:** that it's enough, that it's within the rule above, and that a side which needs none gets none when another side has some. Drawings at up to a billion units are read back in single precision, and librsvg draws 100 plans in map coordinates.
- **That a page holds its drawing,** centered and as large as it can be, and the length of a side that's worked out. Charts with pinned and clipped labels are compared with their bounds at many larger scales, layers of clipped pinned labels are compared in different units, and pages in map coordinates are read back in single precision. librsvg draws 500 random pages, and the same few drawings in units from a millionth to a billion.
- **That documents can share an HTML page.** Ids begin with a 32-bit hash of a document's definitions, and documents that differ in any one part of a definition are checked not to confuse theirs.
- **How closely the frame fits** beyond a billion units, or to less than 0.001. So is the refusal of a drawing that's too large, and of a bad line, polygon or `from_arc`.
- **Size and depth.** Half a million shapes take about 1.5 seconds and 430 MB, and 2,000 labels of ten characters take 0.1 seconds and make a document of under 2 MB. A page takes up to about three times as long. The exception is [pinned labels that their clips hide one by one](#asking-for-a-size). A clip or a gradient is held once, however often it's used, though a clip is measured for each use. `place` takes time for each shape and group that it places, so 20,000 drawings inside each other take about 7 seconds. Folding keeps a document shallow enough to open, and lifting makes it shorter.

It's checked at run time that a box's edges are numbers and in order, and that a color is in range. One outside 0 to 0xffffff panics, if the compiler hasn't refused it.

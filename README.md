# drawing
This Stet package builds SVG drawings and works out their size for you. It's for programs that draw badges, plans or charts, and don't know in advance how much room they'll take.

You add shapes and text wherever you like, and can place one drawing inside another. You get back a standalone document whose *frame*, or view box, holds all that can be seen. Equal gradients and clips are written once, and common styles are lifted onto groups.

## Making a drawing
Add the package to your project with `stet add PATH/TO/THIS/FOLDER local/drawing`. This program draws a badge, places it twice, and asks for the document with a margin of 5.

```stet
import local/drawing { Drawing, Gradient, Group, Shape, Stop, Stroke, Style, Transform }

fn main() {
  sky = Gradient.linear(Stop.evenly([0x88ccff, 0x2255aa]))
  edge = Stroke { paint: :color(0x112244), width: 4 }

  var badge = Drawing.new()
  badge.add(Shape.rect(0, 0, 80, 30, radius: 8), Style { fill: :gradient(sky), stroke: edge })

  var sheet = Drawing.new()
  sheet.place(badge)
  sheet.place(badge, Group { transform: Transform.rotate(90).then(Transform.translate(120, 0)) })
  Console.print(sheet.svg(margin: 5))
}
```
That prints:
```svg
<svg xmlns="http://www.w3.org/2000/svg" width="134" height="94" viewBox="-7 -7 134 94">
  <defs>
    <linearGradient id="d2ee031db-0" x1="0" y1="0" x2="1" y2="0">
      <stop offset="0" stop-color="#88ccff"/>
      <stop offset="1" stop-color="#2255aa"/>
    </linearGradient>
  </defs>
  <g fill="url(#d2ee031db-0)" stroke="#112244" stroke-width="4">
    <rect x="0" y="0" width="80" height="30" rx="8"/>
    <g transform="matrix(0 1 -1 0 120 0)">
      <rect x="0" y="0" width="80" height="30" rx="8"/>
    </g>
  </g>
</svg>
```
Each shape is painted over the earlier ones. As in SVG, y points down, and angles are in degrees and turn clockwise. For a longer program, with clips, arcs, dashes and every character, run `stet run demo/main.stet`.

| A drawing's call | What it does |
|-|-|
| `add(shape, style)` | It paints a shape. |
| `label(label)` | It paints some text, which is called a [label](#labels). |
| `place(other, group)` | It paints another drawing, as that is now. The group can move, clip or fade it. |
| `group(group, (edit inner) => …)` | It places what the closure draws. |
| `bounds()` | It returns the box around all that can be seen, or none. Use it to put drawings side by side. |
| `frame(margin)`, `svg(margin)` | They return the frame and the document. The margin is 0 by default. |
| `svg(margin, width, height)` | It returns the document on a [page](#pages) of that size. |

| To make | Write |
|-|-|
| A `Shape` | Call `Shape.rect`, `circle`, `ellipse`, `line`, `polyline`, `polygon`, or `Shape.path(outlines, rule)`. The rule `:even_odd` makes holes. |
| An `Outline` | Begin with `Outline.from(x, y)` or `from_arc`. Go on with any of `.line_to`, `.quad_to`, `.curve_to` and `.arc`, and perhaps end with `.close()`. |
| A `Style` | Write `Style { fill, fill_opacity, stroke }`. What you leave out isn't painted. |
| A `Stroke` | Write `Stroke { paint, width, opacity, cap, join, miter_limit, dashes }`. Only `paint` is required. |
| A `Paint` | Write `:color(0xRRGGBB)` or `:gradient(gradient)`. |
| A `Gradient` | Call `Gradient.linear(stops, from, to)` or `Gradient.radial(stops, center, radius)`. Its coordinates run from 0 to 1 across each shape. With `units: :drawing`, they're the same as the shape's own. |
| A `Group` | Write `Group { transform, clip, opacity }`, where each is optional. The clip is any Shape, and is transformed with the group. |
| A `Transform` | Call `Transform.translate`, `scale`, `rotate` or `skew`, and join them with `.then`. Or write `Transform { a, b, c, d, e, f }`. |

A call that's given [something it can't draw](#whats-refused), such as a negative size, fails with a `Problem` and leaves your drawing as it was.

## Labels
A label is text in the package's own plain lettering. It's drawn as strokes, so no viewer's fonts matter, and it's grouped, clipped, placed and framed like any shape. This program asks for a label's box, to put a plate behind it.

```stet
import local/drawing { Bounds, Drawing, Label, Shape, Style }

fn main() {
  label = Label { text: "17", at: (0, 0), size: 10, paint: :color(0xffffff), align: :center }
  Bounds { left, top, right, bottom } = label.box()

  var badge = Drawing.new()
  badge.add(Shape.rect(left, top, right - left, bottom - top), Style { fill: :color(0x2255aa) })
  badge.label(label)
  Console.print(badge.svg())
}
```
That prints:
```svg
<svg xmlns="http://www.w3.org/2000/svg" width="16" height="18" viewBox="-8 -14 16 18">
  <rect x="-8" y="-14" width="16" height="18" fill="#2255aa"/>
  <g transform="matrix(0.25 0 0 0.25 0 0)">
    <path d="M-25 -30L-15 -38L-15 -2M-25 -2L-6 -2M6 -38L26 -38L12 -2" role="img" aria-label="17" fill="none" stroke="#ffffff" stroke-width="4" stroke-linecap="round" stroke-linejoin="round"/>
  </g>
</svg>
```

| A label's field | What it means |
|-|-|
| `text`, `at`, `size`, `paint` | These are required. `at` is the label's point, and the size is a capital's height. A newline begins another line. |
| `opacity`, `is_bold` | These make it translucent or bold. |
| `align` | Each line starts at the point's x (`:start`, the default), is centered on it (`:center`) or ends at it (`:end`). |
| `anchor` | The point's y is the first `:baseline` (the default), or the box's `:top`, `:middle` or `:bottom`. |
| `angle` | This then turns the whole label about its point. |
| `is_pinned` | A *pinned* label keeps its size and angle however its drawing is placed, and only its point moves. Use this in a plan or a chart. |

There are 167 characters to choose from: printable ASCII, À to ÿ (U+00C0 to U+00FF), and ° ± ² ³ µ £ € − (U+2212). Any other is refused. Screen readers get each drawn label's exact text, from its `aria-label`.

## Pages
One unit of a drawing is one pixel, unless you give `svg` a width, a height or both, in whole pixels. You then get a *page* of exactly that size. The drawing is scaled evenly and centered, as large as the page and its margin allow. This program puts a plan that's 30 by 12 on two pages.

```stet
import local/drawing { Drawing, Shape, Style }

fn main() {
  var plan = Drawing.new()
  plan.add(Shape.rect(0, 0, 30, 12), Style { fill: :color(0x2255aa) })
  Console.print(plan.svg(width: 600))
  Console.print(plan.svg(margin: 20, width: 400, height: 400))
}
```
That prints:
```svg
<svg xmlns="http://www.w3.org/2000/svg" width="600" height="240" viewBox="0 0 600 240">
  <g transform="matrix(20 0 0 20 0 0)">
    <rect x="0" y="0" width="30" height="12" fill="#2255aa"/>
  </g>
</svg>

<svg xmlns="http://www.w3.org/2000/svg" width="400" height="400" viewBox="0 0 400 400">
  <g transform="matrix(12 0 0 12 20 128)">
    <rect x="0" y="0" width="30" height="12" fill="#2255aa"/>
  </g>
</svg>
```
A side that you leave out is as long as the drawing needs, so the first page is 600 by 240. The margin is in the page's pixels, so on the second the plan runs from (20, 128) to (380, 272). Pinned labels keep their size in pixels too, and the rest of the drawing is scaled to leave them room. Your own `Drawing` is left as it was.

## What's proved
The compiler proves these rules for every call that doesn't panic. They take two things on trust, which are only tested: the geometry of a single shape, label or gradient, and how the document's text is spelled. The fine print has [their exact terms](#the-exact-terms-of-the-proofs).
- **Shapes stay in order.** Each shape or label goes after all the earlier ones, inside just the groups that you gave. A call that fails changes nothing.
- **Only what can't be seen is left out,** such as a shape with no paint or no size, or one that's squashed into a line.
- **The frame holds every shape's box,** with its stroke and through all its transforms, less what its clips hide. It has at least your margin on every side.
- **The frame fits.** `bounds()` is the smallest box around those boxes. Within a billion units, the frame adds only your margin, a little rounding, and any room that's found for a viewer's own rounding.
- **Every shape is written once, in order and in its own style,** under the transforms, clips and fades that you gave.
- **Every reference is to one of the document's definitions.** No two of those are equal, and each has its own number in its id.
- **A page is the size that you asked for,** and doesn't stretch your drawing.
- **Each character of a label gets its own place,** in reading order and inside the label's box, and no text can end its attribute or begin a tag.
- **A style, a group, a gradient or a label is refused just when it's invalid,** and so is a rectangle, a circle or an ellipse.

## What's only tested
The tests compare the package with plain models, read its documents back with a strict reader, and have librsvg draw thousands of them. No browser was tried. The fine print says [how each of these is tested](#how-the-rest-is-tested).
- A shape has the place and size that you gave, and its box holds its ink.
- The document's text is well-formed SVG, and documents can share an HTML page.
- A gradient lies where it should, even on a thin, tiny or far shape.
- Letters stay in their boxes and look different from each other, and a pinned label's are unchanged by its groups.
- Nothing is cut off a page, and its drawing is centered and as large as it can be.
- A drawing far from the origin gets enough room for a viewer's rounding.
- Large and deep drawings work. Half a million shapes take about 1.5 seconds.

## Fine print
The rest of this page is for looking things up. Many of its limits come from how viewers draw SVG.

### What's refused
A call fails with a `Problem` if it's given a NaN, a negative size, an opacity outside 0 to 1, a gradient with no stops, or a number beyond 3.4e38, which is all that SVG holds. A line, a curve or an arc on an outline that's closed fails with `:closed_outline`, so begin another outline for it. Closing twice changes nothing.

A label with a character that isn't listed above fails with `:bad_character(character, position)`, for the first one, counting characters from 1.

A page fails with `:bad_number` for a side outside 1 to 1,000,000, or a bad margin. It fails with `:no_room` if its margins meet, or if it's too small for its pinned labels at any scale.

It's checked at run time that a box's edges are numbers and in order, and that a color is in range. One outside 0 to 0xffffff panics, if the compiler hasn't refused it.

### How closely the frame fits
Each shape is measured through all its transforms at once, so turning a drawing doesn't pad it. The frame is then rounded outward: to whole units if it's 100 or more across, and otherwise to a hundredth of its size or less. It can have more room than that in these cases:
- Curves, round caps and round joins are measured with the whole round pen, which can add half the stroke's width beside a flat end. Dashes are measured as if there could be one anywhere on the path.
- A clipped shape takes the overlap of its box and the clip's box, even in the corners that a round clip hides. A shape, a label or a clip whose box only touches the clip's takes no room, but is still written. An overlap of under a trillionth of the coordinates and shifts that place it may count as touching, unless the shape is at least half inside its clip.
- A miter counts if some viewer may draw it, and they disagree about ones that are stretched.
- A radius or a segment under a thousandth of the stroke's width also counts as if it were 0, since a viewer may miss it, and draw a miter or a square cap there. So does a segment under a four-millionth of its distance from the origin, which single precision may miss. A square dot that's slanted has room to face any way.
- A path counts even if it has no area to fill, like a line with only a fill, or no length to stroke. All of a shape counts, even where its gradient is clear, or its dashes are all gaps.

### Far from the origin
A viewer reads numbers to about seven digits, so it may move a plan at y = 5,432,100.3 by 0.2 units. Holding the ink outranks a close fit there. Each side of the frame may take extra room, on top of the margin, of up to a millionth of the largest coordinate or shift, as scaled, that goes into its position. It usually takes half of that, which is 2.7 units above and below that plan. Where the millionth comes to under a thousandth of the frame's longer side, that side takes none. `bounds()` never includes this room.

If the roundings of many nested groups add up to about that millionth or more, the side takes what they need, so that nothing is cut off. For a close fit, subtract an origin from your coordinates before you draw them.

A gradient that runs across a shape stays on it wherever librsvg's rounding moves it, and lies as it does near the origin. That holds up to about a trillion times the shape's size from the origin. A viewer that also reads paths, or multiplies transforms, in single precision may still move the two apart.

A page leaves room for a viewer's rounding too, so that nothing is cut off. A plan of 30 by 12 at (500,000, 5,432,100.3), at a width of 600, is 600 by 344 and not 600 by 240. That goes by how large its coordinates are, even if a viewer would happen to read them exactly, so a chart in Unix time keeps that room too. It's still centered, and takes no room where its margin or the page's shape already leaves enough. A page takes none where the millionth is under a tenth of a pixel, or a thousandth of the drawing's length that way, or both a pixel and a thousandth of its longer side. Subtract an origin from your coordinates for an exact fit.

### Where viewers go wrong
- **The frame takes no room for a viewer's stray spikes.** At a zoom where a segment or a radius is about 1/256 of a pixel, librsvg can misjudge its direction, and draw a miter or a square cap outside the frame. With a stroke 10 wide and a miter limit of 10, a segment of 0.0008 units at a corner gave a spike of 13 pixels. Strokes that are squashed onto a slanted line, to between a millionth and a hundred-thousandth of their size, scatter in the same way. Ink past the turn of a dashed line that doubles back is such a spike too, and so is a bevel that a viewer rounds into a miter in map coordinates.
- **A document that's too deep for some viewers isn't refused.** With about 190 or more clips or fades inside each other, it's valid, but librsvg won't read it. Groups that only transform can be nested to any depth.
- **librsvg rounds some lengths in a shape's own units,** however a page enlarges them. It draws dashes solid if they repeat every 0.002 units or less, and may move the ends of a [gradient in those units](#gradients-in-the-drawings-units).

### Gradients with no size
As in SVG, a gradient with a radius or a length of 0 is the color and opacity of its last stop all over. It's written with only that stop. With `:shape` units, a radius under 0.00001 counts as 0.

### Gradients on thin shapes
A *sliver* is a shape whose box is over 1,000 times as long as it's thick. One that its groups stretch out of that, such as an area chart in its own units, shows its gradient across its own box. There are two limits:
- A fill that stays a sliver, and is under 1/128 of its own units thick or too thin for single precision, may be left unpainted by librsvg. Give it a plain color, or `units: :drawing`.
- librsvg refuses a whole document for a gradient that's squeezed too thin. So wherever it's painted, a sliver's gradient is spread across at least 1/20,000 of a pixel, or 1/20,000 of the frame if the sliver is turned sideways. Only a deep zoom shows the difference. A slanted speck's gradient is spread in the same way.

However a shape is turned or mirrored, a gradient that runs across it never makes a document unreadable, at its own size or at any size from 16 pixels up.

### Gradients in the drawing's units
A gradient with `units: :drawing` paints all of its shape or label, however large the units are. There are three limits:
- One that's tiny beside the picture, under about a hundred-millionth of it, is lengthened to that. It's an edge or a dot either way, and only a deep zoom shows the difference.
- In small units, librsvg may move its ends by about 0.001. Under a strong stretch, that can turn a slanted one too.
- librsvg may leave it unpainted in a view that's over about three times as large as the document's own.

### More about labels
- A line is 1.8 sizes tall, with its baseline 1.4 below its top. A digit is 0.8 sizes wide, and a space 0.5. A line's width is the sum of its characters', and each one's ink stays inside its own width and line. Bold has the same widths.
- A newline begins another line even at the end. A label of size 0, or with only spaces and newlines, draws nothing.
- `label.box()` is as wide as the widest line, and as tall as all the lines. It ignores the angle and any groups, and fails just as drawing the label would. Bounds and frames go by a label's ink, and not by this box.
- A translucent label is no darker where its strokes cross.
- A gradient runs across the whole label's ink. One with `units: :drawing` lies as it does on a shape added beside the label, pinned or not.
- A pinned label's groups never scale, turn, skew or mirror its letters, so its size and angle are those in the finished document. They still clip it, fade it, and hide it if they flatten everything.

Labels have these limits:
- There's no text in a viewer's fonts, since no frame could promise to hold it. Give letters that a label doesn't have as outlines.
- There's one typeface, with no kerning or wrapping, and a viewer can't select or search its text. It's meant for 8 pixels and up, and librsvg paints nothing of a label under half a pixel.
- Text isn't normalized, so a tab, a carriage return, a no-break space or a combining accent is refused. Use the composed letter, such as é.
- In map coordinates the letters keep their form, but a viewer may shift a label as a whole, by as much as it rounds the point. The frame has room for that.
- A pinned label doesn't grow with its drawing, so scaling a drawing doesn't just scale its `bounds()`. Ask the drawing that it's placed in.
- A pinned label undoes its groups' transforms. Under a turn that's inside a strong stretch, that takes two matrices for each group. It's right in librsvg, but a viewer that also multiplies in single precision may lean the letters, by about a ten-millionth of the stretch.
- A character takes about 90 bytes. librsvg won't read one label of over 10 MB, which is about 110,000 characters, and may refuse any document that's as large.

### More about pages
- A page's view box begins at 0, 0, and the drawing is in one more group, which scales and centers it.
- A side that you leave out is as long as the scaled drawing and both margins need, rounded up, and at least 1.
- If nothing limits the scale, as for a level line at only a height, or a lone pinned label, the drawing isn't scaled. One with nothing to see gives an empty page.
- Strokes, clips and labels that aren't pinned are scaled with the drawing. So a page shows pinned labels that a clip hides until it's enlarged, even if the drawing has no `bounds()`.

Pages have these limits, besides the room that they leave [far from the origin](#far-from-the-origin):
- A page goes by the drawing's bounds, so it has their [room to spare](#how-closely-the-frame-fits) too.
- Any height at all limits the scale, and so does any width. A line with only a fill, or a row of pinned labels, that you turn until it's level may keep a height of 1e-15 from rounding, and so may points at 0.3 and at 0.1 + 0.2. At only a height, its page is then vast, so give both sides.
- A pinned label's clip is scaled, so a small page may show less of the label, or none, in place of being refused.
- Pinned labels that their clips hide one by one as the page shrinks are slow, if they're the drawing's outermost parts. The time grows with the square of their number: 4,000 take 0.7 seconds, and 40,000 about a minute and a half.
- A side that's worked out may be over 1,000,000, and a viewer may not draw a page that's so large. If that side, the scale or the shift is more than SVG can hold, by itself or with the drawing's own groups, the call fails with `:too_large`.

### The exact terms of the proofs
- **What's left out.** A shape or a group is only left out if it has no paint or only clear stops, an opacity, a width or a size of exactly 0, a path with no segments, or a transform that flattens it. A label is only left out if it's clear, has only spaces and newlines, or has an area that works out to 0. Bounds, frames, documents and pages also leave out what its groups squash into a line, as far as single precision can tell. The other rules are about all the rest.
- **Refusals.** Invalid means having a bad number, no stops or a character that isn't listed, and the first such character is named, with its position. The same rule holds for an open outline's point. A bad margin or side, a bad number for `.arc`, margins that meet, and any line, curve or arc on a closed outline are always refused.
- **Labels.** One that's accepted keeps its text, paint and opacity, and counts as a shape in these rules. A pinned one is measured with only its point moved by its groups.
- **Outlines.** `.line_to` adds just its line. `.arc` keeps all that was drawn, and first adds a line to where the arc begins, if that's over a billionth of its radius away. A path's box skips no outline or segment.
- **Clips.** A shape's box is cut by the box of each clip around it. A shape or a clip is left out of the bounds if its box overlaps a clip's by at most half a trillionth of the largest coordinate or shift that places those two edges, and by under half of each box. It's kept if it overlaps by more than that half a trillionth, or is wholly inside. This is for boxes that have an area, and whose numbers SVG can hold.
- **The frame's fit.** This is for a drawing that has bounds, where those, with any room for a viewer's rounding, and the margin are each within a billion units. Its frame isn't refused. Beyond the margin and that room, it adds at most one step of its [outward rounding](#how-closely-the-frame-fits) on the left and the top, and two on the other sides, plus 0.001 units. It takes no room for a viewer's rounding if no shape or clip [needs any](#far-from-the-origin).
- **The document.** Without a size, `svg` succeeds whenever `frame` does, and uses that frame. Every group that's begun is ended. A shape may inherit its style, and neighboring transforms may be joined into one. Its paint is the one that's been fitted to it, and where that lies is only tested.
- **Pages.** The view box begins at 0, 0, and a side that you left out is a whole number, and at least 1. The page has the document's shapes, in one more group that scales both axes alike, and doesn't turn, skew or mirror.

### How the rest is tested
The scripts that use librsvg are skipped where it isn't installed.
- **Boxes, transforms and arcs** are compared with sampled edges, and with the ink of 1,300 random drawings. The known cases where librsvg draws outside the frame are [listed above](#where-viewers-go-wrong).
- **The coordinates that decide what only touches a clip** are tried on a grid, under random scales, shifts and quarter turns, and compared with whole numbers. A page has to leave out the same shapes.
- **Generated documents** are read back and compared with a plain list of what was added. That covers how numbers, attributes and the view box are spelled, which groups get tags, that each definition is written, and that a group fades its shapes as a whole.
- **Ids** begin with a 32-bit hash of a document's definitions. Documents that differ in any one part of a definition are checked not to confuse theirs.
- **Gradients** have their colors checked on level lines, on 100 stretched slivers, for 100 with no size, 300 in large units and 200 far from the origin. librsvg also has to accept them on 21,000 thin or squashed shapes.
- **Labels** are checked for their widths, alignment, size and angle, and no two letters may look alike at size 8. That they're easy to read was judged by eye. Generated texts are compared with their characters drawn one at a time, and an XML reader gets their text back. Labels under random transforms are read back in single and double precision, and librsvg draws 100 pinned ones with gradients, 100 in map coordinates and 1,000 squashed ones.
- **The room for a viewer's rounding,** with the coordinates that decide it, has to be enough and within its rule, and a side that needs none has to get none. Drawings at up to a billion units are read back in single precision, and librsvg draws 100 plans in map coordinates.
- **Pages** of charts with pinned and clipped labels are compared with their bounds at many larger scales. That also checks that one with room isn't refused. Other tests check the length of a side that's worked out, compare layers of clipped pinned labels in different units, and read pages in map coordinates back in single precision. librsvg draws 500 random pages, and the same few drawings in units from a millionth to a billion.
- **The frame's fit** beyond a billion units, or to less than 0.001, is only tested. So is the refusal of a drawing that's too large, and of a bad line, polygon or `from_arc`.
- **This page's examples** are run, and have to print what's shown.

### Time and memory
Half a million shapes take about 1.5 seconds and 430 MB. 2,000 labels of ten characters take 0.1 seconds, and make a document of under 2 MB. A page takes up to about three times as long, except for [pinned labels that their clips hide one by one](#more-about-pages).

A clip or a gradient is held once, however often it's used, though a clip is measured for each use. `place` takes time for each shape and group that it places, so 20,000 drawings inside each other take about 7 seconds. It's only tested that joining deep groups keeps a document shallow enough to open, and that lifting styles makes it shorter.

# Reviews

## 2027-01-07, after the ticket for pages
I called the package from a program of my own, and had librsvg draw its documents. No browser was tried.
- 4,000 random pages of nested shapes, strokes, dashes, gradients, clips and fades had the right size, looked like plain SVG that I wrote for the same scene, and had no ink in their margins.
- 4,000 charts with pinned and clipped labels, some in map coordinates, were compared with their bounds at 120 scales. 1,500 more, in units from a millionth to a billion, had no label cut off.
- 20,000 drawings with numbers from 1e-320 to 3.4e38 gave no panic, no broken XML and no NaN.
- I timed 20,000 labels, 100,000 shapes with long gradients, a long clip used 10,000 times, and groups 5,000 deep.

### Bug: a shape that only touches its clip takes room once the drawing is scaled
```stet
black = Style { fill: :color(0) }
var tile = Drawing.new(), sheet = Drawing.new(), picture = Drawing.new()
tile.add(Shape.rect(0, 0, 24, 24), black)
sheet.place(tile, Group { transform: Transform.translate(48, 0) })  // It ends where the clip begins.
sheet.add(Shape.rect(82, 10, 4, 4), black)  // Only this square can be seen.
picture.place(sheet, Group { transform: Transform.scale(0.8), clip: Shape.rect(72, 0, 24, 24) })
```
The tile is wholly hidden at any scale, and librsvg paints none of it. What can't be seen takes no room (NOTES.md, rule 2), and the ticket wants a drawing centered and as large as its page allows, or an empty page if there's nothing to see. With a scale of 1, the program does all that. With 0.8:

| Call | Right answer | What it did |
|-|-|-|
| `svg()` | A view box of about `65.6 8 3.2 3.2` | `57.6 0 11.2 19.3` |
| `svg(width: 100, height: 100)` | The square fills the page. | It's 17 pixels wide and off center, from x = 62 to 79. |
| `svg(width: 200)` | 200 by 200 | 200 by 343 |
| `bounds()`, without the square | none | A box |
| `svg(width: 200)`, without the square | An empty page of 200 by 1 | 200 by 66,006,601 |

Of 750 such sheets, with whole-numbered cells and scales from 0.1 to 3, 21 took room for the hidden tile. Decimals do it with no transform: `rect(0.1, 0, 0.2, 10)` under the clip `rect(0.3, 0, 10, 10)`, at a width of 200, gives a page that's 6,600,660,065 tall. Nothing is cut off in any of these.

### For the owner to decide
README.md or NOTES.md names each of these, but they could hurt a user.
1. **Large coordinates shrink a drawing on its page, with no warning.** This is NOTES.md's open question, and it isn't only about maps. In a chart whose x is Unix time, at a width of 600, an hour (`rect(1.8e9, 0, 3600, 1200)`) is 400 pixels wide, and a minute (`rect(1.8e9, 0, 60, 20)`) is 20, on a page of 600 by 7. The ticket asks for 600 by 200 for both.
2. **A clipped layer of pinned labels in small units gives an empty page.** Two labels of size 12, at (0.001, 0.001) and (0.009, 0.005) under the clip `rect(0, 0, 0.01, 0.006)`, give a blank 600 by 1 at a width of 600. Scaled by hand, both show. Small units are what pages were asked for, and only NOTES.md tells of this.
3. **A height that's only rounding makes a vast page.** Pinned labels at (0, 0.3) and (100, 0.1 + 0.2), at a height of 50, give a page that's 13,201,320,139 wide. README.md warns of this only for a row that's been turned.
4. **Labels that their clips hide one by one are slow.** A row of 40,000 pinned labels, each in a narrower clip than the last and with no shapes, took 87 seconds at a width of 600. Half as many took 19, and 0.5 without a size.

## 2027-01-07, a second review
The first was mostly of pages, so this one is mostly of gradients, strokes and deep drawings. I called the package from a program of my own, and had librsvg 2.54.7 draw its documents. No browser was tried.
- 12,000 drawings had one thin or small shape or label with a gradient, upright, sideways or slanted. librsvg refused 17, which led to the first bug. I also drew sideways bar charts, and gradients on shapes from 0.001 to a billion units and in map coordinates.
- 27,000 awkward strokes had doubled points, cusps, arcs with no radius or sweep, and dashes or gaps of 0. 44 had ink outside the frame. Most of those that I read have a tiny segment or radius, like the stray spikes in README.md, but see the third point for the owner.
- Spirals up to 700 groups deep, of shapes and labels with eight kinds of paint, only failed where README.md warns of `units: :drawing`. All 167 characters look right.
- I timed 80,000 different gradients, clips, arcs and labels, a line of a million points, and pinned labels in 4,000 nested fades. None took over 4 seconds.

Both bugs use this style:
```stet
shaded = Style { fill: :gradient(Gradient.linear(Stop.evenly([0xff0000, 0x0000ff]))) }
```

### Bug: librsvg refuses the whole of a histogram that's turned sideways
```stet
var bars = Drawing.new(), chart = Drawing.new()
for index in 0..200 {
  z = F64(index - 100) / 20
  bars.add(Shape.rect(F64(index * 4), 0, 4, 300 * (-z * z / 2).exp()), shaded)
}
chart.place(bars, Group { transform: Transform.rotate(-90) })
```
`chart.svg()` should be a bell curve, 300 by 800. NOTES.md says that nothing that can be seen is lost, that I never get a broken document, and that a box written into a gradient looks the same. README.md says that gradients are spread so that librsvg doesn't refuse them, and its only exception is `units: :drawing`.

The call succeeds, but librsvg refuses the document, with "rendering error: NoMemory". One bar does it, the one at x = 24, which is 4 by 0.0048 and so isn't quite a sliver. The document draws without that bar, with a plain color, unturned, or with the written boxes taken out by hand. `chart.svg(height: 400)` is refused too, even with the boxes taken out. It depends on where a bar lands: `svg(margin: 10)` and `svg(height: 1000)` both draw. Of 32 such curves with bars 2 to 5 wide, 21 were refused.

### Bug: far from the origin, a small shape's gradient slides off it
```stet
t = 1_800_000_060.0  // A minute of a chart in Unix time.
area.add(Shape.polygon([(t, 0), (t + 60, 0), (t + 60, 100), (t, 100)]), shaded)
```
In `area.svg()`, the shape is 60 pixels wide, and should run from red to blue. A gradient runs from 0 to 1 across each shape (README.md), and a shape that has its box written into its gradient "looks the same" (NOTES.md). librsvg paints it solid blue. With the written box taken out by hand, it's right, so this isn't only the viewer's rounding of the shape.

It happens in map coordinates too. `Shape.circle(500_000, 5_432_100, 0.3)` with a default radial gradient, at a width of 1,000, is 540 pixels across. The gradient's center is 180 pixels above the circle's, and is in the right place without the written box.

### For the owner to decide
1. **A gradient with `units: :drawing` can leave a whole shape blank, with no warning.** README.md says that part of a shape may be unpainted past about 32,000 units. A plan in millimeters, `rect(0, 0, 50_000, 25_000)` with such a gradient from top to bottom, gives a page with no ink at a width of 600. So does a day's area chart in seconds, scaled to 600 wide.
2. **In map coordinates, rounding can turn a bevel into a miter that the frame has no room for.** Take the polyline (500001.6, 5432103.7), (500006, 5432106.1), (500000.5, 5432106.1), with a stroke 2 wide. Once its points are rounded to single precision, its tip is 3 units past the right of a frame that's 6.49 wide. That cut 15 of 2,000 such corners, against rule 1. I don't count it as a bug, since I had to round the points myself: librsvg reads a path more exactly, but a browser may not.
3. **A dashed line that doubles back can be painted past its frame.** For the polyline (0, 0), (0, 20), (0, 0), with a stroke 10 wide and `dashes: [5]`, librsvg paints to y = 25, and the frame ends at 20. The extra ink is librsvg's mistake, but it has no tiny segment, so it isn't among the known cases that README.md lists.

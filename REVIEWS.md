# Reviews

## 2027-01-07, after the ticket for pages
I called the package from a program of my own, and had librsvg draw its documents. No browser was tried.
- 4,000 random pages of nested shapes, strokes, dashes, gradients, clips and fades had the right size, looked like plain SVG that I wrote for the same scene, and had no ink in their margins.
- 4,000 charts with pinned and clipped labels, some in map coordinates, were compared with their bounds at 120 scales. 1,500 more, in units from a millionth to a billion, had no label cut off.
- 20,000 drawings with numbers from 1e-320 to 3.4e38 gave no panic, no broken XML and no NaN.
- I timed 20,000 labels, 100,000 shapes with long gradients, a long clip used 10,000 times, and groups 5,000 deep.

### Bug: a shape that only touches its clip takes room once the drawing is scaled
```stet
black = Style { fill: :color(0) }
var tile = Drawing.new(), sheet = Drawing.new(), picture = Drawing.new()
tile.add(Shape.rect(0, 0, 24, 24), black)
sheet.place(tile, Group { transform: Transform.translate(48, 0) })  // It ends where the clip begins.
sheet.add(Shape.rect(82, 10, 4, 4), black)  // Only this square can be seen.
picture.place(sheet, Group { transform: Transform.scale(0.8), clip: Shape.rect(72, 0, 24, 24) })
```
The tile is wholly hidden at any scale, and librsvg paints none of it. What can't be seen takes no room (NOTES.md, rule 2), and the ticket wants a drawing centered and as large as its page allows, or an empty page if there's nothing to see. With a scale of 1, the program does all that. With 0.8:

| Call | Right answer | What it did |
|-|-|-|
| `svg()` | A view box of about `65.6 8 3.2 3.2` | `57.6 0 11.2 19.3` |
| `svg(width: 100, height: 100)` | The square fills the page. | It's 17 pixels wide and off center, from x = 62 to 79. |
| `svg(width: 200)` | 200 by 200 | 200 by 343 |
| `bounds()`, without the square | none | A box |
| `svg(width: 200)`, without the square | An empty page of 200 by 1 | 200 by 66,006,601 |

Of 750 such sheets, with whole-numbered cells and scales from 0.1 to 3, 21 took room for the hidden tile. Decimals do it with no transform: `rect(0.1, 0, 0.2, 10)` under the clip `rect(0.3, 0, 10, 10)`, at a width of 200, gives a page that's 6,600,660,065 tall. Nothing is cut off in any of these.

### For the owner to decide
README.md or NOTES.md names each of these, but they could hurt a user.
1. **Large coordinates shrink a drawing on its page, with no warning.** This is NOTES.md's open question, and it isn't only about maps. In a chart whose x is Unix time, at a width of 600, an hour (`rect(1.8e9, 0, 3600, 1200)`) is 400 pixels wide, and a minute (`rect(1.8e9, 0, 60, 20)`) is 20, on a page of 600 by 7. The ticket asks for 600 by 200 for both.
2. **A clipped layer of pinned labels in small units gives an empty page.** Two labels of size 12, at (0.001, 0.001) and (0.009, 0.005) under the clip `rect(0, 0, 0.01, 0.006)`, give a blank 600 by 1 at a width of 600. Scaled by hand, both show. Small units are what pages were asked for, and only NOTES.md tells of this.
3. **A height that's only rounding makes a vast page.** Pinned labels at (0, 0.3) and (100, 0.1 + 0.2), at a height of 50, give a page that's 13,201,320,139 wide. README.md warns of this only for a row that's been turned.
4. **Labels that their clips hide one by one are slow.** A row of 40,000 pinned labels, each in a narrower clip than the last and with no shapes, took 87 seconds at a width of 600. Half as many took 19, and 0.5 without a size.

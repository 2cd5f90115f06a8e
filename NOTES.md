# Notes

## Open questions
None.

## Rules that must always hold
1. Nothing that I can see is cut off: the frame holds every visible shape, with its stroke, and every label, pinned or not, through every transform, in map coordinates too, and so does a page that I ask for. A viewer's stray spikes don't count.
2. The frame fits: what can't be seen takes no room, and there's no more space around the drawing than I asked for, apart from rounding and the cases that README.md lists. A side takes more than its millionth only where many groups' roundings need it.
3. Shapes and labels are painted in the order that I added them, and none that can be seen is lost or painted twice.
4. Each shape looks as I styled it, whatever was lifted onto the groups around it.
5. A gradient or a clip is written once, however often I use it, and every reference finds the one that I gave, even after drawings are combined.
6. I never get a broken document, whatever a label says, though one may be too deep or too long for some viewers. A number that SVG can't hold is refused.
7. Every character that I give is drawn, in order and inside the box that I'm told, or else the label is refused.
8. A page is exactly the size that I asked for, and my drawing is never stretched to fill it.
9. A refused call leaves my drawing as it was, and so does asking for a page.

## Other rules
### Shapes and groups
- A corner radius is at most half a rectangle's shorter side, and an arc stops after one full turn. Arcs are written as cubic curves.
- A group with an empty clip is left out. So is a shape or a label that's squashed onto a slanted line, to under about a millionth of its size. A label's own size and angle count as a group for that, and a label that's left out takes its text with it.
- Past 64 levels, groups that only transform are folded together, or into the clip or fade inside them, since some viewers refuse a document that's more than 256 elements deep. Groups that clip or fade can't be. A label is in a group of its own, which gives its place.

### The document
- A drawing with nothing to see is framed as a point at the origin, so with no margin or size its view box is `0 0 1 1`.
- Numbers are written with all their digits.
- Definitions are equal if they're spelled alike, so a rectangle and a polygon with the same corners are two clips. Their ids depend on nothing but the document's definitions.

### Gradients
- A gradient's stops are sorted by offset, and ties keep their order.
- On the stroke of a level or upright line, a gradient with `:shape` units runs across the stroke's box, since SVG would paint nothing. A line counts as level if it rises by at most a hundredth of the stroke's width, or by at most 1/128 of a unit and under a thousandth of its length, both before and after its groups' transforms.
- A shape has its box written into its gradient, which looks the same, if a side is under 1/128 of a unit or is lost in single precision. A slanted one isn't given its box for single precision's sake, since librsvg would then paint it otherwise than near the origin. A box is also written for a sliver that's stretched out and slanted, and for a slanted stroke whose shape ends up under 1/1,024 of the frame wide or tall.
- A gradient is put into larger units, and looks the same, on a shape that's tiny beside its picture and isn't a sliver, or if it has `:drawing` units and its picture reaches past about 10,000 of them. Like one that's given a box, it's then a one-line definition that refers to the original for its stops.
- Far from the origin, a gradient moves with its shape as a viewer rounds that, to within a 500th of the shape. One with `:drawing` units does so to within a hundredth of its own length or radius.

### Labels
- A label's characters are checked before its numbers.
- A label's gradient with `:shape` units turns with it.
- A label shows no tooltip.

### Pages
- A millionth of a pixel is taken for rounding error, so it neither adds a pixel to a side that's worked out nor leaves a page without room.
- A page's own shift counts among those that decide its room for a viewer's rounding.
- If a clip is all that makes a pinned label fit its page, the drawing is as large as it can be with that part showing. That holds even if none of it then shows, unless there's nothing to see unscaled either. A drawing whose scale nothing limits is still shrunk, if only that makes it fit.

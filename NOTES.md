# Notes

## Open questions
None.

## Rules that must always hold
1. Nothing that I can see is cut off: the frame holds every visible shape, with its stroke, and every label, pinned or not, through every transform, in map coordinates too, and so does a page that I ask for. A viewer's stray spikes don't count.
2. The frame fits: what can't be seen takes no room, and there's no more space around the drawing than I asked for, apart from rounding and the cases that README.md lists. A side takes more than its millionth only where many groups' roundings need it.
3. Shapes and labels are painted in the order that I added them, and none that can be seen is lost or painted twice.
4. Each shape looks as I styled it, whatever was lifted onto the groups around it.
5. A gradient or a clip is written once, however often I use it, and every reference finds the one that I gave, even after drawings are combined.
6. A number that SVG can't hold is refused, and a refused call leaves my drawing as it was. I never get a broken document, whatever a label says, though one may be too deep or too long for some viewers.
7. Every character that I give is drawn, in order and inside the box that I'm told, or else the label is refused and my drawing is unchanged.
8. Having labels in the package changes nothing in the document of a drawing without any, and doesn't slow it.
9. A page is exactly the size that I asked for, and my drawing is never stretched to fill it.
10. Asking for a page leaves my drawing as it was, and changes nothing in a document that's asked for without a size.

## Other rules
- A shape is left out of the document if it has no paint that shows, or is a rectangle or an ellipse with no width or height, or a path with no segments. So is a group with an opacity of 0, an empty clip or a transform that flattens it. That includes one that only does so together with the groups around it, or that leaves less than single precision can tell from a slanted line, about a millionth of its size.
- A shape that only touches its clip takes no room, but is still written. One that's at least half inside never counts as touching, however small it is.
- A drawing with nothing to see is framed as a point at the origin, so with no margin or size its view box is `0 0 1 1`.
- The document's width and height are those of its view box, in pixels.
- Numbers are written with all their digits.
- Definitions are equal if they're spelled alike. A rectangle and a polygon with the same corners are two clips.
- Ids depend only on a document's definitions, and begin with a hash of them, so that documents can share an HTML page.
- A gradient's stops are sorted by offset, and ties keep their order.
- A gradient with no size paints the whole fill or stroke in the color and opacity of its last stop, and is written with only that stop. That's a linear one from a point to itself, or a radial one whose radius is 0, or under 0.00001 with `:shape` units.
- On the stroke of a level or upright line, a gradient with `:shape` units runs across the stroke's box, since SVG would paint nothing. A line counts as level if it rises by at most a hundredth of the stroke's width, or by at most 1/128 of a unit and under a thousandth of its length, both before and after its groups' transforms.
- A side under 1/128 of a unit, or one that's lost in single precision, is too little for some viewers to measure. Such a shape has its box written into its gradient, which looks the same. A slanted one isn't given its box for single precision's sake, since librsvg would then paint it otherwise than near the origin. A box is also written for a sliver that's stretched out and slanted, whose box librsvg gets wrong, and for a slanted stroke whose shape ends up under 1/1,024 of the frame wide or tall. README.md has the limits for one that stays a sliver.
- A gradient that's given a box is written as a one-line definition for that box, which refers to the gradient for its stops. So is one that's put into larger units, which looks the same: that's for a shape that's tiny beside its picture and isn't a sliver, and for a gradient with `:drawing` units whose picture reaches past about 10,000 of them.
- Far from the origin, a gradient moves with its shape as a viewer rounds that, to within a 500th of the shape. One with `:drawing` units does so to within a hundredth of its own length or radius.
- A corner radius is at most half a rectangle's shorter side, and an arc stops after one full turn. Arcs are written as cubic curves. A line joins an arc to its outline, unless the gap is at most a billionth of the radius.
- A label is in a group of its own, which gives its place. Past 64 levels, groups that only transform are folded together, or into the clip or fade inside them, since some viewers refuse a document that's more than 256 elements deep. Groups that clip or fade can't be.
- A color outside 0 to 0xffffff is the caller's bug, and panics if the compiler hasn't refused it.
- A label is left out, with its text, if it has no paint that shows, only spaces and newlines, or a size of 0. So is one that's flattened, as it would be in a group with its size and angle.
- A label's characters are checked before its numbers. Asking for its box checks all that drawing it does, even its opacity.
- A label's gradient with `:shape` units runs across the box of its ink before it's turned, and so turns with it.
- A label's text is its `aria-label`, so it shows no tooltip.
- A page whose margins meet across a side that I gave is refused, even for a drawing that's flat or has nothing to see. Bad numbers are refused first.
- A millionth of a pixel is taken for rounding error, so it neither adds a pixel to a side that's worked out nor leaves a page without room.
- A page's room for a viewer's rounding is the same on opposite sides, to keep the drawing centered. The page's own shift counts among those that place a side.
- If a clip is all that makes a pinned label fit its page, the drawing is as large as it can be with that part showing. A drawing whose scale nothing limits is still shrunk, if only that makes it fit.

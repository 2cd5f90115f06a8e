# Notes

## Open questions
- **Should there be text?** SPEC.md speaks of badges but lists no text. A label's size depends on the viewer's fonts, so no frame could promise to hold it. There's none, and letters have to be given as outlines.

## Rules that must always hold
1. Nothing that I can see is cut off: the frame holds every visible shape, with its stroke, through every transform.
2. The frame fits: what can't be seen takes no room, and there's no more space around the drawing than I asked for, apart from rounding and the cases that README.md lists.
3. Shapes are painted in the order that I added them, and none that can be seen is lost or painted twice.
4. Each shape looks as I styled it, whatever was lifted onto the groups around it.
5. A gradient or a clip is written once, however often I use it, and every reference finds the one that I gave, even after drawings are combined.
6. A number that SVG can't hold is refused, and a refused call leaves my drawing as it was. I never get a broken document.

"""Draws documents with librsvg, and checks their pixels. Each line of the input has the name of one
of the checks below and its arguments, with tabs between them."""

import sys

from librsvg import draw, view_box

TOLERANCE = 8  # Out of 255.


def drawn(document, width, height):
    channels = draw(document, width, height)
    assert channels, f"librsvg refuses it at {width} by {height}"
    return channels


def has_color(point, color, document):
    """At its own size, the pixel at a point has this red, green, blue and alpha."""
    left, top, width, height = (round(float(number)) for number in view_box(document).split())
    x, y = map(int, point.split())
    found = [channel[(y - top) * width + x - left] for channel in drawn(document, width, height)]
    assert all(abs(a - int(b)) <= TOLERANCE for a, b in zip(found, color.split())), f"it's {found}"


def covers(document, model):
    """It inks the same pixels as the model does, whatever their colors."""
    assert drawn(document, 400, 400)[3] == drawn(model, 400, 400)[3], "other pixels are inked"


def looks_like(document, model):
    """It has the model's colors in the model's frame, apart from how edges are smoothed."""
    framed = model.split(">", 1)[0] + ">" + document.split(">", 1)[1]
    for found, wanted in zip(drawn(framed, 120, 120), drawn(model, 120, 120)):
        differing = sum(abs(a - b) > TOLERANCE for a, b in zip(found, wanted))
        assert differing <= 20, f"{differing} pixels differ"


def can_be_drawn(document):
    """librsvg doesn't refuse it, as an icon or on a page."""
    for side in (16, 37, 100, 600):
        drawn(document, side, side)


def main():
    lines = sys.stdin.read().splitlines()
    wrong = 0
    for line in lines:
        name, *arguments = line.split("\t")
        try:
            globals()[name](*arguments)
        except AssertionError as error:
            wrong += 1
            print(f"{error} in {line}")
    print(f"{len(lines)} checks, {wrong} wrong")
    return 1 if wrong else 0


sys.exit(main())
